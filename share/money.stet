// Amounts and totals. Everything is counted in whole cents, and never in floats.
import ./job { Quantity, max_lines }

pub type Money = Decimal(2)
pub type Price = Money where 0 <= it <= 10_000_000, "Enter a price from 0 to 10,000,000."

pub const largest_amount: Money = 200_000_000_000_000

pub type Total = Money where 0 <= it <= largest_amount * max_lines

// What one line costs, to the nearest cent. Half a cent goes up.
pub fn amount(quantity: Quantity, price: Price) -> Money {
  claim never panics
  claim -50 < result.units * 100 - quantity.units * price.units <= 50
  claim 0 <= result <= largest_amount

  Money.units((quantity.units * price.units + 50) / 100)
}

// What a job costs in cents, which is the sum of its lines' amounts.
pub spec fn cost(quantities: [Quantity], prices: [Price]) -> Int {
  require prices.size == quantities.size

  range_list(0, prices.size).sum(at => amount(quantities[at], prices[at]).units)
}

pub fn total(quantities: [Quantity], prices: [Price]) -> Total {
  require prices.size == quantities.size <= max_lines
  claim never panics
  claim result.units == cost(quantities, prices)
  claim 0 <= result.units <= prices.size * 20_000_000_000_000_000

  var sum: Money = 0
  for at, price in prices {
    invariant 0 <= sum.units <= at * 20_000_000_000_000_000

    sum += amount(quantities[at], price)
  }

  sum
}

// Returns none if any price is missing. A missing price is never taken for 0.
pub fn all_priced(prices: [Price?]) -> List<Price>? {
  claim (result is none) == (any price in prices { price is none })
  claim if result is some(found) {
    found.size == prices.size and every at in 0..prices.size { prices[at] == found[at] }
  }

  var found = List<Price>()
  for price in prices { found.push(try price) }
  found
}
