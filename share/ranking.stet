// Putting opened bids in order. The server ranks them at the estimated quantities, and the page
// does at whichever an officer tries.
import ./job { Quantity, max_lines }
import ./money { Price, Total, cost }

pub data Builder { id: Text, name: Text }

// A bid whose seal has been broken. It has a price, or none, for each of the job's lines.
pub data Offer { builder: Builder, prices: List<Price?> }

pub data Ranked { builder: Builder, prices: List<Price>, total: Total }

pub fn Offer.is_complete(self) -> Bool { @prices.all(price => price is not none) }

spec fn stands_for(ranked: Ranked, offer: Offer) -> Bool {
  ranked.builder == offer.builder
    and ranked.prices.size == offer.prices.size
    and every at in 0..offer.prices.size { offer.prices[at] == ranked.prices[at] }
}

pub spec fn Ranked.is_ahead_of(self, other: Ranked) -> Bool {
  @total < other.total or (@total == other.total and @builder.id < other.builder.id)
}

// Returns the complete bids, cheapest first.
pub fn rank(quantities: [Quantity], offers: [Offer]) -> List<Ranked> {
  require quantities.size <= max_lines
  require every offer in offers { offer.prices.size == quantities.size }

  // Every complete bid is ranked, at its own prices, and no other is.
  claim every ranked in result {
    any offer in offers { stands_for(ranked, offer) }
  }

  claim every offer in offers {
    if offer.is_complete() {
      any ranked in result { stands_for(ranked, offer) }
    }
  }

  claim result.size == offers.count(offer => offer.is_complete())
  claim if offers.all_distinct(offer => offer.builder.id) {
    result.all_distinct(ranked => ranked.builder.id)
  }

  claim every ranked in result {
    ranked.prices.size == quantities.size and ranked.total.units == cost(quantities, ranked.prices)
  }

  claim every i in 0..result.size {
    every j in i..result.size { result[i].total <= result[j].total }
  }

  // The order of a tie says nothing about its prices.
  claim every i in 0..result.size, j in i..result.size {
    if result[i].total == result[j].total { result[i].builder.id <= result[j].builder.id }
  }

  var ranking = List<Ranked>()
  for offer in offers {
    prices = money.all_priced(offer.prices) else continue
    total = money.total(quantities, prices)
    ranking.push(Ranked { builder: offer.builder, prices, total })
  }

  ranking.sort_by(ranked => (ranked.total, ranked.builder.id[..]))
  ranking
}

// Equal totals share a place, and the next place is skipped, as in 1, 1, 3.
pub fn Ranked.place_in(self, ranking: [Ranked]) -> Int {
  claim (result == 1) == (every other in ranking { @total <= other.total })
  claim result - 1 == ranking.count(other => other.total < @total)

  1 + ranking.count(other => other.total < @total)
}

// No builder is placed behind a dearer bid, or apart from an equal one.
pub proof fn places_follow_totals(ranking: [Ranked], a: Ranked, b: Ranked) {
  require ranking.has(a) and ranking.has(b)
  claim (a.place_in(ranking) < b.place_in(ranking)) == (a.total < b.total)
  claim (a.place_in(ranking) == b.place_in(ranking)) == (a.total == b.total)
}
