// Finding the quantity of a line at which another builder would become cheapest, while the other
// lines stay as estimated. It uses the same rounding as the totals do, so it's exact.
import ./job { Hundredths, Kind, Quantity }
import ./money { Money, amount, cost, largest_amount }
import ./ranking { Builder, Ranked }

pub type Direction = down | up

pub data Tipping { quantity: Quantity, builder: Builder }

// One line of the job, by its position, with the quantity at which the bids were ranked.
pub data Varied { line: Size, estimate: Quantity, kind: Kind = :measured }
  where kind.allows(estimate)

// What a bid would come to if the line's quantity were different.
pub fn Varied.total_at(self, bid: Ranked, quantity: Quantity) -> Money {
  require @line < bid.prices.size

  price = bid.prices[@line]
  bid.total - amount(@estimate, price) + amount(quantity, price)
}

// That shortcut gives the same as adding up the whole job again.
pub proof fn total_at_is_exact(estimates: [Quantity], real: [Quantity], bid: Ranked, line: Size) {
  require estimates.size == real.size == bid.prices.size and line < real.size
  require every at in 0..real.size { at == line or real[at] == estimates[at] }
  require bid.total.units == cost(estimates, bid.prices)
  claim Varied { line, estimate: estimates[line] }.total_at(bid, real[line]).units
    == cost(real, bid.prices)

  sum_differs_at(
    range_list(0, real.size),
    line,
    at => amount(estimates[at], bid.prices[at]).units,
    at => amount(real[at], bid.prices[at]).units,
  )
}

// How far a quantity is from the estimate in that direction, in hundredths.
fn Varied.distance(self, quantity: Quantity, direction: Direction) -> Int {
  if direction is :up { quantity.units - @estimate.units } else { @estimate.units - quantity.units }
}

// Returns the nearest quantity in that direction at which the first of the ranked bids is beaten,
// of those that the line's kind allows.
pub fn Varied.tipping_point(self, ranking: [Ranked], direction: Direction) -> Tipping? {
  require ranking.size > 0
  require every bid in ranking { @line < bid.prices.size and ranking[0].total <= bid.total }
  claim if result is some(found) { @kind.allows(found.quantity) }
  claim if @kind is :lump_sum { result is none }

  // The builder who is named is cheaper there than the leader, and nobody is cheaper still.
  claim if result is some(found) {
    @distance(found.quantity, direction) > 0 and any winner in ranking {
      winner.builder == found.builder
        and @total_at(winner, found.quantity) < @total_at(ranking[0], found.quantity)
        and every bid in ranking {
          @total_at(winner, found.quantity) <= @total_at(bid, found.quantity)
        }
    }
  }

  // The town is never told that a quantity is safe when another bid would be cheaper there.
  claim every real: Quantity {
    if @comes_before(real, result?.quantity, direction) {
      every bid in ranking { @total_at(ranking[0], real) <= @total_at(bid, real) }
    }
  }

  losses = ranking.filter_map(rival => @first_loss(ranking[0], rival, direction))
  quantity = try losses.min_by(loss => @distance(loss, direction))
  winner = ranking.min_by(bid => @total_at(bid, quantity)) else panic("there's a ranked bid")
  Tipping { quantity, builder: winner.builder }
}

// Whether the line could be `real` on the way from the estimate to `end`. With no end, the way goes
// on for good.
spec fn Varied.comes_before(self, real: Quantity, end: Quantity?, direction: Direction) -> Bool {
  @kind.allows(real)
    and 0 <= @distance(real, direction)
    and (if end is some(stop) { @distance(real, direction) < @distance(stop, direction) })
}

// Rounding moves a total by under a cent, so a rival can't be cheaper until they would be without
// it. This leaps to there, and then goes a hundredth at a time, for at most 100 steps. A counted
// line's amounts are never rounded, so one leap is enough.
fn Varied.first_loss(self, leader: Ranked, rival: Ranked, direction: Direction) -> Quantity? {
  require @line < leader.prices.size and @line < rival.prices.size and leader.total <= rival.total
  claim if result is some(found) {
    @kind.allows(found)
      and @distance(found, direction) > 0
      and @total_at(rival, found) < @total_at(leader, found)
  }

  claim every real: Quantity {
    if @comes_before(real, result, direction) { @total_at(leader, real) <= @total_at(rival, real) }
  }

  if @kind is :lump_sum { return none }
  lead_elsewhere = @total_at(rival, 0) - @total_at(leader, 0)
  if lead_elsewhere > largest_amount { return none }

  price_gap = rival.prices[@line].units - leader.prices[@line].units
  step = if direction is :up { 1 } else { -1 }
  loss_per_step = if direction is :up { -price_gap } else { price_gap }
  prove every real: Quantity {
    if lead_elsewhere.units * 100 + real.units * price_gap >= 0 {
      @total_at(leader, real) <= @total_at(rival, real)
    }
  }

  var quantity = @estimate
  while @total_at(leader, quantity) <= @total_at(rival, quantity) {
    // No leap passes over a quantity at which the rival is cheaper.
    invariant every real: Quantity {
      if @comes_before(real, quantity, direction) {
        @total_at(leader, real) <= @total_at(rival, real)
      }
    }

    // This is in hundredths of a cent.
    unrounded_lead = lead_elsewhere.units * 100 + quantity.units * price_gap
    if unrounded_lead >= 0 and loss_per_step <= 0 { return none }
    safe_steps = if unrounded_lead < 0 { 0 } else { unrounded_lead / loss_per_step }
    prove every real: Quantity {
      if unrounded_lead >= 0
          and 0 <= @distance(real, direction) - @distance(quantity, direction) <= safe_steps {
        lead_elsewhere.units * 100 + real.units * price_gap >= 0
      }
    }

    steps = if @kind is :counted { (safe_steps / 100 + 1) * 100 } else { safe_steps + 1 }
    quantity = try Quantity.of(Hundredths.units(quantity.units + step * steps))
  }

  quantity
}
