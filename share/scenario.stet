// Changing several quantities at once. Small changes that are each safe can tip the result
// together.
import ./job { Hundredths, Quantity, max_lines, nearest_quantity }
import ./money { Money, Price, amount, cost, total }
import ./ranking { Ranked }

// The change is rounded toward the estimate, so it's never more than was asked for.
pub fn changed_by(estimate: Quantity, percent: Int) -> Quantity {
  nearest_quantity(estimate + Hundredths.units(estimate.units * percent / 100))
}

pub type Spread = Int where 0 <= it <= 100

// Returns the quantities, each within `percent` of its estimate, at which the first of the ranked
// bids does worst against any rival.
pub fn worst_case(estimates: [Quantity], ranking: [Ranked], percent: Spread) -> List<Quantity> {
  require ranking.size > 0 and estimates.size <= max_lines
  require every bid in ranking { bid.prices.size == estimates.size }
  claim are_within(result, estimates, percent)

  // Wherever the quantities fall in that range, no rival does better than one of them does here.
  claim ranking.size == 1 or any closest in ranking[1..] {
    every real: List<Quantity> {
      if are_within(real, estimates, percent) {
        every rival in ranking[1..] {
          lead(ranking[0], closest, result) <= lead(ranking[0], rival, real)
        }
      }
    }
  }

  leader = ranking[0]
  closest = ranking[1..].min_by(rival => least_lead(rival, leader, estimates, percent))
    else return estimates
  favoring(closest, leader, estimates, percent)
}

fn least_lead(rival: Ranked, leader: Ranked, estimates: [Quantity], percent: Spread) -> Money {
  require leader.prices.size == rival.prices.size == estimates.size and estimates.size <= max_lines
  claim result.units == lead(leader, rival, favoring(rival, leader, estimates, percent))
  claim every real: List<Quantity> {
    if are_within(real, estimates, percent) { result.units <= lead(leader, rival, real) }
  }

  real = favoring(rival, leader, estimates, percent)
  total(real, rival.prices) - total(real, leader.prices)
}

spec fn is_within(real: Quantity, estimate: Quantity, percent: Int) -> Bool {
  (real.units - estimate.units).abs() * 100 <= estimate.units * percent
}

spec fn are_within(real: [Quantity], estimates: [Quantity], percent: Int) -> Bool {
  real.size == estimates.size
    and every at in 0..real.size { is_within(real[at], estimates[at], percent) }
}

// By how many cents the leader is cheaper than the rival.
spec fn lead(leader: Ranked, rival: Ranked, real: [Quantity]) -> Int {
  require leader.prices.size == rival.prices.size == real.size

  cost(real, rival.prices) - cost(real, leader.prices)
}

fn favoring(
  rival: Ranked,
  leader: Ranked,
  estimates: [Quantity],
  percent: Spread,
) -> List<Quantity> {
  require leader.prices.size == rival.prices.size == estimates.size
  claim are_within(result, estimates, percent)
  claim every real: List<Quantity> {
    if are_within(real, estimates, percent) {
      lead(leader, rival, result) <= lead(leader, rival, real)
    }
  }

  worst = List.filled_by(
    estimates.size,
    at => worst_quantity(estimates[at], leader.prices[at], rival.prices[at], percent),
  )
  worst
}

// There's more of whatever the rival is cheaper at, and less of whatever they're dearer at. If the
// prices are under a dollar apart, rounding can give the rival another cent just short of the
// limit.
fn worst_quantity(estimate: Quantity, ours: Price, theirs: Price, percent: Spread) -> Quantity {
  claim is_within(result, estimate, percent)
  claim every real: Quantity {
    if is_within(real, estimate, percent) {
      line_lead(result, ours, theirs) <= line_lead(real, ours, theirs)
    }
  }

  if theirs == ours { return estimate }
  (low, high) = (changed_by(estimate, -percent), changed_by(estimate, percent))
  (limit, step) = if theirs < ours { (high, -1) } else { (low, 1) }
  price_gap = (theirs - ours).abs().units
  var worst = limit
  for back in 1..=min(99 / price_gap, (high - low).units) {
    invariant every tried: Quantity {
      if 0 <= (tried.units - limit.units) * step < back {
        line_lead(worst, ours, theirs) <= line_lead(tried, ours, theirs)
      }
    }

    real = Quantity(limit + Hundredths.units(step * back))
    if line_lead(real, ours, theirs) < line_lead(worst, ours, theirs) { worst = real }
  }

  prove every real: Quantity {
    if (real.units - limit.units) * step > 99 / price_gap {
      line_lead(limit, ours, theirs) <= line_lead(real, ours, theirs)
    }
  } by {
    outweighs_rounding(limit, real, ours, theirs)
  }

  worst
}

proof fn outweighs_rounding(a: Quantity, b: Quantity, ours: Price, theirs: Price) {
  claim if (b.units - a.units) * (theirs.units - ours.units) >= 100 {
    line_lead(a, ours, theirs) <= line_lead(b, ours, theirs)
  }
}

fn line_lead(quantity: Quantity, ours: Price, theirs: Price) -> Money {
  amount(quantity, theirs) - amount(quantity, ours)
}
