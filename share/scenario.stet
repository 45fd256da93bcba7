// Changing several quantities at once. Small changes that are each safe can tip the result
// together.
import ./job { Hundredths, Quantity, nearest_quantity }
import ./money { total }
import ./ranking { Ranked }

// The change is rounded toward the estimate, so it's never more than was asked for.
pub fn changed_by(estimate: Quantity, percent: Int) -> Quantity {
  nearest_quantity(estimate + Hundredths.units(estimate.units * percent / 100))
}

// Returns the quantities, each within `percent` of its estimate, at which the first of the ranked
// bids does worst against any rival.
pub fn worst_case(estimates: [Quantity], ranking: [Ranked], percent: Int) -> List<Quantity> {
  require ranking.size > 0

  leader = ranking[0]
  cases = ranking[1..].map(rival => {
    real = favoring(rival, leader, estimates, percent)
    (total(real, rival.prices) - total(real, leader.prices), real)
  })

  cases.min_by(((lead, _)) => lead)?.1 else estimates
}

// There's more of whatever the rival is cheaper at, and less of whatever they're dearer at.
fn favoring(rival: Ranked, leader: Ranked, estimates: [Quantity], percent: Int) -> List<Quantity> {
  List.filled_by(estimates.size, at => {
    (theirs, ours) = (rival.prices[at], leader.prices[at])
    changed_by(
      estimates[at],
      if theirs < ours { percent } else if theirs > ours { -percent } else { 0 },
    )
  })
}
