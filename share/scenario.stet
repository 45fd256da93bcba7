// Changing several quantities at once. Small changes that are each safe can tip the result
// together.
import ./job { Hundredths, Quantity, max_lines }
import ./money { Money, Price, amount, cost, total }
import ./ranking { Ranked }
import ./spans { Span, are_inside }

// `rival` is a position in the ranking, and `lead` is how much dearer that bid is at `real`.
pub data WorstCase { rival: Size, real: List<Quantity>, lead: Money }

// Returns the quantities, each inside its span, at which the bid at that position does worst
// against any rival.
pub fn worst_case(spans: [Span], ranking: [Ranked], at: Size) -> WorstCase? {
  require at < ranking.size and spans.size <= max_lines
  require every bid in ranking { bid.prices.size == spans.size }
  claim (result is none) == (ranking.size == 1)
  claim if result is some(worst) { worst.is_worst(spans, ranking, at, ranking.size) }

  var found: WorstCase? = none
  for rival in 0..ranking.size {
    invariant if found is some(worst) {
      worst.is_worst(spans, ranking, at, rival)
    } else {
      rival == 0 or (rival == 1 and at == 0)
    }

    if rival == at { continue }
    real = favoring(ranking[rival], ranking[at], spans)
    ahead = total(real, ranking[rival].prices) - total(real, ranking[at].prices)
    if found is some(worst) and worst.lead <= ahead { continue }
    found = WorstCase { rival, real, lead: ahead }
  }

  found
}

// Wherever the quantities fall in their spans, none of the first `count` bids does better than this
// rival does here, and none that's listed earlier does as well.
pub spec fn WorstCase.is_worst(
  self,
  spans: [Span],
  ranking: [Ranked],
  at: Size,
  count: Int,
) -> Bool {
  require at < ranking.size and count <= ranking.size
  require every bid in ranking { bid.prices.size == spans.size }

  @rival < count
    and @rival != at
    and are_inside(@real, spans)
    and @lead.units == lead(ranking[at], ranking[@rival], @real)
    and every other in 0..count, real: List<Quantity> {
      if other != at and are_inside(real, spans) {
        theirs = lead(ranking[at], ranking[other], real)
        if other < @rival { @lead.units < theirs } else { @lead.units <= theirs }
      }
    }
}

// By how many cents the bid is cheaper than the rival.
pub spec fn lead(bid: Ranked, rival: Ranked, real: [Quantity]) -> Int {
  require bid.prices.size == rival.prices.size == real.size

  cost(real, rival.prices) - cost(real, bid.prices)
}

fn favoring(rival: Ranked, bid: Ranked, spans: [Span]) -> List<Quantity> {
  require bid.prices.size == rival.prices.size == spans.size
  claim are_inside(result, spans)
  claim every real: List<Quantity> {
    if are_inside(real, spans) { lead(bid, rival, result) <= lead(bid, rival, real) }
  }

  worst =
    List.filled_by(spans.size, at => worst_quantity(spans[at], bid.prices[at], rival.prices[at]))
  prove every real: List<Quantity> {
    if are_inside(real, spans) { lead(bid, rival, worst) <= lead(bid, rival, real) }
  } by {
    if are_inside(real, spans) { worse_on_every_line(bid, rival, worst, real) }
  }

  worst
}

proof fn worse_on_every_line(bid: Ranked, rival: Ranked, a: [Quantity], b: [Quantity]) {
  require bid.prices.size == rival.prices.size == a.size == b.size
  require every at in 0..a.size {
    line_lead(a[at], bid.prices[at], rival.prices[at])
      <= line_lead(b[at], bid.prices[at], rival.prices[at])
  }

  claim lead(bid, rival, a) <= lead(bid, rival, b)
}

// There's more of whatever the rival is cheaper at, and less of whatever they're dearer at. If the
// prices are under a dollar apart, rounding can give the rival another cent just short of the
// limit. Whole numbers are never rounded.
fn worst_quantity(span: Span, ours: Price, theirs: Price) -> Quantity {
  claim span.has(result)
  claim every real: Quantity {
    if span.has(real) {
      line_lead(result, ours, theirs) <= line_lead(real, ours, theirs)
    }
  }

  if theirs == ours { return span.estimate }
  (low, high) = (span.lowest, span.highest)
  (limit, step) = if theirs < ours { (high, -1) } else { (low, 1) }
  price_gap = (theirs - ours).abs().units
  reach = if span.kind is :measured { min(99 / price_gap, (high - low).units) } else { 0 }
  var worst = limit
  for back in 1..=reach {
    invariant every tried: Quantity {
      if 0 <= (tried.units - limit.units) * step < back {
        line_lead(worst, ours, theirs) <= line_lead(tried, ours, theirs)
      }
    }

    real = Quantity(limit + Hundredths.units(step * back))
    if line_lead(real, ours, theirs) < line_lead(worst, ours, theirs) { worst = real }
  }

  prove every real: Quantity {
    if (real.units - limit.units) * step > 99 / price_gap {
      line_lead(limit, ours, theirs) <= line_lead(real, ours, theirs)
    }
  } by {
    outweighs_rounding(limit, real, ours, theirs)
  }

  worst
}

proof fn outweighs_rounding(a: Quantity, b: Quantity, ours: Price, theirs: Price) {
  claim if (b.units - a.units) * (theirs.units - ours.units) >= 100 {
    line_lead(a, ours, theirs) <= line_lead(b, ours, theirs)
  }
}

pub fn line_lead(quantity: Quantity, ours: Price, theirs: Price) -> Money {
  amount(quantity, theirs) - amount(quantity, ours)
}
