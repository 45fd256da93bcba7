// The quantities that a line may turn out to have.
import ./job { Hundredths, Kind, Line, Quantity, nearest_quantity }

pub data Span { kind: Kind, estimate: Quantity, lowest: Quantity, highest: Quantity }
  where lowest <= estimate <= highest
    and kind.allows(lowest)
    and kind.allows(estimate)
    and kind.allows(highest)

pub fn Span.has(self, real: Quantity) -> Bool { @lowest <= real <= @highest and @kind.allows(real) }

// The change is rounded toward the estimate, so it's never more than was asked for.
pub fn changed_by(line: Line, percent: Int) -> Quantity {
  change = Hundredths.units(line.quantity.units * percent / 100)
  nearest_quantity(line.quantity + line.kind.shorten(change))
}

pub type Spread = Int where 0 <= it <= 100

pub fn within(line: Line, percent: Spread) -> Span {
  claim result.estimate == line.quantity
  claim every real: Quantity { result.has(real) == is_within(real, line, percent) }

  Span {
    kind: line.kind,
    estimate: line.quantity,
    lowest: changed_by(line, -percent),
    highest: changed_by(line, percent),
  }
}

pub spec fn is_within(real: Quantity, line: Line, percent: Int) -> Bool {
  line.kind.allows(real)
    and (real.units - line.quantity.units).abs() * 100 <= line.quantity.units * percent
}

pub spec fn are_inside(real: [Quantity], spans: [Span]) -> Bool {
  real.size == spans.size and every at in 0..real.size { spans[at].has(real[at]) }
}
