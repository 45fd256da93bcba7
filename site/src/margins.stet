// Each line's range and tipping points, arranged for the screens that show them.
import fields
import locale
import ../../share/job { Job, Quantity }
import ../../share/ranges { Likely }
import ../../share/ranking { Ranked }
import ../../share/tipping { Tipping, Varied }
import ./job_view { PlacedLine }

pub data Margin { row: PlacedLine, likely: Likely, down: Tipping?, up: Tipping? }

pub Margin is fields.Fields

pub fn of(job: Job, likely: [Likely], ranking: [Ranked]) -> List<Margin> {
  require likely.size == job.lines.size
  require every bid in ranking {
    bid.prices.size == job.lines.size and ranking[0].total <= bid.total
  }

  claim if not ranking.is_empty() { are_margins(result, job, ranking) }
  claim every at in 0..result.size { result[at].likely == likely[at] }

  if ranking.is_empty() { return [] }
  job_view.placed(job.lines).map(row => at_line(row, likely[row.at], ranking))
}

pub fn varying(row: PlacedLine) -> Varied {
  Varied { line: row.at, estimate: row.line.quantity, kind: row.line.kind }
}

fn at_line(row: PlacedLine, likely: Likely, ranking: [Ranked]) -> Margin {
  require ranking.size > 0
  require every bid in ranking { row.at < bid.prices.size and ranking[0].total <= bid.total }
  claim result.row == row and result.likely == likely and result.is_true(ranking)

  varied = varying(row)
  (down, up) = (varied.tipping_point(ranking, :down), varied.tipping_point(ranking, :up))
  Margin { row, likely, down, up }
}

// Whether there's a true Margin for each of the job's lines.
spec fn are_margins(margins: [Margin], job: Job, ranking: [Ranked]) -> Bool {
  margins.size == job.lines.size and every at in 0..margins.size {
    margins[at].row == PlacedLine { at, line: job.lines[at] } and margins[at].is_true(ranking)
  }
}

// The leader is beaten at each point, on the side of the estimate where it's shown, and nowhere
// between.
spec fn Margin.is_true(self, ranking: [Ranked]) -> Bool {
  (if @down is some(point) {
    point.quantity < @row.line.quantity and @is_beaten_at(point.quantity, ranking)
  })
    and (if @up is some(point) {
      point.quantity > @row.line.quantity and @is_beaten_at(point.quantity, ranking)
    })
    and every real: Quantity {
      if (if @down is some(point) { point.quantity < real })
          and (if @up is some(point) { real < point.quantity }) {
        not @is_beaten_at(real, ranking)
      }
    }
}

// Whether the line can come to `real`, and another bid would be cheaper if it did.
spec fn Margin.is_beaten_at(self, real: Quantity, ranking: [Ranked]) -> Bool {
  varied = Varied { line: @row.at, estimate: @row.line.quantity }
  @row.line.kind.allows(real) and any bid in ranking {
    @row.at < bid.prices.size
      and @row.at < ranking[0].prices.size
      and varied.total_at(bid, real) < varied.total_at(ranking[0], real)
  }
}

// Returns the position of the line that the chart starts on. A lump sum never changes, so it has no
// chart.
pub fn first_to_chart(margins: [Margin]) -> Size? {
  // If any line has a warning, it's the line with the first of the smallest.
  claim if any at in 0..margins.size, real: Quantity { margins[at].warns_at(real) } {
    any at in 0..margins.size, real: Quantity {
      result == margins[at].row.at and is_first_warning(margins, at, real)
    }
  } else if weakest(margins) is some(found) {
    result == found.row.at
  }

  warnings = margins.map(margin => margin.warnings())
  prove every at in 0..margins.size {
    if warnings[at].nearest() is some(point) { margins[at].warns_at(point.quantity) }
  }

  prove every at in 0..margins.size, real: Quantity {
    if margins[at].warns_at(real) {
      warnings[at].nearest() is some(point)
        and (point.quantity - margins[at].row.line.quantity).abs()
          <= (real - margins[at].row.line.quantity).abs()
    }
  }

  if weakest(warnings) is some(found) {
    prove any at in 0..margins.size {
      warnings[at] == found
        and found.nearest() is some(least)
        and is_first_warning(margins, at, least.quantity)
    }

    return found.row.at
  }

  if weakest(margins) is some(found) { return found.row.at }
  margins.first_where(margin => margin.row.line.kind is not :lump_sum)?.row.at
}

spec fn Margin.warns_at(self, real: Quantity) -> Bool {
  (@down?.quantity == real or @up?.quantity == real) and @likely.span.has(real)
}

// No warning takes a smaller change than this one, and none on an earlier line takes as small a
// one.
spec fn is_first_warning(margins: [Margin], first: Int, least: Quantity) -> Bool {
  require 0 <= first < margins.size

  margins[first].warns_at(least) and every at in 0..margins.size, real: Quantity {
    if margins[at].warns_at(real) {
      not is_smaller_change(margins[at], real, margins[first], least)
        and (at >= first or is_smaller_change(margins[first], least, margins[at], real))
    }
  }
}

// A warning is a tipping point inside the line's range.
pub fn Margin.is_warning(self, point: Tipping?) -> Bool {
  point is some(found) and @likely.span.has(found.quantity)
}

// Keeps only the points that are warnings. The nearer point may not be one of them.
fn Margin.warnings(self) -> Margin {
  Margin {
    ..self,
    down: if @is_warning(@down) { @down } else { none },
    up: if @is_warning(@up) { @up } else { none },
  }
}

// Returns the line that takes the smallest change, if any line can tip the result.
pub fn weakest(margins: [Margin]) -> Margin? {
  claim if result is some(found) { margins.has(found) and found.nearest() is not none }
  claim every margin in margins {
    if margin.nearest() is some(point) {
      result is some(found)
        and found.nearest() is some(least)
        and not is_smaller_change(margin, point.quantity, found, least.quantity)
    }
  }

  // Every line before it takes a larger change, if it tips at all.
  claim if result is some(found) and found.nearest() is some(least) {
    any first in 0..margins.size {
      margins[first] == found and every at in 0..first {
        if margins[at].nearest() is some(point) {
          is_smaller_change(found, least.quantity, margins[at], point.quantity)
        }
      }
    }
  }

  var found: Margin? = none
  for margin in margins {
    room = margin.room() else continue

    // Multiplying out compares the two shares exactly, which floats wouldn't.
    if found is some(least)
        and least.room() is some(least_room)
        and least_room * margin.row.line.quantity.units <= room * least.row.line.quantity.units {
      continue
    }

    found = margin
  }

  found
}

// Whether `real` is nearer to its line's estimate than `other_real` is, as a share of each
// estimate.
spec fn is_smaller_change(
  margin: Margin,
  real: Quantity,
  other: Margin,
  other_real: Quantity,
) -> Bool {
  (estimate, other_estimate) = (margin.row.line.quantity.units, other.row.line.quantity.units)
  (real.units - estimate).abs() * other_estimate
    < (other_real.units - other_estimate).abs() * estimate
}

// With no warning, the chart starts on the weakest line. Its nearest point tips the result, and no
// line takes a smaller change. If there's no weakest line, no single quantity would.
pub proof fn weakest_is_true(
  margins: [Margin],
  job: Job,
  ranking: [Ranked],
  at: Size,
  real: Quantity,
) {
  require are_margins(margins, job, ranking) and at < job.lines.size
  claim if weakest(margins) is some(found) {
    found.nearest() is some(point) and found.is_beaten_at(point.quantity, ranking)
  }

  claim if margins[at].is_beaten_at(real, ranking) {
    weakest(margins) is some(found)
      and found.nearest() is some(point)
      and not is_smaller_change(margins[at], real, found, point.quantity)
  }
}

// How far a quantity is from the estimate, as a share of it. It's negative for a fall.
pub fn Margin.change_to(self, quantity: Quantity) -> F64 {
  F64(quantity - @row.line.quantity) / F64(@row.line.quantity)
}

pub fn Margin.points(self) -> List<Tipping> { [@down, @up].filter_map(point => point) }

pub fn Margin.nearest(self) -> Tipping? {
  claim result == @down or result == @up
  claim every side in [@down, @up] {
    if side is some(point) {
      result is some(found)
        and (found.quantity - @row.line.quantity).abs()
          <= (point.quantity - @row.line.quantity).abs()
    }
  }

  @points().min_by(point => (point.quantity - @row.line.quantity).abs())
}

// By how many hundredths the quantity has to change to tip the result.
fn Margin.room(self) -> Int? { ((try @nearest()).quantity - @row.line.quantity).abs().units }

// Words a change, as in "8.6% more". It's rounded up, so that the change that's named is enough.
pub fn Margin.describe(self, point: Tipping) -> Text {
  change = point.quantity - @row.line.quantity
  thousandths = (change.abs().units * 1000).ceil_div(@row.line.quantity.units)
  size = locale.percent(F64(thousandths) / 1000.0, max_decimals: 1)
  "{size} {if change > 0 { "more" } else { "less" }}"
}
