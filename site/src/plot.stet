// The shape of one line's chart. Each bid is drawn by how much more it costs than today's cheapest,
// so that one is the level line, and whatever dips below it has overtaken it.
import ../../share/job { Hundredths, Quantity, nearest_quantity }
import ../../share/money { Money }
import ../../share/ranking { Builder, Ranked }
import ./margins { Margin }

// Any more would be hard to tell apart. A bid that takes over is drawn whatever its place.
const usual_bids = 6

// A bid's cost above the leader's, at each end of the chart.
pub data Trace { builder: Builder, start: Money, end: Money }

pub data Plot { from: Quantity, to: Quantity, low: Money, high: Money, traces: List<Trace> }

// The chart takes in the whole of the line's range.
pub fn of(margin: Margin, ranking: [Ranked]) -> Plot {
  require margin.row.line.kind is not :lump_sum

  varied = margins.varying(margin.row)
  reach = varied.kind.shorten(reach_of(margin))
  from = min(nearest_quantity(varied.estimate - reach), margin.likely.span.lowest)
  to = max(nearest_quantity(varied.estimate + reach), margin.likely.span.highest)

  var traces = List<Trace>()
  for place, bid in ranking {
    if place >= usual_bids and not margin.points().any(point => point.builder == bid.builder) {
      continue
    }

    start = varied.total_at(bid, from) - varied.total_at(ranking[0], from)
    end = varied.total_at(bid, to) - varied.total_at(ranking[0], to)
    traces.push(Trace { builder: bid.builder, start, end })
  }

  ends = traces.flat_map(trace => [trace.start, trace.end])
  Plot { from, to, low: ends.min() else 0, high: max(ends.max() else 0, 1), traces }
}

// How far the chart goes on each side of the estimate. That's well past the nearest tipping point.
fn reach_of(margin: Margin) -> Hundredths {
  estimate: Hundredths = margin.row.line.quantity
  point = margin.nearest() else return estimate
  max((point.quantity - estimate).abs() * 3, estimate.div(10, :up))
}

// The percentage of the way from the left edge.
pub fn Plot.x(self, quantity: Quantity) -> F64 {
  (100.0 * F64(quantity - @from) / F64(@to - @from)).round_to(1)
}

// The percentage of the way from the top, which leaves a tenth free above and below.
pub fn Plot.y(self, extra: Money) -> F64 {
  (10.0 + 80.0 * F64(@high - extra) / F64(@high - @low)).round_to(1)
}
