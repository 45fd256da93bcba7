// Each line's tipping points, arranged for the screens that show them.
import fields
import locale
import ../../share/job { Job, Quantity }
import ../../share/ranking { Ranked }
import ../../share/tipping { Tipping, Varied }
import ./job_view { PlacedLine }

// A change of up to a quarter is common on a building site, so it's drawn as a warning.
const likely_change = 0.25

pub data Risk { row: PlacedLine, down: Tipping?, up: Tipping? }

pub Risk is fields.Fields

pub fn of(job: Job, ranking: [Ranked]) -> List<Risk> {
  if ranking.is_empty() { return [] }
  job_view.placed(job.lines).map(row => {
    varied = Varied { line: row.at, estimate: row.line.quantity }
    Risk { row, down: varied.tipping_point(ranking, :down), up: varied.tipping_point(ranking, :up) }
  })
}

// Returns the line that takes the smallest change, if any line can tip the result.
pub fn weakest(risks: [Risk]) -> Risk? {
  var found: Risk? = none
  for risk in risks {
    room = risk.room() else continue
    if found?.room() is some(least) and least <= room { continue }
    found = risk
  }

  found
}

// How far a quantity is from the estimate, as a share of it. It's negative for a fall.
pub fn Risk.change_to(self, quantity: Quantity) -> F64 {
  F64(quantity - @row.line.quantity) / F64(@row.line.quantity)
}

pub fn Risk.points(self) -> List<Tipping> { [@down, @up].filter_map(point => point) }

pub fn Risk.nearest(self) -> Tipping? {
  @points().min_by(point => (point.quantity - @row.line.quantity).abs())
}

// The share by which the quantity has to change to tip the result.
pub fn Risk.room(self) -> F64? { @change_to((try @nearest()).quantity).abs() }

pub fn Risk.is_likely(self, point: Tipping) -> Bool {
  @change_to(point.quantity).abs() <= likely_change
}

// Words a change, as in "8.6% more". It's rounded up, so that the change that's named is enough.
pub fn Risk.describe(self, point: Tipping) -> Text {
  change = point.quantity - @row.line.quantity
  thousandths = (change.abs().units * 1000).ceil_div(@row.line.quantity.units)
  size = locale.percent(F64(thousandths) / 1000.0, max_decimals: 1)
  "{size} {if change > 0 { "more" } else { "less" }}"
}
