// For each line, the quantities at which another builder would become cheapest.
import ../../share/ranking { Ranked }
import ../../share/tipping { Tipping }
import ./figures
import ./job_view { LineName }
import ./plain_table { PlainTable, words }
import ./risks { Risk }

pub view TippingView(ranking: List<Ranked>, lines: List<Risk>) {
  live leader = ranking.first()?.builder.name else ""
  live columns = [
    words("work", "Work"),
    words("down", "If it falls to"),
    words("range", "Where {@leader} stays cheapest"),
    words("up", "If it rises to"),
  ]

  <header>
    <hgroup>
      <h2>"Where another builder becomes cheapest"</h2>
      <p>"Each line is changed by itself. A bar runs from nothing to twice the estimate."</p>
    </hgroup>
  </header>
  <PlainTable
    rows={lines}
    id_of={risk => risk.row.id()}
    columns={@columns}
    label="Tipping points"
    class="tipping"
  >
    view cell(risk, field) {
      match field {
        "work" => <LineName row={risk.row} shows_estimate/>
        "down" => <Point risk={risk} point={risk.down}/>
        "up" => <Point risk={risk} point={risk.up}/>
        else => <SafeRange risk={risk}/>
      }
    }
  </PlainTable>
}

view Point(risk: Risk, point: Tipping?) {
  if point is some(found) {
    <span class="point">
      <b>"{figures.measure(found.quantity, risk.row.line.unit)} "</b>
      <span class="badge" class.warning={risk.is_likely(found)}>"{risk.describe(found)} "</span>
      <small class="muted">"{found.builder.name} is cheapest"</small>
    </span>
  } else {
    <span class="muted">"No change"</span>
  }
}

// The cells on either side say the same in words.
view SafeRange(risk: Risk) {
  fn percent_along(point: Tipping) -> F64 {
    min(50.0 + 50.0 * risk.change_to(point.quantity), 100.0)
  }

  live start = risk.down.map(point => percent_along(point)) else 0.0
  live end = risk.up.map(point => percent_along(point)) else 100.0

  <span class="safe-range" aria-hidden="true">
    <span
      style.margin-inline-start="{@start.round_to(1)}%"
      style.width="{(@end - @start).round_to(1)}%"
    ></span>
  </span>
}
