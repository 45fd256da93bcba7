// For each line, the quantities at which another builder would become cheapest.
import locale
import extra/data_table
import ../../share/job { largest_quantity }
import ../../share/tipping { Tipping }
import ./chart_view { ChartView }
import ./comparison { Comparison }
import ./figures
import ./job_view { LikelyRange, LineName }
import ./plain_table { PlainTable, words }
import ./margins { Margin }

pub view TippingView(compared: Comparison) {
  var chosen = margins.first_to_chart(compared.margins)
  live leader = compared.ranking.first()?.builder.name else ""
  live columns = [
    words("work", "Work"),
    words("likely", "Likely range"),
    words("down", "If it falls to"),
    data_table.column("range", "Safe range", cell_class: "wide-only", has_data: false),
    words("up", "If it rises to"),
  ]

  <header>
    <hgroup>
      <h2>"Where another builder becomes cheapest"</h2>
      <p>
        "Each line is changed by itself, to any quantity up to {locale.number(largest_quantity)}. A point that's inside its likely range is a warning. Choose a line to chart it."
      </p>
    </hgroup>
  </header>
  if @chosen is some(at) and compared.margins.get(at) is some(margin) {
    <ChartView margin={margin} ranking={compared.ranking}/>
  }
  <PlainTable
    rows={compared.margins}
    id_of={margin => margin.row.id()}
    columns={@columns}
    label="Tipping points"
    class="tipping"
  >
    view cell(margin, field) {
      match field {
        "work" if margin.row.line.kind is :lump_sum => <LineName row={margin.row} shows_estimate/>
        "work" => <button
          class="plain"
          aria-label="Chart line {margin.row.at + 1}"
          aria-pressed={@chosen == margin.row.at}
          on.click={
            @chosen = margin.row.at
            Window.focus("chart")
          }
        >
          <LineName row={margin.row} shows_estimate/>
        </button>
        "likely" => <LikelyRange likely={margin.likely} unit={margin.row.line.unit}/>
        "down" => <Point margin={margin} point={margin.down}/>
        "up" => <Point margin={margin} point={margin.up}/>
        else => if margin.row.line.kind is not :lump_sum {
          <SafeRange margin={margin}/>
        }
      }
    }
  </PlainTable>
  <small class="muted wide-only">
    "Each bar runs from nothing to twice the estimate. It's blue where {@leader} stays cheapest."
  </small>
}

view Point(margin: Margin, point: Tipping?) {
  if point is some(found) {
    <span class="point">
      <b>"{figures.measure(found.quantity, margin.row.line.unit)} "</b>
      <span class="badge" class.warning={margin.is_warning(found)}>
        "{margin.describe(found)} "
      </span>
      <small class="muted">"{found.builder.name} is cheapest"</small>
    </span>
  } else {
    <span class="muted">"No tipping point"</span>
  }
}

// The cells on either side say the same in words.
view SafeRange(margin: Margin) {
  fn percent_along(point: Tipping) -> F64 {
    min(50.0 + 50.0 * margin.change_to(point.quantity), 100.0)
  }

  live start = margin.down.map(point => percent_along(point)) else 0.0
  live end = margin.up.map(point => percent_along(point)) else 100.0

  <span
    class="safe-range"
    class.warns-below={margin.is_warning(margin.down)}
    class.warns-above={margin.is_warning(margin.up)}
    aria-hidden="true"
  >
    <span
      style.margin-inline-start="{@start.round_to(1)}%"
      style.width="{(@end - @start).round_to(1)}%"
    ></span>
  </span>
}
