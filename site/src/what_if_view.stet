// Ranks the bids again at whatever quantities an officer tries. Nothing here is saved.
import editing { Draft }
import locale
import ../../share/job { Kind, Quantity, largest_quantity, max_lines }
import ../../share/ranking { Ranked }
import ../../share/scenario
import ../../share/spans { Spread }
import ./comparison { Comparison }
import ./figures { dollars }
import ./job_view { LineName, PlacedLine }
import ./plain_table { PlainTable, numbers, words }
import ./standings_view { Place }

const spreads: List<Spread> = [5, 10, 25]

// A quantity for each line, or none for one that's left as estimated. It's a draft, so that a blank
// can be told from text that doesn't read. In a view's var, leaving the tab would be reported as
// lost typing.
var tried = Draft.of(List<Quantity?>.filled(max_lines, none))

pub fn reset() {
  for edit line in @tried { line.set(none) }
}

pub fn fill_in(real: [Quantity]) {
  for at, quantity in real { @tried[at].set(quantity) }
}

pub view WhatIfView(compared: Comparison) {
  live lines = compared.job.lines

  // A line has none here while its field can't be read, or doesn't suit its kind.
  live real: List<Quantity?> = List.filled_by(@lines.size, at => {
    line = @lines[at]
    quantity: Quantity = if @tried[at].text().is_blank() {
      line.quantity
    } else {
      try @tried[at].value()
    }

    if line.kind.allows(quantity) { some(quantity) } else { none }
  })

  live columns = [
    words("work", "Work"), words("change", "Change"), numbers("real", "Real quantity"),
  ]

  fn try_worst_case(percent: Spread) {
    worst =
      scenario.worst_case(@lines.map(line => spans.within(line, percent)), compared.ranking, 0)
    fill_in(worst?.real else panic("it takes two bids to compare"))
  }

  <header>
    <hgroup>
      <h2>"What if the real quantities differ?"</h2>
      <p>"Change as many lines as you like. The tender itself stays as it is."</p>
    </hgroup>
    <div class="row">
      <span class="muted">"Worst case for {compared.ranking[0].builder.name}"</span>
      for percent in spreads key percent {
        <button class="small" on.click={try_worst_case(percent)}>"±{percent}%"</button>
      }
      <button class="small ghost" on.click={reset()}>"Reset"</button>
    </div>
  </header>
  <div class="what-if">
    <PlainTable
      rows={job_view.placed(@lines)}
      id_of={row => row.id()}
      columns={@columns}
      label="Real quantities"
    >
      view cell(row, field) {
        match field {
          "work" => <LineName row={row} shows_estimate/>
          "change" if row.line.kind is :lump_sum => <span class="muted">
            "A lump sum doesn't change"
          </span>
          "real" if row.line.kind is :lump_sum => "1"
          "change" => <ChangeSlider
            row={row}
            real={@real[row.at] else row.line.quantity}
            on.slide={@tried[row.at].set(value)}
          />
          else => <div class="entry">
            <input
              class="figure"
              aria-label="Real quantity {row.at + 1}"
              inputmode="decimal"
              placeholder="{locale.number(row.line.quantity)}"
              value={edit @tried[row.at]}
            />
          </div>
        }
      }
    </PlainTable>
    if @real.find(none) is some(at) {
      <aside class="card new-ranking caution">
        <div role="status">
          <h3>"Check line {at + 1}"</h3>
          <p>{what_to_enter(@lines[at].kind)}</p>
        </div>
      </aside>
    } else {
      <NewRanking
        estimated={compared.ranking}
        real={ranking.rank(@real.filter_map(it => it), compared.offers)}
      />
    }
  </div>
}

fn what_to_enter(kind: Kind) -> Text {
  largest = locale.number(largest_quantity)
  if kind is :counted { return "Enter a whole number up to {largest}." }
  "Enter a quantity up to {largest}, with at most two decimals."
}

view ChangeSlider(row: PlacedLine, real: Quantity, on.slide: Quantity) {
  live estimate = row.line.quantity
  live percent = (100.0 * F64(real - @estimate) / F64(@estimate)).round().to_int() else 0

  // It may take many steps to reach the next whole number, so the handle stays where it was put.
  var asked = 0
  live handle = if spans.changed_by(row.line, @asked) == real { @asked } else { min(@percent, 100) }

  <span class="slider">
    <input
      type="range"
      aria-label="Change to line {row.at + 1}"
      min="-100"
      max="100"
      value={@handle}
      on.input={
        @asked = value
        on.slide(spans.changed_by(row.line, value))
      }
    />
    <span class="figure" class.muted={@percent == 0}>
      if @percent > 0 { "+{@percent}%" } else { "{@percent}%" }
    </span>
  </span>
}

fn headline(leader: Ranked, real: [Ranked]) -> Text {
  cheapest = real.filter(bid => bid.total == real[0].total)
  if cheapest.size > 1 {
    return "{locale.list(cheapest.map(bid => bid.builder.name))} would tie"
  }

  if cheapest[0].builder == leader.builder { return "{leader.builder.name} stays cheapest" }
  "{cheapest[0].builder.name} would be cheapest"
}

view NewRanking(estimated: List<Ranked>, real: List<Ranked>) {
  live leader = estimated[0]
  live leader_now =
    real.first_where(bid => bid.builder == @leader.builder) else panic("the same bids are ranked")
  live overpaid = @leader_now.total - real[0].total

  <aside class="card new-ranking" class.caution={@overpaid > 0}>
    <div role="status">
      <h3>{headline(@leader, real)}</h3>
      if @overpaid > 0 {
        <p>"Choosing {@leader.builder.name} would cost the town {dollars(@overpaid)} more."</p>
      }
    </div>
    <ol class="list">
      for bid in real key bid.builder.id {
        <li>
          <span class="placed"><Place place={bid.place_in(real)}/>"{bid.builder.name} "</span>
          <b class="end number">{dollars(bid.total)}</b>
        </li>
      }
    </ol>
  </aside>
}
