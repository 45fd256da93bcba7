// A job's description and its lines.
import fields
import locale
import ../../share/job { Job, Line }
import ../../share/money { Price }
import ../../share/ranges { Likely }
import ./figures { dollars }
import ./plain_table { PlainTable, numbers, words }

// A line, and where it is in its job. People count lines from 1.
pub data PlacedLine { at: Size, line: Line }

pub PlacedLine is fields.Fields

pub fn placed(lines: [Line]) -> List<PlacedLine> {
  List.filled_by(lines.size, at => PlacedLine { at, line: lines[at] })
}

pub view LineName(row: PlacedLine, shows_estimate: Bool = false) {
  <span class="line-name">
    <span class="line-number">"{row.at + 1} "</span>
    <span>
      {row.line.work}
      if shows_estimate { " " <small class="muted">{row.estimate()}</small> }
    </span>
  </span>
}

pub fn PlacedLine.id(self) -> Text { "{@line.id}" }

pub fn PlacedLine.estimate(self) -> Text { figures.measure(@line.quantity, @line.unit) }

pub view LikelyRange(likely: Likely, unit: Str) {
  if likely.span.kind is :lump_sum {
    <span class="muted">"Always 1"</span>
  } else {
    <span class="likely">
      "{locale.number(likely.span.lowest)} to {figures.measure(likely.span.highest, unit)}"
      if likely.is_assumed { " " <small class="muted">"assumed"</small> }
    </span>
  }
}

// `own_prices` is for a builder who has bid, and `likely` for an officer who hasn't.
pub view JobView(job: Job, own_prices: List<Price?>?, likely: [Likely]?) {
  <h2>"The job"</h2>
  if not job.scope.is_blank() { <p class="prose">{job.scope}</p> }
  if job.lines.is_empty() {
    <p class="empty">"This job has no lines yet."</p>
  } else if own_prices is some(prices) {
    <PricedLines job={job} prices={prices}>
      view price(row) {
        if prices.get(row.at) is some(some(price)) {
          {dollars(price)}
        } else {
          <span class="badge warning">"Missing"</span>
        }
      }
    </PricedLines>
  } else {
    <BareLines job={job} likely={likely}/>
  }
}

view BareLines(job: Job, likely: [Likely]?) {
  live columns = [
    words("work", "Work"),
    words("kind", "Kind"),
    numbers("estimate", "Estimated quantity"),
    numbers("range", "Likely range"),
  ]

  <PlainTable
    rows={placed(job.lines)}
    id_of={row => row.id()}
    columns={if likely is none { @columns[..3] } else { @columns }}
    label="Lines"
    class="lines"
  >
    view cell(row, field) {
      match field {
        "work" => <LineName row={row}/>
        "kind" => "{row.line.kind.label}"
        "estimate" => "{row.estimate()}"
        else => if likely?.first_where(it => it.line_id == row.line.id) is some(found) {
          <LikelyRange likely={found} unit={row.line.unit}/>
        }
      }
    }
  </PlainTable>
}

// The lines with one builder's prices, which the caller draws, and what each comes to.
pub view PricedLines(job: Job, prices: List<Price?>, price: view(PlacedLine)) {
  live columns = [
    words("work", "Work"),
    words("kind", "Kind"),
    numbers("estimate", "Estimated quantity"),
    numbers("price", "Your unit price"),
    numbers("amount", "Amount"),
  ]

  <PlainTable
    rows={placed(job.lines)}
    id_of={row => row.id()}
    columns={@columns}
    label="Lines"
    class="lines"
  >
    view cell(row, field) {
      match field {
        "work" => <LineName row={row}/>
        "kind" => "{row.line.kind.label}"
        "estimate" => "{row.estimate()}"
        "price" => price(row)
        else => <span class="amount">
          if prices.get(row.at) is some(some(given)) {
            {dollars(money.amount(row.line.quantity, given))}
          } else {
            "–"
          }
        </span>
      }
    }
  </PlainTable>
}
