// The job's lines, each with a field in which a builder types or pastes its price.
import browser
import editing { Draft }
import widgets/toasts
import ../../share/job { Job, Line }
import ../../share/money { Price }
import ../../src/bidding { Entry }
import ./job_view { PlacedLine, PricedLines }
import ./line_ids
import ./pasting

// `prices` is what the draft has for each line, as far as it can be read.
pub view PriceFields(job: Job, edit draft: Draft<List<Entry>>, prices: List<Price?>) {
  live ids = @draft.map(entry => line_ids.read(entry.line_id))

  // A line that has only just been added has no entry yet, and so no field.
  fn entry_for(line: Line) -> Size? { @ids.find(line.id) }

  fn paste_down(first: PlacedLine, event: TextEvent) {
    (column, lines) = (pasting.price_column(event.text), job.lines[first.at..])
    if column.is_empty() { return }
    event.prevent_default()
    if column.size > lines.size {
      return toasts.show("That's more prices than there are lines from here down.", kind: :error)
    }

    // Each edit of the draft itself would go over all of its lines, so this fills in a copy.
    var filled = copy @draft
    for offset, price in column {
      at = entry_for(lines[offset]) else continue
      editing.enter(edit filled[at].price, price.text, shown: price.shown)
    }

    @draft = filled
  }

  // The field reads any other number by itself, in the way that the builder's language writes it.
  fn read_dollars(at: Size, text: Str) {
    if text.has('$') {
      editing.enter(edit @draft[at].price, pasting.plain_number(text), shown: text)
    }
  }

  <PricedLines job={job} prices={prices}>
    view price(row) {
      at = entry_for(row.line) else return
      <div class="entry">
        <input
          class="figure"
          aria-label="Price {row.at + 1}"
          inputmode="decimal"
          autocomplete="off"
          value={edit @draft[at].price}
          on.input={read_dollars(at, value)}
          on.paste={paste_down(row, event)}
        />
      </div>
    }
  </PricedLines>
}
