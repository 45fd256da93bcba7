// Where a builder prices a job and seals the bid.
import browser
import calls
import drafts
import editing { Draft }
import icons { Icon }
import locale
import page
import router
import widgets/dialog
import widgets/toasts
import ../../share/job { Line }
import ../../src/bidding { Entry, OwnBid }
import ../../src/tenders { Notice }
import ./cancel_button { CancelButton }
import ./figures { dollars }
import ./job_view { PlacedLine, PricedLines }
import ./layout { Shell }
import ./line_ids
import ./own_bid { WaitingPanel }
import ./pasting
import ./tender_screen { TenderHeading }

view BidScreen(id: Text) at "/tenders/{id}/bid" in Shell {
  live notice = await Server.tenders.one(id)
  live own = await Server.bidding.mine(id)

  <title>"Your bid for {@notice.job.title}"</title>
  <header><TenderHeading notice={@notice}/></header>
  if @notice.may_bid {
    <WaitingPanel notice={@notice}/>
    <BidForm notice={@notice} own={@own}/>
  } else {
    <p class="empty">
      <span>
        "You can't bid on this tender now. " <a href="/tenders/{id}">"See where it stands."</a>
      </span>
    </p>
  }
}

const busy_form = "form[aria-busy]"

view BidForm(notice: Notice, own: OwnBid) {
  var draft = Draft.of(own.entries)
  live decision = calls.deciding_on(notice.job)
  live typed = @draft.map(entry => Entry {
    line_id: line_ids.read(entry.line_id),
    price: entry.price.value() else none,
  })

  live prices = own_bid.prices_for(notice.job, @typed)
  live missing = @prices.count(price => price is none)
  live saved_ids = own.entries.map(entry => entry.line_id)
  var form_element: HTMLFormElement? = none
  var has_started_over = false

  // A form takes a change of lines for a rival edit. It would keep a removed line that was priced,
  // and ask about that or a new one. So it starts over, and each line gets back its own price.
  task follow_lines {
    var begun_on = @saved_ids
    loop {
      await until @saved_ids != begun_on or @saved_ids != @typed.map(entry => entry.line_id)

      // A reset in the middle of a seal would leave the old prices listed as unsaved.
      if page.exists(busy_form) { await Window.wait_for_match(busy_form) }
      begun_on = @saved_ids
      @has_started_over = true
      earlier = copy @draft
      await (@form_element else panic("the form has been drawn")).reset()
      await next_draw()
      for edit entry in @draft {
        was = earlier.first_where(it => it.line_id.value() == entry.line_id.value()) else continue
        entry.price = was.price
      }
    }
  }

  // A line that has only just been added has no entry yet, and so no field.
  fn entry_for(line: Line) -> Size? { @typed.find_where(entry => entry.line_id == line.id) }

  fn paste_down(first: PlacedLine, event: TextEvent) {
    (column, lines) = (pasting.price_column(event.text), notice.job.lines[first.at..])
    if column.is_empty() { return }
    event.prevent_default()
    if column.size > lines.size {
      return toasts.show("That's more prices than there are lines from here down.", kind: :error)
    }

    entries = lines.map(line => entry_for(line))
    for offset, price in column {
      at = entries[offset] else continue
      editing.enter(edit @draft[at].price, price.text, shown: price.shown)
    }
  }

  // The field reads any other number by itself, in the way that the builder's language writes it.
  fn read_dollars(at: Size, text: Str) {
    if text.has('$') {
      editing.enter(edit @draft[at].price, pasting.plain_number(text), shown: text)
    }
  }

  fn seal(change: calls.Edit<List<Entry>>) {
    if 0 < @missing < @prices.size and not await confirm_incomplete(@missing) { return }
    await Server.bidding.seal(notice.id, @decision.seen, change)
    toasts.show("Your bid is sealed.", kind: :success)
    router.push("/tenders/{notice.id}")
  }

  <form
    class="wide-form"
    edits={edit @draft}
    key={notice.id}
    on.mount={@form_element = element}
    on.submit={await seal(form)}
  >
    <CorrectionWarning notice={notice}/>
    if not notice.job.scope.is_blank() { <p class="prose">{notice.job.scope}</p> }
    <p class="muted prose">
      "Give a price for one unit of each line, or paste a column of them from a spreadsheet. Nobody else can see your prices before the deadline, and you can change them until then."
      if own.sealed_at is not none { " Your sealed bid stands until you seal a new one." }
    </p>
    <PricedLines job={notice.job} prices={@prices}>
      view price(row) {
        at = entry_for(row.line) else return
        <div class="entry">
          <input
            class="figure"
            aria-label="Price {row.at + 1}"
            inputmode="decimal"
            autocomplete="off"
            value={edit @draft[at].price}
            on.input={read_dollars(at, value)}
            on.paste={paste_down(row, event)}
          />
        </div>
      }
    </PricedLines>
    <drafts.Autosave name="bid"/>
    // Starting over clears the refusal of a seal that the correction overtook.
    if @has_started_over and own.sealed_at is none {
      <p class="alert warning" role="alert">
        "The job's lines have changed, and your bid isn't sealed yet. Check your prices first."
      </p>
    }
    <footer class="total-bar">
      <p class="bid-total" role="status">
        if own_bid.total_of(notice.job, @prices) is some(total) {
          "Your total " <b>{dollars(total)}</b>
        } else {
          "{@missing.with_noun("line", "lines")} still to price"
        }
      </p>
      <CancelButton id={notice.id}/>
      <button class="primary" disabled={notice.needs_approval}>
        <Icon name={icons.lock}/>"Seal my bid"
      </button>
    </footer>
  </form>
}

// Unsent prices outlast a reload, and may have been typed for the job as it was before.
view CorrectionWarning(notice: Notice) {
  if notice.history.last_where(event => event.what is :corrected) is some(correction) {
    <div class="panel caution">
      <Icon name={icons.triangle_alert}/>
      <div>
        <h2>"The town corrected this job on {locale.date_time(correction.at)}"</h2>
        <p>"If you priced it before then, check each line's work, quantity and unit."</p>
      </div>
    </div>
  }
}

fn confirm_incomplete(missing: Int) -> Bool {
  await dialog.confirm(
    "Seal a bid with {missing.with_noun("price", "prices")} missing?",
    detail: "Unless you finish it before the deadline, it will be marked incomplete and won't be ranked.",
    accept: "Seal it anyway",
    decline: "Keep pricing",
  )
}
