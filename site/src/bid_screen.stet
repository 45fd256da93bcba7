// Where a builder prices a job and seals the bid.
import browser
import calls
import drafts
import editing { Draft }
import icons { Icon }
import locale
import router
import widgets/dialog
import widgets/toasts
import ../../src/bidding { Entry, OwnBid }
import ../../src/tenders { Notice }
import ./cancel_button { CancelButton }
import ./corrections { RestartBid }
import ./figures { dollars }
import ./layout { Shell }
import ./line_ids
import ./own_bid { WaitingPanel }
import ./price_fields { PriceFields }
import ./tender_screen { TenderHeading }

view BidScreen(id: Text) at "/tenders/{id}/bid" in Shell {
  live notice = await Server.tenders.one(id)
  live own = await Server.bidding.mine(id)

  <title>"Your bid for {@notice.job.title}"</title>
  <header><TenderHeading notice={@notice}/></header>
  if @notice.may_bid {
    <WaitingPanel notice={@notice}/>
    <BidForm notice={@notice} own={@own}/>
  } else {
    <p class="empty">
      <span>
        "You can't bid on this tender now. " <a href="/tenders/{id}">"See where it stands."</a>
      </span>
    </p>
  }
}

view BidForm(notice: Notice, own: OwnBid) {
  var draft = Draft.of(own.entries)
  live decision = calls.deciding_on(notice.job)
  live typed = @draft.map(entry => Entry {
    line_id: line_ids.read(entry.line_id),
    price: entry.price.value() else none,
  })

  live prices = own_bid.prices_for(notice.job, @typed)
  live missing = @prices.count(price => price is none)
  var form_element: HTMLFormElement? = none

  fn seal(change: calls.Edit<List<Entry>>) {
    if 0 < @missing < @prices.size and not await confirm_incomplete(@missing) { return }
    await Server.bidding.seal(notice.id, @decision.seen, change)
    toasts.show("Your bid is sealed.", kind: :success)
    router.push("/tenders/{notice.id}")
  }

  <form
    class="wide-form"
    edits={edit @draft}
    key={notice.id}
    on.mount={@form_element = element}
    on.submit={await seal(form)}
  >
    <CorrectionWarning notice={notice}/>
    if not notice.job.scope.is_blank() { <p class="prose">{notice.job.scope}</p> }
    <p class="muted prose">
      "Give a price for one unit of each line, or paste a column of them from a spreadsheet. Nobody else can see your prices before the deadline, and you can change them until then."
      if own.sealed_at is not none { " Your sealed bid stands until you seal a new one." }
    </p>
    <PriceFields job={notice.job} draft={edit @draft} prices={@prices}/>
    <drafts.Autosave name="bid"/>
    <RestartBid draft={edit @draft} own={own} form_element={@form_element}/>
    <footer class="total-bar">
      <p class="bid-total" role="status">
        if own_bid.total_of(notice.job, @prices) is some(total) {
          "Your total " <b>{dollars(total)}</b>
        } else {
          "{@missing.with_noun("line", "lines")} still to price"
        }
      </p>
      <CancelButton id={notice.id}/>
      <button class="primary" disabled={notice.needs_approval}>
        <Icon name={icons.lock}/>"Seal my bid"
      </button>
    </footer>
  </form>
}

// Unsent prices outlast a reload, and may have been typed for the job as it was before.
view CorrectionWarning(notice: Notice) {
  if notice.history.last_where(event => event.what is :corrected) is some(correction) {
    <div class="panel caution">
      <Icon name={icons.triangle_alert}/>
      <div>
        <h2>"The town corrected this job on {locale.date_time(correction.at)}"</h2>
        <p>"If you priced it before then, check each line's work, quantity and unit."</p>
      </div>
    </div>
  }
}

fn confirm_incomplete(missing: Int) -> Bool {
  await dialog.confirm(
    "Seal a bid with {missing.with_noun("price", "prices")} missing?",
    detail: "Unless you finish it before the deadline, it will be marked incomplete and won't be ranked.",
    accept: "Seal it anyway",
    decline: "Keep pricing",
  )
}
