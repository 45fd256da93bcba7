// Where a builder's own bid stands.
import calls
import icons { Icon }
import locale
import widgets/dialog
import ../../share/job { Job }
import ../../share/money { Money, Price }
import ../../src/bidding { Entry, OwnBid }
import ../../src/tenders { Notice }
import ./figures { dollars }

// Entries are matched by id, since a correction to the job may reach the page before they do.
pub fn prices_for(job: Job, entries: [Entry]) -> List<Price?> {
  by_id = Map.of(entries, entry => (entry.line_id, entry.price))
  job.lines.map(line => by_id.get(line.id) else none)
}

// An incomplete bid has no total.
pub fn total_of(job: Job, prices: [Price?]) -> Money? {
  money.total(job.quantities(), try money.all_priced(prices))
}

pub view OwnBidPanel(notice: Notice, own: OwnBid) {
  live total = total_of(notice.job, prices_for(notice.job, own.entries))

  if own.sealed_at is some(sealed_at) {
    <div class="panel own-bid" class.caution={@total is none}>
      <Icon name={if @total is none { icons.triangle_alert } else { icons.lock }}/>
      <div>
        if @total is some(total) {
          <h2>"Your bid is {dollars(total)}"</h2>
          <p>"Sealed on {locale.date_time(sealed_at)}. Only you can see it."</p>
        } else {
          <h2>"Your bid is incomplete"</h2>
          <p>"It won't be ranked unless every line has a price by the deadline."</p>
        }
      </div>
      if notice.stage is :bidding { <WithdrawButton id={notice.id} own={own}/> }
      if notice.may_bid {
        <a class="button" href="/tenders/{notice.id}/bid">"Change my bid"</a>
      }
    </div>
  } else if notice.may_bid {
    <div class="panel own-bid">
      <Icon name={icons.mail}/>
      <div>
        <h2>"You haven't bid on this job"</h2>
        <p>"Your prices stay sealed until the deadline, even from the town."</p>
      </div>
      <a class="button primary" href="/tenders/{notice.id}/bid">"Price this job"</a>
    </div>
  }
}

pub view WaitingPanel(notice: Notice) {
  if notice.may_bid and notice.needs_approval {
    <div class="panel caution">
      <Icon name={icons.hourglass}/>
      <div>
        <h2>"Your firm is waiting for approval"</h2>
        <p>
          "You can't seal a bid until a town officer has approved it. You can type your prices now, and they stay on this device unless you sign out."
        </p>
      </div>
    </div>
  }
}

view WithdrawButton(id: Text, own: OwnBid) {
  live decision = calls.deciding_on(own)

  fn withdraw() {
    detail = "Your prices will never be opened. You can bid again until the deadline."
    if await dialog.confirm(
      "Withdraw your bid?",
      detail: detail,
      accept: "Withdraw it",
      is_destructive: true,
    ) {
      await Server.bidding.withdraw(id, @decision.seen)
    }
  }

  <button class="ghost" on.click={await withdraw()}>"Withdraw"</button>
}
