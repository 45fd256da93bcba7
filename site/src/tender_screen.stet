// One tender. What it shows depends on who is looking, and on how far the tender has come.
import drafts
import icons { Icon }
import widgets/relative_time { RelativeTime }
import ../../share/ranges { Likely }
import ../../src/account
import ../../src/bidding { OwnBid }
import ../../src/opening { Standing }
import ../../src/tenders { Notice }
import ./analysis { Analysis, Tab }
import ./comparison { Comparison }
import ./deciding { Outcome }
import ./figures
import ./firm_names
import ./history_view { HistoryView }
import ./job_view { JobView }
import ./layout { Shell }
import ./officer_actions { CopyButton, OfficerActions }
import ./own_bid { OwnBidPanel, WaitingPanel }
import ./stage_badge { StageBadge }
import ./standings_view { StandingsView }

view TenderScreen(id: Text, edit tab: Tab = :summary) at "/tenders/{id}" in Shell {
  live notice = await Server.tenders.one(id)
  live own = await Server.bidding.mine(id)
  live standings = await Server.opening.standings(id)
  live likely = await Server.tenders.likely_ranges(id)
  live is_officer = await Server.account.is_officer()

  <title>{@notice.job.title}</title>
  if @likely is some(likely) and not @standings.is_empty() {
    <Comparing notice={@notice} own={@own} likely={likely} standings={@standings} tab={edit @tab}/>
  } else {
    <Top notice={@notice}>
      if @notice.may_run {
        <OfficerActions notice={@notice} standings={@standings}/>
      } else if @is_officer {
        <div class="row actions"><CopyButton id={id}/></div>
      }
    </Top>
    if @notice.stage is :bidding {
      if @notice.bid_count is some(count) { <SealedBids notice={@notice} count={count}/> }
      <WaitingPanel notice={@notice}/>
      <OwnBidPanel notice={@notice} own={@own}/>
    }
    <Record notice={@notice} own={@own} likely={@likely} standings={@standings}/>
  }
}

// The screen for an officer who has opened bids to compare.
view Comparing(
  notice: Notice,
  own: OwnBid,
  likely: List<Likely>,
  standings: List<Standing>,
  edit tab: Tab,
) {
  live offers = Server.opening.unit_prices(notice.id)
  live compared =
    @offers.map(opened => Comparison(notice.job, likely, firm_names.told_apart(opened, standings)))

  <Top notice={notice}>
    <OfficerActions notice={notice} standings={standings} compared={@compared}/>
  </Top>
  <Analysis id={notice.id} compared={@compared} tab={edit @tab}>
    <Record notice={notice} own={own} likely={likely} standings={standings} compared={@compared}/>
  </Analysis>
}

// `children` is the buttons beside the heading.
view Top(notice: Notice, children: view()) {
  <header><TenderHeading notice={notice}/>children()</header>
  if notice.history.last() is some(last) { <Outcome last={last}/> }
  <UnsavedLinks id={notice.id}/>
}

// Nothing else links to a form once it can't be sent.
view UnsavedLinks(id: Text) {
  for screen in ["bid", "edit", "ranges"] key screen {
    if drafts.on_other_screens().any(draft => draft.path == "/tenders/{id}/{screen}") {
      <p><a href="/tenders/{id}/{screen}">"See what you typed and didn't save"</a></p>
    }
  }
}

// The part that everyone sees.
view Record(
  notice: Notice,
  own: OwnBid,
  likely: [Likely]?,
  standings: List<Standing>,
  compared: Comparison? = none,
) {
  live own_prices = own.sealed_at.map(_ => own_bid.prices_for(notice.job, own.entries))

  if notice.stage.is_opened() {
    <section><StandingsView standings={standings} compared={compared}/></section>
  }
  <div class="columns">
    <section class="wide">
      <JobView job={notice.job} own_prices={@own_prices} likely={likely}/>
    </section>
    <section><HistoryView history={notice.history}/></section>
  </div>
}

pub view TenderHeading(notice: Notice) {
  <hgroup>
    <h1>{notice.job.title}</h1>
    <p class="row">
      <StageBadge stage={notice.stage}/>
      if notice.deadline is some(deadline) {
        if notice.stage is :bidding {
          <span class="deadline">
            "Due {figures.with_zone(deadline)}, " <RelativeTime at={deadline}/>
          </span>
        } else if notice.stage.is_opened() {
          <span class="deadline">"Bidding closed on {figures.with_zone(deadline)}"</span>
        }
      }
    </p>
  </hgroup>
}

// All that an officer is told about the bids before the deadline.
view SealedBids(notice: Notice, count: Int) {
  <div class="panel sealed-bids">
    <Icon name={if notice.may_edit { icons.inbox } else { icons.lock }}/>
    <div>
      <h2>
        if count == 0 { "No bids are in" } else { {count.with_noun("sealed bid", "sealed bids")} }
      </h2>
      <p>
        if notice.may_edit {
          "You can still correct the job. It locks when the first bid comes in."
        } else {
          "The quantities are locked. Nobody can see another's prices until the bids open by themselves at the deadline."
        }
      </p>
    </div>
  </div>
}
