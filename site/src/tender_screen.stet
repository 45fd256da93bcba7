// One tender. What it shows depends on who is looking, and on how far the tender has come.
import locale
import widgets/relative_time { RelativeTime }
import ../../src/tenders { Notice }
import ./history_view { HistoryView }
import ./job_view { JobView }
import ./layout { Shell }
import ./officer_actions { OfficerActions }
import ./stage_badge { StageBadge }

view TenderScreen(id: Text) at "/tenders/{id}" in Shell {
  live notice = await Server.tenders.one(id)

  <title>{@notice.job.title}</title>
  <header>
    <TenderHeading notice={@notice}/>
    if @notice.may_run { <OfficerActions notice={@notice}/> }
  </header>
  <div class="columns">
    <section class="wide"><JobView job={@notice.job}/></section>
    <section><HistoryView history={@notice.history}/></section>
  </div>
}

pub view TenderHeading(notice: Notice) {
  <hgroup>
    <h1>{notice.job.title}</h1>
    <p class="row">
      <StageBadge stage={notice.stage}/>
      if notice.deadline is some(deadline) {
        if notice.stage is :bidding {
          <span class="deadline">
            "Due {locale.date_time(deadline)}, " <RelativeTime at={deadline}/>
          </span>
        } else if notice.stage.is_opened() {
          <span class="deadline">"Bidding closed on {locale.date_time(deadline)}"</span>
        }
      }
    </p>
  </hgroup>
}
