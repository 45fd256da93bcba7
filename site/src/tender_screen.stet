// One tender. What it shows depends on who is looking, and on how far the tender has come.
import ../../src/tenders
import ./job_view { JobView }
import ./layout { Shell }
import ./officer_actions { OfficerActions }
import ./stage_badge { StageBadge }

view TenderScreen(id: Text) at "/tenders/{id}" in Shell {
  live notice = await Server.tenders.one(id)

  <title>{@notice.job.title}</title>
  <header>
    <hgroup>
      <h1>{@notice.job.title}</h1>
      <p class="row"><StageBadge stage={@notice.stage}/></p>
    </hgroup>
    if @notice.may_run { <OfficerActions notice={@notice}/> }
  </header>
  <section><JobView job={@notice.job}/></section>
}
