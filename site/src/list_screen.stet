// The first screen, which lists the town's tenders.
import icons { Icon }
import router
import extra/data_table { FilterOption }
import ../../share/job { Job, Title }
import ../../share/stage { Stage }
import ../../src/account
import ../../src/drafting
import ../../src/people
import ../../src/tenders { Listed }
import ./figures
import ./form_dialog { FormButtons, FormDialog }
import ./layout { Field, Shell }
import ./stage_badge { StageBadge }

view ListScreen() at "/" in Shell {
  live listed = await Server.tenders.list()
  live is_officer = await Server.account.is_officer()
  var is_starting = false
  live stages = Stage.all.map(stage => FilterOption { value: stage.name, label: stage.label() })
  live columns = [
    data_table.column("title", "Job", cell_class: "wrap"),
    data_table.column("stage", "Stage", options: @stages, cell_class: "card-top"),
    data_table.column("deadline", "Deadline"),
    data_table.column("line_count", "Lines"),
    if @is_officer {
      data_table.column("bid_count", "Bids")
    } else {
      data_table.column("own_bid", "Your bid")
    },
  ]
  live table = data_table.table(@listed, tender => tender.id, @columns)

  <title>"Tenders"</title>
  <header>
    <h1>"Tenders"</h1>
    if @is_officer {
      <button class="primary" on.click={@is_starting = true}>
        <Icon name={icons.plus}/>"New tender"
      </button>
    }
  </header>
  if @is_officer { <WaitingFirms/> }
  if @is_starting { <StartDialog on.close={@is_starting = false}/> }
  if @listed.is_empty() {
    <p class="empty">"There are no tenders yet."</p>
  } else {
    <data_table.DataTable table={@table} label="Tenders" cell={Cell}/>
  }
}

view WaitingFirms() {
  live waiting = Server.people.waiting_count()

  if @waiting is some(count) and count > 0 {
    <p class="alert warning">
      <a href="/people">"{count.with_noun("firm is", "firms are")} waiting for approval"</a>
    </p>
  }
}

view Cell(tender: Listed, field: Text) {
  match field {
    "title" => <a class="row-link" href="/tenders/{tender.id}">{tender.title}</a>
    "stage" => <StageBadge stage={tender.stage}/>
    "deadline" => if tender.deadline is some(deadline) { {figures.with_zone(deadline)} }
    "line_count" => "{tender.line_count}"
    "bid_count" => if tender.bid_count is some(count) {
      if tender.stage is not :draft { "{count}" }
    } else {
      <span class="muted">"You bid"</span>
    }
    else => match tender.own_bid {
      :not_made => <span class="muted">"None"</span>
      :incomplete => <span class="status warning">"Incomplete"</span>
      :complete => <span class="status success">"Complete"</span>
    }
  }
}

view StartDialog(on.close) {
  fn start(title: Title) {
    id = await Server.drafting.start(Job { title })
    router.push("/tenders/{id}/edit")
  }

  <FormDialog title="What's the job?" on.close={on.close()}>
    <form on.submit={await start(form)}>
      <Field label="Title" name="title" placeholder="Mill Road storm drain" autofocus/>
      <FormButtons accept="Start a draft" on.close={on.close()}/>
    </form>
  </FormDialog>
}
