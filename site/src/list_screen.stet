// The first screen, which lists the town's tenders.
import locale
import extra/data_table { FilterOption }
import ../../share/stage { Stage }
import ../../src/tenders { Listed }
import ./layout { Shell }
import ./stage_badge { StageBadge }

view ListScreen() at "/" in Shell {
  live listed = await Server.tenders.list()
  live stages = Stage.all.map(stage => FilterOption { value: stage.name, label: stage.label() })
  live columns = [
    data_table.column("title", "Job", cell_class: "wrap"),
    data_table.column("stage", "Stage", options: @stages, cell_class: "card-top"),
    data_table.column("deadline", "Deadline"),
    data_table.column("line_count", "Lines"),
  ]
  live table = data_table.table(@listed, tender => tender.id, @columns)

  <title>"Tenders"</title>
  <header><h1>"Tenders"</h1></header>
  if @listed.is_empty() {
    <p class="empty">"There are no tenders yet."</p>
  } else {
    <data_table.DataTable table={@table} label="Tenders" cell={Cell}/>
  }
}

view Cell(tender: Listed, field: Text) {
  match field {
    "title" => <a class="row-link" href="/tenders/{tender.id}">{tender.title}</a>
    "stage" => <StageBadge stage={tender.stage}/>
    "deadline" => if tender.deadline is some(deadline) { {locale.date_time(deadline)} }
    else => "{tender.line_count}"
  }
}
