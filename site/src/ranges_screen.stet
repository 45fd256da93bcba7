// Where an officer changes a tender's ranges, which they can still do once its job is locked.
import drafts
import editing { Draft }
import router
import ../../src/drafting
import ./cancel_button { CancelButton }
import ./corrections
import ./figures
import ./layout { Shell }
import ./line_ids
import ./plain_table { PlainTable, numbers, words }
import ./range_fields { RangeEnd, RangeHint }

view RangesScreen(id: Text) at "/tenders/{id}/ranges" in Shell {
  live plan = await Server.drafting.ranges_to_edit(id)
  var draft = Draft.of(@plan)
  live columns = [
    words("work", "Work"),
    words("kind", "Kind"),
    numbers("estimate", "Estimated quantity"),
    numbers("lowest", "Lowest likely"),
    numbers("highest", "Highest likely"),
  ]

  live ids = @draft.lines.map(line => line_ids.read(line.id))

  task follow_corrections {
    restart on @draft, @plan

    corrections.drop_hidden_ranges(edit @draft, @plan)
  }

  <title>"Ranges for {@plan.title}"</title>
  <hgroup>
    <h1>"Likely ranges for {@plan.title}"</h1>
    <p>"You can change these until the deadline. After that they're fixed."</p>
  </hgroup>
  <form
    class="wide-form"
    edits={edit @draft}
    key={id}
    on.submit={
      await Server.drafting.save_ranges(id, form)
      router.push("/tenders/{id}")
    }
  >
    <RangeHint/>
    <PlainTable rows={@plan.lines} id_of={line => "{line.id}"} columns={@columns} label="Ranges">
      view cell(line, field) {
        at = @ids.find(line.id) else return
        match field {
          "work" => <span class="line-name">
            <span class="line-number">"{at + 1} "</span>{line.work}
          </span>
          "kind" => "{line.kind.label}"
          "estimate" => "{figures.measure(line.quantity, line.unit)}"
          _ if line.kind is :lump_sum => "–"
          "lowest" => <div class="entry">
            <RangeEnd name="Lowest" number={at + 1} value={edit @draft.lines[at].lowest}/>
          </div>
          else => <div class="entry">
            <RangeEnd name="Highest" number={at + 1} value={edit @draft.lines[at].highest}/>
          </div>
        }
      }
    </PlainTable>
    <drafts.Autosave name="ranges"/>
    <footer>
      <CancelButton id={id}/>
      <button class="primary">"Save"</button>
    </footer>
  </form>
}
