// Where an officer describes a job and lists its lines.
import drafts
import editing { Draft }
import icons { Icon }
import router
import extra/sortable { Sortable }
import ../../share/job { Kind, max_lines }
import ../../src/drafting
import ../../src/plan { PlannedLine }
import ./cancel_button { CancelButton }
import ./form_dialog { FormButtons, FormDialog }
import ./layout { Field, Shell }
import ./line_ids
import ./pasting
import ./range_fields { RangeEnd, RangeHint }

const usual_units: List<Text> = ["m", "m²", "m³", "t", "kg", "each", "hour", "day", "lump sum"]

view EditScreen(id: Text) at "/tenders/{id}/edit" in Shell {
  live plan = await Server.drafting.job_to_edit(id)
  var draft = Draft.of(@plan)
  var is_pasting = false

  <title>"Edit {@plan.title}"</title>
  <h1>"Describe the job"</h1>
  <form
    class="wide-form"
    edits={edit @draft}
    key={id}
    on.submit={
      await Server.drafting.save(id, form)
      router.push("/tenders/{id}")
    }
  >
    <Field label="Title" value={edit @draft.title}/>
    <div>
      <label>
        "What builders should know"
        <textarea rows="3" value={edit @draft.scope}></textarea>
      </label>
    </div>
    <LinesEditor lines={edit @draft.lines} on.ask_to_paste={@is_pasting = true}/>
    <drafts.Autosave name="job"/>
    <footer>
      <CancelButton id={id}/>
      <button class="primary">"Save"</button>
    </footer>
  </form>
  if @is_pasting {
    <PasteDialog
      on.rows={
        pasting.add_lines(edit @draft.lines, value)
        @is_pasting = false
      }
      on.close={@is_pasting = false}
    />
  }
}

view PasteDialog(on.rows: Text, on.close) {
  fn accept(rows: Text) { on.rows(rows) }

  <FormDialog title="Lines from a spreadsheet" on.close={on.close()}>
    <form on.submit={accept(form)}>
      <label>
        "Copy three columns, with the work, the quantity and the unit, and paste them here."
        <textarea name="rows" rows="6" required></textarea>
        <small>
          "Three more are optional: the kind (measured, counted or lump sum), and the lowest and highest likely quantities."
        </small>
      </label>
      <FormButtons accept="Add these lines" on.close={on.close()}/>
    </form>
  </FormDialog>
}

view LinesEditor(edit lines: Draft<List<PlannedLine>>, on.ask_to_paste) {
  live ids = @lines.map(line => line_ids.read(line.id))

  fn add_line() {
    @lines.add().id.set(line_ids.fresh())
    Window.focus("work-{@lines.size}")
  }

  fn name_of(id: Int) -> Text { "line {(@ids.find(id) else 0) + 1}" }

  <h2>"Lines"</h2>
  if @lines.is_empty() {
    <p class="empty">"List each kind of work, with the quantity that you expect."</p>
  } else {
    <RangeHint/>
    <div class="line-fields line-headings" aria-hidden="true">
      <span></span><span>"Work"</span><span>"Estimated quantity"</span><span>"Unit"</span>
      <span>"Kind"</span><span>"Lowest likely"</span><span>"Highest likely"</span>
    </div>
    <Sortable
      items={@ids}
      id={id => id}
      name={id => name_of(id)}
      label="Lines"
      by_handle_only
      class="line-list"
      on.move={@lines.insert(value.to.index, @lines.remove(value.from.index))}
    >
      view row(id) {
        at = @ids.find(id) else return
        <LineFields number={at + 1} line={edit @lines[at]} on.remove={_ = @lines.remove(at)}/>
      }
    </Sortable>
  }
  <datalist id="units">
    for unit in usual_units { <option value={unit}></option> }
  </datalist>
  <div class="row">
    <button type="button" disabled={@lines.size >= max_lines} on.click={add_line()}>
      <Icon name={icons.plus}/>"Add a line"
    </button>
    <button type="button" class="ghost" on.click={on.ask_to_paste()}>
      <Icon name={icons.clipboard_paste}/>"Paste from a spreadsheet"
    </button>
  </div>
}

view LineFields(number: Int, edit line: Draft<PlannedLine>, on.remove) {
  <div class="line-fields">
    <span class="line-number">"{number}"</span>
    <div>
      <input
        id="work-{number}"
        aria-label="Work {number}"
        placeholder="Work"
        value={edit @line.work}
      />
    </div>
    <div>
      <input
        class="figure"
        aria-label="Quantity {number}"
        placeholder="Quantity"
        inputmode="decimal"
        value={edit @line.quantity}
      />
    </div>
    <div>
      <input aria-label="Unit {number}" placeholder="Unit" list="units" value={edit @line.unit}/>
    </div>
    <div>
      <select aria-label="Kind {number}" value={edit @line.kind}>
        for kind in Kind.all { <option value={kind.name}>{kind.label}</option> }
      </select>
    </div>
    <div><RangeEnd name="Lowest" number={number} value={edit @line.lowest}/></div>
    <div><RangeEnd name="Highest" number={number} value={edit @line.highest}/></div>
    <button
      type="button"
      class="ghost icon"
      aria-label="Remove line {number}"
      on.click={on.remove()}
    >
      <Icon name={icons.x}/>
    </button>
  </div>
}
