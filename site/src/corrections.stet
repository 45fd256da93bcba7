// How an open form keeps up when an officer corrects the job's lines.
//
// Stet takes a correction for a rival's edit of the draft. It stops the next press, keeps any
// removed line that was typed in, and asks about that line or a new one. The forms need different
// things of that:
// - A seal is already stopped once for a correction, by `calls.deciding_on`, and a builder who is
//   near the deadline mustn't be stopped again or asked anything. So the bid form starts over.
// - "Change ranges" has no other way to tell the officer, and starting over would lose that stop.
//   So it only drops the typing that has lost its field.
import browser
import editing { Draft }
import page
import ../../src/bidding { Entry, OwnBid }
import ../../src/plan { Plan }
import ./line_ids

const busy_form = "form[aria-busy]"

// Starts the form over whenever its lines change, and gives each line back its own price. It needs
// the form's element, since only a handler can say `form.reset()`.
pub view RestartBid(edit draft: Draft<List<Entry>>, own: OwnBid, form_element: HTMLFormElement?) {
  live job_ids = own.entries.map(entry => entry.line_id)
  live draft_ids = @draft.map(entry => line_ids.read(entry.line_id))
  var has_restarted = false

  task restart_on_new_lines {
    var begun_on = @job_ids
    loop {
      await until @job_ids != begun_on or @job_ids != @draft_ids

      // A reset in the middle of a seal would leave the old prices listed as unsaved.
      if page.exists(busy_form) { await Window.wait_for_match(busy_form) }
      begun_on = @job_ids
      @has_restarted = true
      earlier = copy @draft
      await (form_element else panic("the form has been drawn")).reset()
      await next_draw()
      for edit entry in @draft {
        was = earlier.first_where(it => it.line_id.value() == entry.line_id.value()) else continue
        entry.price = was.price
      }
    }
  }

  // Starting over clears the refusal of a seal that the correction overtook.
  if @has_restarted and own.sealed_at is none {
    <p class="alert warning" role="alert">
      "The job's lines have changed, and your bid isn't sealed yet. Check your prices first."
    </p>
  }
}

// Drops the range that was typed for a line that's since been removed, or made a lump sum. It would
// stop the form, with no field in which to clear it.
pub fn drop_hidden_ranges(edit draft: Draft<Plan>, saved: Plan) {
  kinds = Map.of(saved.lines, line => (line.id, line.kind))
  draft.lines.retain(line => kinds.has(line_ids.read(line.id)))
  for edit line in draft.lines {
    if kinds.get(line_ids.read(line.id)) is some(:lump_sum) {
      line.lowest.set(none)
      line.highest.set(none)
    }
  }
}
