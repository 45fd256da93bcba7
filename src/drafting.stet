// How officers write a tender.
import calls { Edit, Seen }
import server/backend { Now, Staff, Tx, User }
import server/private_rows { Private }
import ../share/job { Job }
import ../share/line_breaks { mended }
import ../share/ranges { Range }
import ./access
import ./account
import ./plan { Plan }
import ./state { State }
import ./tender { Tender }

// A saved job and its ranges, as an officer's forms and copies get them.
fn plan_of(db: State, officer: Staff, id: Str, job: Job) -> Plan {
  Plan(mended(job), access.ranges_of(db, User.of_staff(officer), id))
}

// Returns the new draft's id.
export mutation start(_: Staff, edit db: State, edit tx: Tx, job: Job) -> Text {
  add_draft(edit db, edit tx, job, job.lines.map(_ => none))
}

// Returns the new draft's id. It only gets the ranges if this officer may know them.
export mutation start_from(officer: Staff, edit db: State, edit tx: Tx, id: Text) -> Text {
  original = access.tender(db, User.of_staff(officer), id)

  // Going through a plan mends the job, and checks that each range fits, as a save has to.
  (job, given) = plan_of(db, officer, id, original.job).split()
  add_draft(edit db, edit tx, job, given)
}

fn add_draft(edit db: State, edit tx: Tx, job: Job, given: List<Range?>) -> Text {
  id = tx.new_id()
  db.tenders.insert(id, Tender { job, officer_ids: [copy tx.user_id] })
  db.ranges.put(id, Private(id, given))
  id
}

export query job_to_edit(officer: Staff, db: State, now: Now, id: Text) -> Plan {
  tender = access.tender_to_plan(db, User.of_staff(officer), id)
  tender.check_may_edit(now)
  plan_of(db, officer, id, tender.job)
}

export query ranges_to_edit(officer: Staff, db: State, now: Now, id: Text) -> Plan {
  tender = access.tender_to_plan(db, User.of_staff(officer), id)
  tender.check_may_plan(now)
  plan_of(db, officer, id, tender.job)
}

// Whether each of the plan's ranges is saved, against its own line.
spec fn is_saved(plan: Plan, db: State, id: Text) -> Bool {
  db.tenders.row(id) is some(saved)
    and saved.job.lines.size == plan.lines.size
    and every at in 0..plan.lines.size {
      plan.lines[at].is_saved_as(saved.job.lines[at], db.range_of(id, at))
    }
}

// Saves the editor's plan. The lock only stops one that changes the job, so an officer who has
// changed just its ranges doesn't lose them to a bid that comes in first.
export mutation save(
  officer: Staff,
  edit db: State,
  edit tx: Tx,
  id: Text,
  change: Edit<Plan>,
) -> Plan {
  claim if succeeds { is_saved(result, db, id) }

  save_plan(officer, edit db, edit tx, id, change, :job_and_ranges)
}

// Saves only the plan's ranges, on the lines that the job has now. "Change ranges" can't use
// `save`, since its copy of the job may be out of date, and would then undo a correction.
export mutation save_ranges(
  officer: Staff,
  edit db: State,
  edit tx: Tx,
  id: Text,
  change: Edit<Plan>,
) -> Plan {
  // Whatever is sent, no tender's job or history changes.
  claim every any_id: Text {
    db.tenders.row(any_id)?.job == (old db.tenders).row(any_id)?.job
      and db.tenders.row(any_id)?.history == (old db.tenders).row(any_id)?.history
  }

  claim if succeeds { is_saved(result, db, id) }

  save_plan(officer, edit db, edit tx, id, change, :ranges)
}

type Saving = job_and_ranges | ranges

fn save_plan(
  officer: Staff,
  edit db: State,
  edit tx: Tx,
  id: Text,
  change: Edit<Plan>,
  saving: Saving,
) -> Plan {
  var tender = access.tender_to_run(db, officer, tx, id)
  was = plan_of(db, officer, id, tender.job)
  typed = change.over(was)
  planned = if saving is :ranges { was.with_ranges_of(typed) } else { typed }
  (job, given) = planned.split()

  by = account.signature(db, tx)
  tender.sign_for_ranges(by)

  // The form was sent a mended job, and getting that back isn't a change.
  if saving is :job_and_ranges and mended(job) != mended(tender.job) { tender.change_job(job, by) }
  db.tenders.put(id, tender)
  db.ranges.put(id, Private(id, given))
  planned
}

export mutation delete(officer: Staff, edit db: State, edit tx: Tx, id: Text, seen: Seen<Job>) {
  tender = access.tender_to_run(db, officer, tx, id)
  if tender.stage is not :draft {
    fail calls.invalid("A published tender stays on the record.")
  }

  seen.check_unchanged(tender.job)
  db.tenders.remove(id)
  db.ranges.remove(id)
}
