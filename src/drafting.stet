// How officers write a tender.
import calls { Edit, Seen }
import server/backend { Now, Staff, Tx, User }
import server/private_rows { Private }
import ../share/job { Job }
import ../share/ranges { Range }
import ./access
import ./account
import ./plan { Plan }
import ./state { State }
import ./tender { Tender }

// Returns the new draft's id.
export mutation start(_: Staff, edit db: State, edit tx: Tx, job: Job) -> Text {
  add_draft(edit db, edit tx, job, job.lines.map(_ => none))
}

// Returns the new draft's id. It only gets the ranges if this officer may know them.
export mutation start_from(officer: Staff, edit db: State, edit tx: Tx, id: Text) -> Text {
  user = User.of_staff(officer)
  (job, given) = Plan(access.tender(db, user, id).job, access.ranges_of(db, user, id)).split()
  add_draft(edit db, edit tx, job, given)
}

fn add_draft(edit db: State, edit tx: Tx, job: Job, given: List<Range?>) -> Text {
  id = tx.new_id()
  db.tenders.insert(id, Tender { job, officer_ids: [copy tx.user_id] })
  db.ranges.put(id, Private(id, given))
  id
}

export query job_to_edit(officer: Staff, db: State, now: Now, id: Text) -> Plan {
  user = User.of_staff(officer)
  tender = access.tender_to_plan(db, user, id)
  tender.check_may_edit(now)
  Plan(tender.job, access.ranges_of(db, user, id))
}

export query ranges_to_edit(officer: Staff, db: State, now: Now, id: Text) -> Plan {
  user = User.of_staff(officer)
  tender = access.tender_to_plan(db, user, id)
  tender.check_may_plan(now)
  Plan(tender.job, access.ranges_of(db, user, id))
}

// Whether each of the plan's ranges is saved, against its own line.
spec fn is_saved(plan: Plan, db: State, id: Text) -> Bool {
  db.tenders.row(id) is some(saved)
    and saved.job.lines.size == plan.lines.size
    and every at in 0..plan.lines.size {
      plan.lines[at].is_saved_as(saved.job.lines[at], db.range_of(id, at))
    }
}

// Once the job is locked, this can still change its ranges.
export mutation save(
  officer: Staff,
  edit db: State,
  edit tx: Tx,
  id: Text,
  change: Edit<Plan>,
) -> Plan {
  claim if succeeds { is_saved(result, db, id) }

  var tender = access.tender_to_run(db, officer, tx, id)
  typed = change.over(Plan(tender.job, access.ranges_of(db, User.of_staff(officer), id)))
  (job, given) = typed.split()
  tender.replan(job, account.signature(db, tx))
  db.tenders.put(id, tender)
  db.ranges.put(id, Private(id, given))
  typed
}

// Saves only the plan's ranges, on the lines that the job has now.
export mutation save_ranges(
  officer: Staff,
  edit db: State,
  edit tx: Tx,
  id: Text,
  change: Edit<Plan>,
) -> Plan {
  // Whatever is sent, no tender's job or history changes.
  claim every any_id: Text {
    db.tenders.row(any_id)?.job == (old db.tenders).row(any_id)?.job
      and db.tenders.row(any_id)?.history == (old db.tenders).row(any_id)?.history
  }

  claim if succeeds { is_saved(result, db, id) }

  var tender = access.tender_to_run(db, officer, tx, id)
  was = Plan(tender.job, access.ranges_of(db, User.of_staff(officer), id))
  planned = was.with_ranges_of(change.over(was))
  (_, given) = planned.split()
  tender.sign_for_ranges(account.signature(db, tx))
  db.tenders.put(id, tender)
  db.ranges.put(id, Private(id, given))
  planned
}

export mutation delete(officer: Staff, edit db: State, edit tx: Tx, id: Text, seen: Seen<Job>) {
  tender = access.tender_to_run(db, officer, tx, id)
  if tender.stage is not :draft {
    fail calls.invalid("A published tender stays on the record.")
  }

  seen.check_unchanged(tender.job)
  db.tenders.remove(id)
  db.ranges.remove(id)
}
