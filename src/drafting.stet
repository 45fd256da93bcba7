// How officers write a tender.
import calls { Edit, Seen }
import server/backend { Now, Staff, Tx }
import ../share/job { Job }
import ./access
import ./account
import ./state { State }
import ./tender { Tender }

// Returns the new draft's id.
export mutation start(_: Staff, edit db: State, edit tx: Tx, job: Job) -> Text {
  id = tx.new_id()
  db.tenders.insert(id, Tender { job, officer_ids: [copy tx.user_id] })
  id
}

export query job_to_edit(officer: Staff, db: State, now: Now, id: Text) -> Job {
  tender = access.tender_for_officer(db, officer, id)
  tender.check_may_edit(now)
  tender.job
}

export mutation save(
  officer: Staff,
  edit db: State,
  edit tx: Tx,
  id: Text,
  change: Edit<Job>,
) -> Job {
  var tender = access.tender_to_run(db, officer, tx, id)
  tender.edit_job(change.over(tender.job), account.signature(db, tx))
  db.tenders.put(id, tender)
  tender.job
}

export mutation delete(officer: Staff, edit db: State, edit tx: Tx, id: Text, seen: Seen<Job>) {
  tender = access.tender_to_run(db, officer, tx, id)
  if tender.stage is not :draft {
    fail calls.invalid("A published tender stays on the record.")
  }

  seen.check_unchanged(tender.job)
  db.tenders.remove(id)
}
