// How officers write a tender.
import calls { Edit, Seen }
import server/backend { Staff, Tx }
import ../share/job { Job }
import ./access
import ./state { State, Tender }

// Returns the new draft's id.
export mutation start(officer: Staff, edit db: State, edit tx: Tx, job: Job) -> Text {
  id = tx.new_id()
  db.tenders.insert(id, Tender { job, author_id: officer.id })
  id
}

export query job_to_edit(officer: Staff, db: State, id: Text) -> Job {
  access.tender_to_run(db, officer, id).job
}

export mutation save(officer: Staff, edit db: State, id: Text, change: Edit<Job>) -> Job {
  var tender = access.tender_to_run(db, officer, id)
  tender.job = change.over(tender.job)
  db.tenders.put(id, tender)
  tender.job
}

export mutation delete(officer: Staff, edit db: State, id: Text, seen: Seen<Job>) {
  tender = access.tender_to_run(db, officer, id)
  seen.check_unchanged(tender.job)
  db.tenders.remove(id)
}
