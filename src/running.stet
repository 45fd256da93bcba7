// How officers run a tender, and how the clock opens it.
import calls { Seen }
import server/backend { Staff, Tx, User }
import ../share/history { Reason }
import ../share/job { Job }
import ./access
import ./account
import ./opening
import ./state { State }

export mutation publish(
  officer: Staff,
  edit db: State,
  edit tx: Tx,
  id: Text,
  seen: Seen<Job>,
  deadline: Moment,
) {
  var tender = access.tender_to_run(db, officer, tx, id)
  seen.check_unchanged(tender.job)
  tender.publish(deadline, account.signature(db, tx))
  db.tenders.put(id, tender)
}

export mutation extend(officer: Staff, edit db: State, edit tx: Tx, id: Text, deadline: Moment) {
  var tender = access.tender_to_run(db, officer, tx, id)
  tender.extend(deadline, account.signature(db, tx))
  db.tenders.put(id, tender)
}

export mutation cancel(officer: Staff, edit db: State, edit tx: Tx, id: Text, reason: Reason) {
  var tender = access.tender_to_run(db, officer, tx, id)
  tender.cancel(reason, account.signature(db, tx))
  db.tenders.put(id, tender)
}

export mutation award(
  officer: Staff,
  edit db: State,
  edit tx: Tx,
  id: Text,
  builder_id: Text,
  reason: Reason?,
) {
  var tender = access.tender_to_run(db, officer, tx, id)
  ranking = opening.ranking_of(db, User.of_staff(officer), id)
  tender.award(ranking, builder_id, reason, account.signature(db, tx))
  db.tenders.put(id, tender)
}

export mutation reject(officer: Staff, edit db: State, edit tx: Tx, id: Text, reason: Reason) {
  var tender = access.tender_to_run(db, officer, tx, id)
  tender.reject(reason, account.signature(db, tx))
  db.tenders.put(id, tender)
}

// The server calls this at each tender's deadline, or as it starts if it was down then.
pub fn open_bids(edit db: State, edit tx: Tx, id: Str) {
  _ = db.tenders.update(id, tender => tender.open(tx.now))
}
