// How a builder seals, changes and withdraws their own bid.
import calls { Edit, Seen }
import server/backend { Tx, User }
import server/private_rows { Private }
import ../share/job { Job }
import ../share/money { Price }
import ./access
import ./state { Bid, State }
import ./tender { Tender }

pub data Entry { key line_id: Int, price: Price? }

// `sealed_at` is none if the builder has no bid, and their entries are then blank.
pub data OwnBid { entries: List<Entry>, sealed_at: Moment? }

fn OwnBid.new(job: Job, bid: Bid?) -> OwnBid {
  entries = List.filled_by(job.lines.size, at => Entry {
    line_id: job.lines[at].id,
    price: if bid is some(sealed) { sealed.prices[at] } else { none },
  })

  OwnBid { entries, sealed_at: bid?.sealed_at }
}

export query mine(user: User, db: State, id: Text) -> OwnBid {
  OwnBid(access.tender(db, user, id).job, access.own_bid(db, user, id))
}

// `seen` is the job that the builder priced, which an officer may have corrected since.
export mutation seal(
  user: User,
  edit db: State,
  edit tx: Tx,
  id: Text,
  seen: Seen<Job>,
  change: Edit<List<Entry>>,
) -> List<Entry> {
  // What's saved is what the builder is told was sealed, each price against its own line.
  claim if succeeds {
    db.prices_of(id, user.id) == result.map(entry => entry.price)
      and db.tenders.row(id)?.job == seen.value
      and result.map(entry => entry.line_id) == seen.value.lines.map(line => line.id)
  }

  // No copy of a price is left anywhere else.
  claim if succeeds {
    identical(db.names, old db.names)
      and identical(db.approved, old db.approved)
      and db.bids.differs_only_at(old db.bids, (id, user.id))
      and db.tenders.differs_only_at(old db.tenders, id)
      and (old db.tenders).row(id) is some(was)
      and db.tenders.row(id) == Tender { ..was, is_locked: true }
  }

  var tender = access.tender_to_bid_on(db, user, id)
  tender.check_takes_bids(tx.now)
  seen.check_unchanged(
    tender.job,
    message: "The town has just corrected this job. Check it, and seal your bid again.",
  )
  entries = change.over(OwnBid(tender.job, access.own_bid(db, user, id)).entries)

  email = tx.members.get(user.id)?.name else panic("a caller is a member")
  bid = Bid { prices: prices_for(tender.job, entries), email, sealed_at: tx.now }
  db.bids.put((id, user.id), Private(user.id, bid))
  tender.is_locked = true
  db.tenders.put(id, tender)
  entries
}

fn prices_for(job: Job, entries: [Entry]) -> List<Price?> {
  if entries.map(entry => entry.line_id) != job.lines.map(line => line.id) {
    fail calls.invalid("These prices aren't for this job's lines. Reload the page, and try again.")
  }

  if entries.all(entry => entry.price is none) { fail calls.invalid("Enter at least one price.") }
  entries.map(entry => entry.price)
}

export mutation withdraw(user: User, edit db: State, edit tx: Tx, id: Text, seen: Seen<OwnBid>) {
  // The bid is gone, and no trace of it is left anywhere else.
  claim if succeeds {
    db.bids.row((id, user.id)) is none
      and db.bids.differs_only_at(old db.bids, (id, user.id))
      and identical(db.names, old db.names)
      and identical(db.approved, old db.approved)
      and identical(db.tenders, old db.tenders)
  }

  tender = access.tender(db, user, id)
  tender.check_takes_bids(tx.now)
  seen.check_unchanged(OwnBid(tender.job, access.own_bid(db, user, id)))
  db.bids.remove((id, user.id))
}
