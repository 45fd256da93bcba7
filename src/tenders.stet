// Reading the town's tenders.
import fields
import server/backend { User }
import ../share/history { Event }
import ../share/job { Job }
import ../share/ranges { Likely }
import ../share/stage { Stage }
import ./access
import ./roles { Role }
import ./state { Bid, State }

pub type BidStatus = not_made | incomplete | complete

// `bid_count` is only for those who may run the tender.
pub data Listed {
  key id: Text,
  title: Text,
  stage: Stage,
  deadline: Moment?,
  line_count: Int,
  bid_count: Int?,
  own_bid: BidStatus,
}

pub Listed is fields.Fields

export query list(user: User, db: State) -> List<Listed> {
  claim if succeeds and user.role < Role.officer.rank() {
    every listed in result { listed.stage is not :draft }
  }

  access.tenders(db, user).map(((id, tender)) => Listed {
    id,
    title: tender.job.title,
    stage: tender.stage,
    deadline: tender.deadline,
    line_count: tender.job.lines.size,
    bid_count: access.bid_count(db, user, id),
    own_bid: status_of(access.own_bid(db, user, id)),
  })
}

fn status_of(bid: Bid?) -> BidStatus {
  sealed = bid else return :not_made
  if sealed.prices.has(none) { :incomplete } else { :complete }
}

// A tender, as everyone who may see it does.
pub data Notice {
  id: Text,
  job: Job,
  stage: Stage,
  deadline: Moment?,
  history: List<Event>,
  bid_count: Int?,  // This is only for those who may run it.
  may_run: Bool,
  may_edit: Bool,
  may_bid: Bool,
  needs_approval: Bool,  // A firm that may bid can type its prices meanwhile, but not seal them.
}

export query one(user: User, db: State, id: Text) -> Notice {
  // A builder can read every published tender, and no draft.
  claim succeeds
    == (db.tenders.row(id) is some(saved)
      and (saved.stage is not :draft or user.role >= Role.officer.rank()))

  tender = access.tender(db, user, id)
  may_run = access.may_run(db, user, id)
  Notice {
    id,
    job: tender.job,
    stage: tender.stage,
    deadline: tender.deadline,
    history: tender.history,
    bid_count: access.bid_count(db, user, id),
    may_run,
    may_edit: may_run and tender.stage is :draft | :bidding and not tender.is_locked,
    may_bid: tender.stage is :bidding and access.may_bid(user, tender),
    needs_approval: access.needs_approval(db, user),
  }
}

// Gives each line's range, or none to anyone who may not run the tender.
export query likely_ranges(user: User, db: State, id: Text) -> List<Likely>? {
  claim if succeeds { (result is not none) == db.is_overseen_by(user, id) }
  claim if succeeds and result is some(found) {
    db.tenders.row(id) is some(saved)
      and found.size == saved.job.lines.size
      and every at in 0..found.size {
        found[at].stands_for(saved.job.lines[at], db.range_of(id, at))
      }
  }

  lines = access.tender(db, user, id).job.lines
  if not access.may_run(db, user, id) { return none }
  given = access.ranges_of(db, user, id)
  List.filled_by(lines.size, at => ranges.likely(lines[at], given[at]))
}
