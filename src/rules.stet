// The tests behind `State.rules`. Each compares the data before and after one change, where `was`
// is none for a row that's being added, and `next` for one that's being removed. The mutations
// don't call these, so a slip in one of them is caught here.
import server/private_rows
import server/saved_state { Tx }
import ../share/history { Award, Event, Happening }
import ../share/money { Money }
import ../share/stage { Stage }
import ./roles { Role }
import ./state { State }
import ./tender { Tender }

pub fn is_officer(tx: Tx) -> Bool { tx.role >= Role.officer.rank() }

// ## Approval

// The exception is the one change that approves the earlier builders, which can't be made again.
pub fn approved_by_officer(before: State, after: State, tx: Tx) -> Bool {
  if after.has_approvals != before.has_approvals { return after.has_approvals }
  is_officer(tx) or after.approved.all_changes(before.approved, (_, _, _) => false)
}

// It only goes with its account, when an unused invitation is deleted.
pub fn stays_approved(before: State, after: State) -> Bool {
  after.approved.all_changes(before.approved, (id, _, next) => {
    next is not none or not after.names.has(id)
  })
}

// ## Tenders

pub fn run_by_officer(before: State, after: State, tx: Tx) -> Bool {
  is_officer(tx)
    or after.tenders.all_changes(before.tenders, (_, was, next) => needs_no_officer(was, next))
}

// The clock opens a tender, and a builder's bid locks it.
fn needs_no_officer(was: Tender?, next: Tender?) -> Bool {
  (some(before), some(after)) = (was, next) else return false
  if before.stage is not :bidding { return false }
  is_opening = after == Tender { ..before, stage: :opened, history: after.history }
  is_locking = after == Tender { ..before, is_locked: true }
  is_opening or is_locking
}

// A tender starts as a draft, and only a draft is deleted. Its history only grows.
pub fn in_order(before: State, after: State) -> Bool {
  after.tenders.all_changes(before.tenders, (_, was, next) => {
    earlier = was else return next?.stage == :draft
    later = next else return earlier.stage is :draft
    if earlier.stage.is_final() { return later == earlier }

    (later.stage == earlier.stage or earlier.stage.may_become(later.stage))
      and earlier.officer_ids.all(id => later.officer_ids.has(id))
      and later.history.size >= earlier.history.size
      and later.history[..earlier.history.size] == earlier.history
  })
}

pub fn deadline_holds(before: State, after: State, tx: Tx) -> Bool {
  after.tenders.all_changes(before.tenders, (_, was, next) => {
    promised = was?.deadline else return true
    deadline = next?.deadline else return false
    deadline == promised or (deadline > promised and tx.now < promised)
  })
}

pub fn stays_sealed(before: State, after: State, tx: Tx) -> Bool {
  after.tenders.all_changes(before.tenders, (_, was, next) => {
    is_opening = is_opened(next) and not is_opened(was)
    not is_opening or (was?.deadline is some(deadline) and deadline <= tx.now)
  })
}

fn is_opened(tender: Tender?) -> Bool { tender is some(saved) and saved.stage.is_opened() }

// ## History

// A published tender's job, deadline and stage only change with an event that says so.
pub fn is_recorded(before: State, after: State) -> Bool {
  after.tenders.all_changes(before.tenders, (_, was, next) => {
    (some(earlier), some(later)) = (was, next) else return true
    added = new_events(earlier, later)
    is_corrected = earlier.stage is not :draft and later.job != earlier.job
    (not is_corrected or added.any(event => event.what is :corrected))
      and (later.deadline == earlier.deadline
        or added.any(event => deadline_in(event.what) == later.deadline))
      and (later.stage == earlier.stage or added.any(event => stage_in(event.what) == later.stage))
  })
}

// Each new event says what this change did, when, and which officer did it. A stage begins once.
pub fn is_truthful(before: State, after: State, tx: Tx) -> Bool {
  after.tenders.all_changes(before.tenders, (_, was, next) => {
    later = next else return true
    earlier = was else return later.history.is_empty()
    name = before.names.get(tx.user_id) else ""
    added = new_events(earlier, later)
    if added.count(event => stage_in(event.what) is not none) > 1 { return false }
    added.all(event => {
      is_signed = if event.what is :opened { event.officer is none } else { event.officer == name }
      is_signed and event.at == tx.now and has_happened(event.what, earlier, later)
    })
  })
}

fn new_events(earlier: Tender, later: Tender) -> [Event] {
  from later

  later.history[min(earlier.history.size, later.history.size)..]
}

fn has_happened(what: Happening, earlier: Tender, later: Tender) -> Bool {
  if deadline_in(what) is some(deadline) {
    if later.deadline != deadline or earlier.deadline == deadline { return false }
  }

  if stage_in(what) is some(stage) { return later.stage == stage and earlier.stage != stage }
  earlier.stage is :bidding and (what is not :corrected or later.job != earlier.job)
}

fn deadline_in(what: Happening) -> Moment? {
  match what {
    :published(deadline) | :extended(deadline) => deadline
    else => none
  }
}

// The stage that an event begins, if it begins one.
fn stage_in(what: Happening) -> Stage? {
  match what {
    :published(_) => :bidding
    :canceled(_) => :canceled
    :opened => :opened
    :awarded(_) => :awarded
    :rejected(_) => :rejected
    :corrected | :extended(_) => none
  }
}

// ## Bids

// Saving a bid locks its job just as it was, and a job that's locked never changes.
pub fn stays_locked(before: State, after: State) -> Bool {
  bids_lock = after.bids.all_changes(before.bids, ((id, _), _, next) => {
    next is none or is_locked_as_it_was(before.tenders.get(id), after.tenders.get(id))
  })

  bids_lock and locks_hold(before, after)
}

fn locks_hold(before: State, after: State) -> Bool {
  after.tenders.all_changes(before.tenders, (_, was, next) => {
    was?.is_locked != true or is_locked_as_it_was(was, next)
  })
}

fn is_locked_as_it_was(was: Tender?, next: Tender?) -> Bool {
  (some(before), some(after)) = (was, next) else return false
  after.is_locked and after.job == before.job
}

// Ranking takes this for granted. It could be broken by saving a bid, or by changing its job.
pub fn bids_fit(before: State, after: State) -> Bool {
  locks_hold(before, after)
    and after.bids.all_changes(before.bids, (key, _, next) => next is none or fits(after, key))
}

fn fits(db: State, key: (Text, Text)) -> Bool {
  tender = db.tenders.get(key.0) else return false
  bid = db.bids.get(key)?.read(private_rows.read_as(key.1)) else return false
  tender.is_locked and bid.prices.size == tender.job.lines.size
}

pub fn bid_by_builder(before: State, after: State, tx: Tx) -> Bool {
  after.bids.all_changes(before.bids, ((_, builder_id), _, next) => {
    builder_id == tx.user_id and (next is none or next?.owner == builder_id)
  })
}

// An officer may have been approved as a firm, and it's `is_neutral` that keeps them from bidding.
pub fn bid_by_approved(before: State, after: State) -> Bool {
  after.bids.all_changes(before.bids, ((_, builder_id), _, next) => {
    next is none or before.approved.has(builder_id)
  })
}

pub fn bid_in_time(before: State, after: State, tx: Tx) -> Bool {
  after.bids.all_changes(before.bids, ((id, _), _, _) => {
    tender = before.tenders.get(id) else return false
    tender.stage is :bidding and tender.deadline is some(deadline) and tx.now < deadline
  })
}

// Someone's role can change while a tender is under way, so this goes by what they've done.
pub fn is_neutral(before: State, after: State, tx: Tx) -> Bool {
  bidders_ran_nothing = after.bids.all_changes(before.bids, ((id, builder_id), _, next) => {
    tender = after.tenders.get(id) else return false
    next is none or not (is_officer(tx) or tender.officer_ids.has(builder_id))
  })

  officers_bid_nothing = after.tenders.all_changes(before.tenders, (id, was, next) => {
    is_signed = next is none or next?.officer_ids.has(tx.user_id) == true
    has_bid = was is not none and after.bids.has((id, tx.user_id))
    needs_no_officer(was, next) or (is_signed and not has_bid)
  })

  bidders_ran_nothing and officers_bid_nothing
}

// ## Ranges

// The officer is then on the tender's list, so `is_neutral` keeps them from bidding on it.
pub fn ranges_by_officer(before: State, after: State, tx: Tx) -> Bool {
  after.ranges.all_changes(before.ranges, (id, _, _) => {
    is_signed = after.tenders.get(id)?.officer_ids.has(tx.user_id) != false
    has_bid = before.tenders.has(id) and before.bids.has((id, tx.user_id))
    is_officer(tx) and is_signed and not has_bid
  })
}

pub fn ranges_in_time(before: State, after: State, tx: Tx) -> Bool {
  after.ranges.all_changes(before.ranges, (id, _, _) => {
    tender = before.tenders.get(id) else return true
    deadline = tender.deadline else return true
    tender.stage is :bidding and tx.now < deadline
  })
}

// This could be broken by saving a range, or by changing its job.
pub fn ranges_fit(before: State, after: State) -> Bool {
  after.ranges.all_changes(before.ranges, (id, _, _) => has_fit_ranges(after, id))
    and after.tenders.all_changes(before.tenders, (id, was, next) => {
      was?.job == next?.job or has_fit_ranges(after, id)
    })
}

fn has_fit_ranges(db: State, id: Str) -> Bool {
  stored = db.ranges.get(id) else return true
  saved = stored.read(private_rows.read_as(id)) else return false
  lines = db.tenders.get(id)?.job.lines else return false
  if saved.size != lines.size { return false }
  for at, range in saved {
    if range is some(given) and not given.fits(lines[at]) { return false }
  }

  true
}

// ## Awards

// Tests the award of each tender that this change has given a winner, with that winner's id.
fn all_awards(before: State, after: State, rule: fn(Text, Text, Award) -> Bool) -> Bool {
  after.tenders.all_changes(before.tenders, (id, _, next) => {
    tender = next else return true
    winner_id = tender.winner_id else return true
    tender.history.last()?.what is some(:awarded(award)) and rule(id, winner_id, award)
  })
}

pub fn complete_bid_wins(before: State, after: State) -> Bool {
  all_awards(before, after, (id, winner_id, _) => saved_total(after, id, winner_id) is not none)
}

pub fn award_is_announced(before: State, after: State) -> Bool {
  all_awards(before, after, (id, winner_id, award) => {
    award.builder == (after.names.get(winner_id) else "")
      and saved_total(after, id, winner_id) == award.total
  })
}

pub fn award_is_explained(before: State, after: State) -> Bool {
  all_awards(before, after, (id, _, award) => {
    award.reason is not none or after.bids.keys_in(:under(id)).all(((_, builder_id)) => {
      total = saved_total(after, id, builder_id) else return true
      award.total <= total
    })
  })
}

// What a saved bid comes to, or none if it's incomplete. This doesn't go through the ranking.
fn saved_total(db: State, id: Str, builder_id: Str) -> Money? {
  claim result?.units == db.total_of(id, builder_id)

  quantities = (try db.tenders.get(id)).job.quantities()
  sealed = try db.bids.get((id, builder_id))
  prices = try money.all_priced((try sealed.read(private_rows.read_as(builder_id))).prices)
  if prices.size == quantities.size { money.total(quantities, prices) } else { none }
}
