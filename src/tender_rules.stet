// How a saved tender may change, for `State.rules`. `was` is none for one that's being added, and
// `next` for one that's being removed. The steps in tender.stet don't call these, so a slip there
// is caught here.
import ./tender { Tender }

// The clock opens a tender, and a builder's bid locks it.
pub fn needs_no_officer(was: Tender?, next: Tender?) -> Bool {
  (some(before), some(after)) = (was, next) else return false
  if before.stage is not :bidding { return false }
  is_opening = after == Tender { ..before, stage: :opened, history: after.history }
  is_locking = after == Tender { ..before, is_locked: true }
  is_opening or is_locking
}

pub fn keeps_order(was: Tender?, next: Tender?) -> Bool {
  before = was else return next?.stage == :draft
  after = next else return before.stage is :draft
  if before.stage.is_final() { return after == before }

  (after.stage == before.stage or before.stage.may_become(after.stage))
    and before.officer_ids.all(id => after.officer_ids.has(id))
    and after.history.size >= before.history.size
    and after.history[..before.history.size] == before.history
}

pub fn keeps_lock(was: Tender?, next: Tender?) -> Bool {
  before = was else return true
  not before.is_locked or (next is some(after) and after.is_locked and after.job == before.job)
}

pub fn keeps_deadline(was: Tender?, next: Tender?, now: Moment) -> Bool {
  promised = was?.deadline else return true
  deadline = next?.deadline else return false
  deadline == promised or (deadline > promised and now < promised)
}

pub fn stays_sealed(was: Tender?, next: Tender?, now: Moment) -> Bool {
  if is_opened(was) or not is_opened(next) { return true }
  was?.deadline is some(deadline) and deadline <= now
}

fn is_opened(tender: Tender?) -> Bool { tender is some(saved) and saved.stage.is_opened() }
