// A tender as it's saved, and the steps that take it from a draft to its end. Each step refuses in
// words for the officer. Who may take one is decided in access.stet.
import calls
import ../share/history { Award, Event, Happening, Reason }
import ../share/job { Job }
import ../share/ranking { Ranked }
import ../share/stage { Stage }

// A deadline can never be brought forward, so this catches a mistyped year.
const longest_bidding = 366 * 24h

pub data Tender {
  job: Job,
  officer_ids: List<Text>,  // Everyone who has had a hand in it, none of whom may bid.
  stage: Stage = :draft,
  deadline: Moment? = none,
  is_locked: Bool = false,  // The first bid locks the job, even if it's later withdrawn.
  winner_id: Text? = none,
  history: List<Event> = [],
}
  where (stage is :draft) == (deadline is none)
    and not (stage is :draft and is_locked)
    and (stage is :awarded) == (winner_id is not none)

// Who is taking a step, and when.
pub data Signature { id: Text, name: Text, at: Moment }

pub fn Tender.takes_bids(self, now: Moment) -> Bool {
  @stage is :bidding and @deadline is some(deadline) and now < deadline
}

pub fn Tender.check_takes_bids(self, now: Moment) {
  claim succeeds == @takes_bids(now)

  if @takes_bids(now) { return }
  fail calls.forbidden(match @stage {
    :draft => "This tender hasn't been published."
    :canceled => "This tender has been canceled."
    else => "The deadline has passed."
  })
}

// An award is final, so it's the last event.
pub fn Tender.awarded_at(self) -> Moment? {
  last = try @history.last()
  if last.what is :awarded(_) { last.at } else { none }
}

// Ranges are fixed before anyone can see a price to fit them to.
pub fn Tender.check_may_plan(self, now: Moment) {
  if @stage is not :draft { @check_takes_bids(now) }
}

pub fn Tender.check_may_edit(self, now: Moment) {
  @check_may_plan(now)
  if @is_locked {
    fail calls.forbidden("A bid has come in, so the job and its quantities are locked.")
  }
}

// Saving ranges counts as running the tender, and leaves no other trace in it. The lock is only on
// the job that builders priced, so it doesn't stop this.
pub fn Tender.sign_for_ranges(edit self, by: Signature) {
  @check_may_plan(by.at)
  @sign(by)
}

// Once the tender is published, this is a correction.
pub fn Tender.change_job(edit self, job: Job, by: Signature) {
  @check_may_edit(by.at)
  if @stage is not :draft {
    check_has_lines(job)
    @record(:corrected, by)
  }

  @job = job
  @sign(by)
}

pub fn Tender.publish(edit self, deadline: Moment, by: Signature) {
  if @stage is not :draft {
    fail calls.invalid("This tender has already been published.")
  }

  check_has_lines(@job)
  check_deadline(deadline, by.at)
  self = Tender { ..self, stage: :bidding, deadline }
  @record(:published(deadline), by)
}

pub fn Tender.extend(edit self, deadline: Moment, by: Signature) {
  @check_takes_bids(by.at)
  if @deadline is some(current) and deadline <= current {
    fail calls.invalid("A deadline can only be moved later.", field: "deadline")
  }

  check_deadline(deadline, by.at)
  @deadline = deadline
  @record(:extended(deadline), by)
}

pub fn Tender.cancel(edit self, reason: Reason, by: Signature) {
  @check_takes_bids(by.at)
  @stage = :canceled
  @record(:canceled(reason), by)
}

// Opening is a saved step, and not a comparison with the clock in each query. Otherwise a query
// could show prices while a last-second extension was being saved, or before a clock was set back.
pub fn Tender.open(edit self, now: Moment) {
  if @stage is :bidding and not @takes_bids(now) {
    @stage = :opened
    @history.push(Event { at: now, officer: none, what: :opened })
  }
}

pub fn Tender.award(edit self, ranking: [Ranked], builder_id: Str, reason: Reason?, by: Signature) {
  // The winner is a ranked bid, and a cheaper one is never passed over without a reason.
  claim if succeeds {
    @winner_id == builder_id and any winner in ranking {
      winner.builder.id == builder_id
        and @history.last()?.what
          == :awarded(Award { builder: winner.builder.name, total: winner.total, reason })
        and (reason is not none or every other in ranking { winner.total <= other.total })
    }
  }

  @check_undecided()
  winner = ranking.first_where(bid => bid.builder.id == builder_id)
    else fail calls.invalid("Only a complete bid can win.")
  if reason is none and winner.place_in(ranking) > 1 {
    fail calls.invalid("Say why the cheapest bid is being passed over.", field: "reason")
  }

  self = Tender { ..self, stage: :awarded, winner_id: builder_id }
  @record(:awarded(Award { builder: winner.builder.name, total: winner.total, reason }), by)
}

pub fn Tender.reject(edit self, reason: Reason, by: Signature) {
  @check_undecided()
  @stage = :rejected
  @record(:rejected(reason), by)
}

fn Tender.check_undecided(self) {
  if @stage.is_final() { fail calls.invalid("This tender has already been decided.") }
  if @stage is not :opened { fail calls.forbidden("The bids haven't been opened.") }
}

fn Tender.record(edit self, what: Happening, by: Signature) {
  @history.push(Event { at: by.at, officer: by.name, what })
  @sign(by)
}

fn Tender.sign(edit self, by: Signature) {
  if not @officer_ids.has(by.id) { @officer_ids.push(by.id) }
}

fn check_has_lines(job: Job) {
  if job.lines.is_empty() {
    fail calls.invalid("Builders need at least one line to price.")
  }
}

fn check_deadline(deadline: Moment, now: Moment) {
  if deadline <= now {
    fail calls.invalid("That time has already passed.", field: "deadline")
  }

  if deadline - now > longest_bidding {
    fail calls.invalid("Choose a deadline within a year.", field: "deadline")
  }
}
