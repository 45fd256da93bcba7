// Proves that the seal holds, and that the ranges stay secret. Each function makes one call twice,
// on two sets of data that differ only in what its caller may not know, and claims that they get
// the same reply. Nothing calls this code.
import calls { Edit, Seen }
import server/backend { Now, Staff, Tx, User }
import ../share/history { Reason }
import ../share/job { Job, Line }
import ../share/money { Money }
import ../share/ranking { Offer, Ranked }
import ./access
import ./awards { LastPrice }
import ./bidding { Entry, OwnBid }
import ./drafting
import ./opening { Standing }
import ./plan { Plan }
import ./roles { Role }
import ./running
import ./state { State }
import ./tenders

// Whether `a` and `b` differ only in what the user may not know. Their tenders have the same locks,
// so it's left to access.tests that a builder can't see a lock.
spec fn look_alike(a: State, b: State, user: User) -> Bool {
  identical(a.names, b.names)
    and a.approved.row(user.id) == b.approved.row(user.id)
    and identical(a.tenders, b.tenders)
    and (every id: Text, builder_id: Text { bids_look_alike(a, b, user, id, builder_id) })
    and (every id: Text {
      if a.is_overseen_by(user, id) { same_count(a, b, id) and same_ranges(a, b, id) }
    })
}

spec fn same_count(a: State, b: State, id: Text) -> Bool {
  a.bids.count_in(:under(id)) == b.bids.count_in(:under(id))
}

spec fn same_ranges(a: State, b: State, id: Text) -> Bool {
  identical(a.ranges.row(id), b.ranges.row(id))
}

// Until the opening, another's bid may have any prices, or not be there at all. After it, a builder
// or a rival learns only that it was made, and its total if it has one.
spec fn bids_look_alike(a: State, b: State, user: User, id: Text, builder_id: Text) -> Bool {
  if builder_id == user.id or (a.is_opened(id) and a.is_overseen_by(user, id)) {
    return identical(a.bids.row((id, builder_id)), b.bids.row((id, builder_id)))
  }

  if a.is_opened(id) {
    (a.bid_of(id, builder_id) is none) == (b.bid_of(id, builder_id) is none)
      and a.total_of(id, builder_id) == b.total_of(id, builder_id)
  }
}

spec fn is_officer(user: User) -> Bool { user.role >= Role.officer.rank() }

// A refusal could give a secret away too, so it's compared like any other reply.
type Outcome<T, E> = replied(T) | refused(E)

fn outcome<T, E>(call: fn() -> T fails E) -> Outcome<T, E> {
  :replied(call() catch failure { return :refused(failure) })
}

fn same_reply<T, E>(a: State, b: State, call: fn(State) -> T fails E) -> ProofOnly<Bool> {
  (first, second) = (outcome(() => call(a)), outcome(() => call(b)))
  proof_only(identical(first, second))
}

// ## Queries

pub fn list_is_blind(a: State, b: State, user: User) -> ProofOnly<Bool> fails nothing {
  proved require look_alike(a, b, user)
  claim result

  same_reply(a, b, db => tenders.list(user, db))
}

pub fn notice_is_blind(a: State, b: State, user: User, id: Text) -> ProofOnly<Bool> fails nothing {
  proved require look_alike(a, b, user)
  claim result

  same_reply(a, b, db => tenders.one(user, db, id))
}

pub fn own_bid_is_blind(a: State, b: State, user: User, id: Text) -> ProofOnly<Bool> fails nothing {
  proved require look_alike(a, b, user)
  claim result

  same_reply(a, b, db => bidding.mine(user, db, id))
}

pub fn standings_are_blind(a: State, b: State, user: User, id: Text) -> ProofOnly<Bool>
    fails nothing {
  proved require look_alike(a, b, user)
  claim result

  first = outcome(() => opening.standings(user, a, id))
  second = outcome(() => opening.standings(user, b, id))
  if (first, second) is (:replied(these), :replied(those)) {
    proof same_standings(a, b, user, id, these, those)
  }

  proof_only(identical(first, second))
}

pub fn unit_prices_are_blind(a: State, b: State, officer: Staff, id: Text) -> ProofOnly<Bool>
    fails nothing {
  proved require look_alike(a, b, User.of_staff(officer)) and is_officer(User.of_staff(officer))
  claim result

  first = outcome(() => opening.unit_prices(officer, a, id))
  second = outcome(() => opening.unit_prices(officer, b, id))
  if (first, second) is (:replied(these), :replied(those)) {
    proof same_offers(a, b, User.of_staff(officer), id, these, those)
  }

  proof_only(identical(first, second))
}

pub fn last_prices_are_blind(a: State, b: State, officer: Staff, id: Text) -> ProofOnly<Bool>
    fails nothing {
  proved require look_alike(a, b, User.of_staff(officer)) and is_officer(User.of_staff(officer))
  claim result

  first = outcome(() => awards.last_prices(officer, a, id))
  second = outcome(() => awards.last_prices(officer, b, id))
  if (first, second) is (:replied(these), :replied(those)) and a.tenders.get(id) is some(saved) {
    prove every at in 0..these.size { identical(these[at], those[at]) } by {
      same_last_price(a, b, User.of_staff(officer), id, saved.job.lines[at], these[at], those[at])
    }
  }

  proof_only(identical(first, second))
}

proof fn same_standings(
  a: State,
  b: State,
  user: User,
  id: Text,
  these: [Standing],
  those: [Standing],
) {
  require look_alike(a, b, user)
  require opening.are_standings(these, a, user, id) and opening.are_standings(those, b, user, id)
  claim identical(these, those)

  if not a.is_opened(id) { return }
  (these_unplaced, those_unplaced) = (these.map(unplaced), those.map(unplaced))
  prove every row in these {
    any other in those { identical(unplaced(row), unplaced(other)) }
  }

  prove every row in those {
    any other in these { identical(unplaced(row), unplaced(other)) }
  }

  same_members_sorted(these_unplaced, those_unplaced, opening.is_ahead)
  prove every total: Money {
    opening.cheaper_than(total, these) == opening.cheaper_than(total, these_unplaced)
  }

  prove every total: Money {
    opening.cheaper_than(total, those) == opening.cheaper_than(total, those_unplaced)
  }

  prove every at in 0..these.size { identical(unplaced(these[at]), unplaced(those[at])) }
  prove every at in 0..these.size { identical(these[at], those[at]) }
}

spec fn unplaced(row: Standing) -> Standing { Standing { ..row, place: none } }

proof fn same_offers(a: State, b: State, user: User, id: Text, these: [Offer], those: [Offer]) {
  require look_alike(a, b, user) and a.is_overseen_by(user, id)
  require opening.are_saved_bids(these, a, id) and opening.are_saved_bids(those, b, id)
  claim identical(these, those)

  same_members_sorted(these, those, (x, y) => x.builder.id < y.builder.id)
}

proof fn same_last_price(
  a: State,
  b: State,
  user: User,
  id: Text,
  line: Line,
  this: LastPrice?,
  that: LastPrice?,
) {
  require look_alike(a, b, user) and is_officer(user)
  require awards.is_last_price(this, a, user, id, line)
    and awards.is_last_price(that, b, user, id, line)
  claim identical(this, that)

  prove every source: Text, at: Size {
    awards.is_match(a, id, line, source, at) == awards.is_match(b, id, line, source, at)
  }

  prove every source: Text, at: Size, other: Text, other_at: Size {
    if awards.is_first_match(a, id, line, source, at)
        and awards.is_first_match(b, id, line, other, other_at) {
      source == other and at == other_at
    }
  }
}

// ## Mutations

// Whether the caller gets the same reply, and still can't tell the two apart afterward.
fn same_write<T, E>(
  edit a: State,
  edit b: State,
  user: User,
  tx: Tx,
  call: fn(edit State, edit Tx) -> T fails E,
) -> ProofOnly<Bool> {
  var tx_a = copy tx, tx_b = copy tx

  // allow(lost-edit): neither change is saved
  first = outcome(() => call(edit a, edit tx_a))

  // allow(lost-edit): neither change is saved
  second = outcome(() => call(edit b, edit tx_b))
  proof_only(identical(first, second) and look_alike(a, b, user))
}

pub fn sealing_is_blind(
  edit a: State,
  edit b: State,
  user: User,
  tx: Tx,
  id: Text,
  seen: Seen<Job>,
  change: Edit<List<Entry>>,
) -> ProofOnly<Bool> fails nothing {
  proved require look_alike(a, b, user)
  claim result

  same_write(
    edit a,
    edit b,
    user,
    tx,
    (edit db, edit it) => bidding.seal(user, edit db, edit it, id, seen, change),
  )
}

pub fn withdrawing_is_blind(
  edit a: State,
  edit b: State,
  user: User,
  tx: Tx,
  id: Text,
  seen: Seen<OwnBid>,
) -> ProofOnly<Bool> fails nothing {
  proved require look_alike(a, b, user)

  // An officer who withdraws no longer has a bid, and is then told as much as any other.
  proved require if is_officer(user) { same_count(a, b, id) and same_ranges(a, b, id) }
  claim result

  same_write(
    edit a,
    edit b,
    user,
    tx,
    (edit db, edit it) => bidding.withdraw(user, edit db, edit it, id, seen),
  )
}

pub fn awarding_is_blind(
  edit a: State,
  edit b: State,
  officer: Staff,
  tx: Tx,
  id: Text,
  builder_id: Text,
  reason: Reason?,
) -> ProofOnly<Bool> fails nothing {
  proved require look_alike(a, b, User.of_staff(officer)) and is_officer(User.of_staff(officer))
  proved require tx.user_id == User.of_staff(officer).id
  claim result

  user = User.of_staff(officer)
  if access.may_run(a, user, id) {
    first = outcome(() => opening.ranking_of(a, user, id))
    second = outcome(() => opening.ranking_of(b, user, id))
    if (first, second) is (:replied(these), :replied(those)) {
      proof same_ranking(a, b, user, id, these, those)
    }

    prove identical(first, second)
  }

  same_tender = same_reply(a, b, db => access.tender(db, user, id))
  same_right = same_reply(a, b, db => access.tender_to_run(db, officer, tx, id))
  prove same_tender and same_right
  same_write(
    edit a,
    edit b,
    user,
    tx,
    (edit db, edit it) => running.award(officer, edit db, edit it, id, builder_id, reason),
  )
}

proof fn same_ranking(a: State, b: State, user: User, id: Text, these: [Ranked], those: [Ranked]) {
  require look_alike(a, b, user) and a.is_overseen_by(user, id)
  require opening.is_saved_ranking(these, a, id) and opening.is_saved_ranking(those, b, id)
  claim identical(these, those)

  same_members_sorted(these, those, (x, y) => x.is_ahead_of(y))
}

// ## The exports that read ranges

pub fn likely_ranges_are_blind(a: State, b: State, user: User, id: Text) -> ProofOnly<Bool>
    fails nothing {
  proved require look_alike(a, b, user)
  claim result

  same_reply(a, b, db => tenders.likely_ranges(user, db, id))
}

pub fn forms_are_blind(a: State, b: State, officer: Staff, now: Now, id: Text) -> ProofOnly<Bool>
    fails nothing {
  proved require look_alike(a, b, User.of_staff(officer))
  claim result

  same_job = same_reply(a, b, db => drafting.job_to_edit(officer, db, now, id))
  same_form = same_reply(a, b, db => drafting.ranges_to_edit(officer, db, now, id))
  proof_only(same_job and same_form)
}

pub fn saving_is_blind(
  edit a: State,
  edit b: State,
  officer: Staff,
  tx: Tx,
  id: Text,
  change: Edit<Plan>,
) -> ProofOnly<Bool> fails nothing {
  proved require look_alike(a, b, User.of_staff(officer))
  proved require tx.user_id == User.of_staff(officer).id
  claim result

  user = User.of_staff(officer)
  same_right = same_reply(a, b, db => access.tender_to_run(db, officer, tx, id))
  same_given = same_reply(a, b, db => access.ranges_of(db, user, id))
  prove same_right and same_given
  same_write(
    edit a,
    edit b,
    user,
    tx,
    (edit db, edit it) => drafting.save(officer, edit db, edit it, id, change),
  )
}

pub fn saving_ranges_is_blind(
  edit a: State,
  edit b: State,
  officer: Staff,
  tx: Tx,
  id: Text,
  change: Edit<Plan>,
) -> ProofOnly<Bool> fails nothing {
  proved require look_alike(a, b, User.of_staff(officer))
  proved require tx.user_id == User.of_staff(officer).id
  claim result

  user = User.of_staff(officer)
  same_right = same_reply(a, b, db => access.tender_to_run(db, officer, tx, id))
  same_given = same_reply(a, b, db => access.ranges_of(db, user, id))
  prove same_right and same_given
  same_write(
    edit a,
    edit b,
    user,
    tx,
    (edit db, edit it) => drafting.save_ranges(officer, edit db, edit it, id, change),
  )
}

pub fn copying_is_blind(
  edit a: State,
  edit b: State,
  officer: Staff,
  tx: Tx,
  id: Text,
) -> ProofOnly<Bool> fails nothing {
  proved require look_alike(a, b, User.of_staff(officer))
  claim result

  same_write(
    edit a,
    edit b,
    User.of_staff(officer),
    tx,
    (edit db, edit it) => drafting.start_from(officer, edit db, edit it, id),
  )
}
