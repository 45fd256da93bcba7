// These tests break each rule in `State.rules` on purpose. The mutations never do, so nothing else
// would notice if a rule were weakened or removed.
import ../share/history { Event }
import ../share/stage { Stage }
import ./scenes { mill_road }

const noon = Moment.epoch() + 12h
const morning = noon - 1ms

// Olga's tender, whose deadline is at noon. Omar helped with it, and has since become a builder.
fn road(stage: Stage) -> Tender {
  deadline: Moment? = if stage is :draft { none } else { noon }
  history: List<Event> = [Event { at: Moment.epoch(), officer: "Olga", what: :corrected }]
  Tender { job: mill_road(), officer_ids: ["olga", "omar"], stage, deadline, history }
}

fn town(tender: Tender) -> State {
  var db = State {}
  db.tenders.insert("road", tender)
  db
}

// Olga is an officer, and everyone else is a builder.
fn is_allowed(before: State, user_id: Str, now: Moment, make_edit: fn(edit State)) -> Bool {
  role: Role = if user_id == "olga" { :officer } else { :builder }
  var after = copy before, tx = saved_state.fake_tx(user_id, now, role.rank())
  make_edit(edit after)
  saved_state.run_rules(before, after, edit tx)
  tx.broken_rule is none
}

fn may_change(before: Tender, after: Tender, user_id: Str = "olga", now: Moment = morning) -> Bool {
  is_allowed(town(before), user_id, now, db => db.tenders.put("road", after))
}

test "only an officer can set someone else's name" {
  expect is_allowed(State {}, each("ann", "olga"), noon, db => db.names.put("ann", "Ann"))
  expect not is_allowed(State {}, "bo", noon, db => db.names.put("ann", "Ann"))
}

test "only an officer runs a tender" {
  expect is_allowed(State {}, "olga", noon, db => db.tenders.put("road", road(:draft)))
  expect not is_allowed(State {}, "ann", noon, db => db.tenders.put("road", road(:draft)))
  expect may_change(road(:bidding), road(:canceled))
  expect not may_change(road(:bidding), road(:canceled), user_id: each("ann", ""))
}

test "a tender only moves forward, and its history is never rewritten" {
  expect not may_change(road(each(:opened, :canceled)), road(:bidding))
  expect not may_change(road(:bidding), Tender { ..road(:bidding), history: [] })
  expect not may_change(road(:canceled), Tender { ..road(:canceled), deadline: noon + 1h })
  expect is_allowed(town(road(:draft)), "olga", noon, db => db.tenders.remove("road"))
  expect not is_allowed(town(road(:bidding)), "olga", noon, db => db.tenders.remove("road"))
}

test "a deadline is never brought forward, or moved once it has come" {
  later = Tender { ..road(:bidding), deadline: noon + 1h }
  expect may_change(road(:bidding), later)
  expect not may_change(road(:bidding), later, now: noon)
  expect not may_change(later, road(:bidding))
}

test "bids aren't opened before the deadline" {
  expect may_change(road(:bidding), road(:opened), user_id: "", now: noon)
  expect not may_change(road(:bidding), road(:opened), user_id: each("olga", ""))
}

// ## Bids

fn locked(stage: Stage) -> Tender { Tender { ..road(stage), is_locked: true } }

fn put_bid(edit db: State, builder_id: Str, prices: List<Price?> = [1, 2, 3, 4]) {
  bid = Bid { prices, email: "", sealed_at: morning }
  db.bids.put(("road", builder_id), Private(builder_id, bid))
}

fn town_with_bid(builder_id: Str, stage: Stage = :bidding) -> State {
  var db = town(locked(stage))
  put_bid(edit db, builder_id)
  db
}

test "a bid locks the job, which then never changes" {
  expect not is_allowed(town(road(:bidding)), "ann", morning, db => put_bid(edit db, "ann"))
  expect may_change(road(:bidding), locked(:bidding), user_id: "ann")
  expect not may_change(locked(:bidding), road(:bidding))

  var changed = locked(:bidding)
  changed.job.lines[1].quantity = 81
  expect not may_change(locked(:bidding), changed)
}

test "a bid has an entry for each line of its job, even if some are blank" {
  (db, size) = (town(locked(:bidding)), each(0, 3, 4, 5))
  prices = List.filled_by(size, at => if at == 0 { some(Price(1)) } else { none })
  expect is_allowed(db, "ann", morning, next => put_bid(edit next, "ann", prices: prices))
    == (size == 4)
}

test "only its builder makes, changes or withdraws a bid" {
  expect is_allowed(town_with_bid("ann"), "bo", morning, db => put_bid(edit db, "bo"))
  expect not is_allowed(town_with_bid("ann"), "ann", morning, db => put_bid(edit db, "bo"))
  expect is_allowed(town_with_bid("ann"), "ann", morning, db => db.bids.remove(("road", "ann")))
  expect not is_allowed(
    town_with_bid("ann"),
    each("bo", "olga"),
    morning,
    db => db.bids.remove(("road", "ann")),
  )
}

test "a bid only changes before the deadline, even if the clock is set back" {
  (stage, now): (Stage, Moment) = each((:bidding, noon), (:opened, morning), (:canceled, morning))
  expect not is_allowed(town_with_bid("ann", stage: stage), "bo", now, db => put_bid(edit db, "bo"))
  expect not is_allowed(
    town_with_bid("ann", stage: stage),
    "ann",
    now,
    db => db.bids.remove(("road", "ann")),
  )
}

test "nobody both runs a tender and bids on it" {
  unsigned = Tender { ..road(:draft), officer_ids: [] }
  expect not is_allowed(State {}, "olga", noon, db => db.tenders.put("road", unsigned))
  name = each("olga", "omar")
  expect not is_allowed(town_with_bid("ann"), name, morning, db => put_bid(edit db, name))
  expect is_allowed(
    town_with_bid("ann"),
    "olga",
    morning,
    db => db.tenders.put("road", locked(:canceled)),
  )
  expect not is_allowed(
    town_with_bid("olga"),
    "olga",
    morning,
    db => db.tenders.put("road", locked(:canceled)),
  )
}

test "only a complete bid wins" {
  var db = town_with_bid("ann", stage: :opened)
  db.bids.put(("road", "bo"), Private("bo", Bid {
    prices: [1, none, 3, 4],
    email: "",
    sealed_at: morning,
  }))

  winner = each("ann", "bo", "cy")
  awarded = Tender { ..locked(:opened), stage: :awarded, winner_id: winner }
  expect is_allowed(db, "olga", noon, next => next.tenders.put("road", awarded))
    == (winner == "ann")
}
