// These tests break each rule in `State.rules` on purpose. The mutations never do, so nothing else
// would notice if a rule were weakened or removed.
import ../share/history { Award, Event, Happening, Reason }
import ../share/job { Job }
import ../share/money { Money }
import ../share/stage { Stage }
import ./sample_jobs { storm_drain, water_main }

const noon = Moment.epoch() + 12h
const morning = noon - 1ms

// Olga's tender, whose deadline is at noon. Omar helped with it, and has since become a builder.
fn road(stage: Stage) -> Tender {
  deadline: Moment? = if stage is :draft { none } else { noon }
  tender = Tender { job: storm_drain(), officer_ids: ["olga", "omar"], stage, deadline }
  if stage is :draft { tender } else { logged(tender, :published(noon), at: Moment.epoch()) }
}

fn logged(tender: Tender, what: Happening, at: Moment = morning, by: Text? = "Olga") -> Tender {
  Tender { ..tender, history: tender.history + [Event { at, officer: by, what }] }
}

// Everyone but Zed has been approved as a firm.
fn town(tender: Tender) -> State {
  var db = State {}
  db.names.insert("olga", "Olga")
  for id in ["ann", "bo", "olga", "omar"] { db.approved.insert(id, ()) }
  db.tenders.insert("road", tender)
  db
}

// Returns the name of the first rule that the edit breaks, so that a later rule can't stand in for
// one that has been weakened. Olga is an officer, and everyone else is a builder.
fn broken_by(before: State, user_id: Str, now: Moment, make_edit: fn(edit State)) -> Text? {
  role: Role = if user_id == "olga" { :officer } else { :builder }
  var after = copy before, tx = saved_state.fake_tx(user_id, now, role.rank())
  make_edit(edit after)
  saved_state.run_rules(before, after, edit tx)
  tx.broken_rule.map(failure => "{failure.text()}")
}

fn change(before: Tender, after: Tender, user_id: Str = "olga", now: Moment = morning) -> Text? {
  broken_by(town(before), user_id, now, db => db.tenders.put("road", after))
}

test "only an officer can set someone else's name" {
  expect broken_by(State {}, each("ann", "olga"), noon, db => db.names.put("ann", "Ann")) is none
  expect broken_by(State {}, "bo", noon, db => db.names.put("ann", "Ann"))
    == "only an officer can set someone else's name"
}

test "only an officer approves a firm" {
  expect broken_by(State {}, "olga", noon, db => db.approved.put("zed", ())) is none
  expect broken_by(
    town(road(:draft)),
    each("zed", "ann", ""),
    noon,
    db => db.approved.put("zed", ()),
  ) == "only an officer approves a firm"
}

test "the earlier builders are only approved once" {
  (rule, done) = ("only an officer approves a firm", State { has_approvals: true })
  before = each(State {}, copy done)
  broken = broken_by(before, "", noon, db => {
    db.approved.put("zed", ())
    db.has_approvals = true
  })

  expect broken == if before.has_approvals { some(rule) } else { none }
  expect broken_by(done, "olga", noon, db => { db.has_approvals = false }) == rule
}

test "an approval lasts as long as its account" {
  var before = town(road(:draft))
  before.names.put("ann", "Ann")
  expect broken_by(before, "olga", noon, db => db.approved.remove("ann"))
    == "an approval is never taken back"
  expect broken_by(before, "olga", noon, db => {
    db.approved.remove("ann")
    db.names.remove("ann")
  }) is none
}

test "only an officer runs a tender" {
  rule = "only an officer runs a tender"
  expect broken_by(State {}, "olga", noon, db => db.tenders.put("road", road(:draft))) is none
  expect broken_by(State {}, "ann", noon, db => db.tenders.put("road", road(:draft))) == rule
  canceled = logged(road(:canceled), :canceled("No grant"))
  expect change(road(:bidding), canceled) is none
  expect change(road(:bidding), canceled, user_id: each("ann", "")) == rule
}

test "a tender only moves forward, and its history is never rewritten" {
  rule = "a tender only moves forward"
  expect change(road(each(:opened, :canceled)), road(:bidding)) == rule
  expect change(road(:bidding), Tender { ..road(:bidding), history: [] }) == rule
  expect change(road(:canceled), Tender { ..road(:canceled), deadline: noon + 1h }) == rule
  expect broken_by(town(road(:draft)), "olga", noon, db => db.tenders.remove("road")) is none
  expect broken_by(town(road(:bidding)), "olga", noon, db => db.tenders.remove("road")) == rule
}

test "a deadline is never brought forward, or moved once it has come" {
  rule = "a deadline only moves later, and only before it comes"
  later = Tender { ..road(:bidding), deadline: noon + 1h }
  expect change(road(:bidding), logged(later, :extended(noon + 1h))) is none
  expect change(road(:bidding), later, now: noon) == rule
  expect change(later, road(:bidding)) == rule
}

test "bids aren't opened before the deadline" {
  opened = logged(road(:opened), :opened, at: noon, by: none)
  expect change(road(:bidding), opened, user_id: "", now: noon) is none
  expect change(road(:bidding), road(:opened), user_id: each("olga", ""))
    == "bids aren't opened early"
}

// ## History

fn retitled(stage: Stage) -> Tender {
  Tender { ..road(stage), job: Job { ..storm_drain(), title: "Quay" } }
}

fn extended() -> Tender { Tender { ..road(:bidding), deadline: noon + 1h } }

test "a correction, a later deadline and each new stage are written in the history" {
  rule = "the history leaves nothing out"
  expect change(road(:draft), retitled(:draft)) is none
  expect change(road(:bidding), logged(retitled(:bidding), :corrected)) is none
  expect change(road(:bidding), retitled(:bidding)) == rule
  expect change(road(:bidding), extended()) == rule
  expect change(road(:bidding), logged(extended(), :extended(noon + 2h))) == rule
  expect change(road(:draft), Tender { ..road(:bidding), history: [] }) == rule
  expect change(road(:bidding), road(:canceled)) == rule
  expect change(road(:bidding), road(:opened), user_id: "", now: noon) == rule
  expect change(road(:opened), logged(road(:rejected), :canceled("No grant"))) == rule
}

test "an earlier correction doesn't account for a new one" {
  expect change(logged(road(:bidding), :corrected), logged(retitled(:bidding), :corrected))
    == "the history leaves nothing out"
}

test "the history has nothing that didn't happen" {
  what: Happening = each(:corrected, :extended(noon), :published(noon), :canceled("No grant"))
  expect change(road(:bidding), logged(road(:bidding), what)) == "the history is true"
  expect broken_by(
    State {},
    "olga",
    morning,
    db => db.tenders.put("road", logged(road(:draft), what)),
  ) == "the history is true"
}

test "a stage's event is only written once, so a false one can't go in beside the true one" {
  twice = logged(logged(road(:canceled), :canceled("No grant")), :canceled("No bids"))
  expect change(road(:bidding), twice) == "the history is true"
}

test "an event has the real time, and the name of the officer who acted" {
  (at, by): (Moment, Text?) = each((morning - 1ms, "Olga"), (morning, "Omar"), (morning, none))
  expect change(road(:bidding), logged(extended(), :extended(noon + 1h), at: at, by: by))
    == "the history is true"
}

// ## Bids

fn locked(stage: Stage) -> Tender { Tender { ..road(stage), is_locked: true } }

fn put_bid(edit db: State, builder_id: Str, prices: List<Price?> = [1, 2, 3, 4]) {
  bid = Bid { prices, email: "", sealed_at: morning }
  db.bids.put(("road", builder_id), Private(builder_id, bid))
}

fn town_with_bid(builder_id: Str, stage: Stage = :bidding) -> State {
  var db = town(locked(stage))
  put_bid(edit db, builder_id)
  db
}

test "a bid locks the job, which then never changes" {
  rule = "a bid locks the job for good"
  expect broken_by(town(road(:bidding)), "ann", morning, db => put_bid(edit db, "ann")) == rule
  expect change(road(:bidding), locked(:bidding), user_id: "ann") is none
  expect change(locked(:bidding), road(:bidding)) == rule

  var changed = locked(:bidding)
  changed.job.lines[1].quantity = 81
  expect change(locked(:bidding), changed) == rule
}

test "a bid has an entry for each line of its job, even if some are blank" {
  (db, size) = (town(locked(:bidding)), each(0, 3, 4, 5))
  prices = List.filled_by(size, at => if at == 0 { some(Price(1)) } else { none })
  expect broken_by(db, "ann", morning, next => put_bid(edit next, "ann", prices: prices))
    == if size == 4 { none } else { some("a bid has an entry for each line") }
}

test "only its builder makes, changes or withdraws a bid" {
  (rule, before) = ("only its builder changes a bid", town_with_bid("ann"))
  expect broken_by(before, "bo", morning, db => put_bid(edit db, "bo")) is none
  expect broken_by(before, "ann", morning, db => put_bid(edit db, "bo")) == rule
  expect broken_by(before, "ann", morning, db => db.bids.remove(("road", "ann"))) is none
  expect broken_by(before, each("bo", "olga"), morning, db => db.bids.remove(("road", "ann")))
    == rule
}

test "only an approved firm seals a bid, though anyone may withdraw their own" {
  before = town_with_bid(each("ann", "zed"))
  expect broken_by(before, "zed", morning, db => put_bid(edit db, "zed", prices: [4, 3, 2, 1]))
    == "only an approved firm seals a bid"
  expect broken_by(before, "zed", morning, db => db.bids.remove(("road", "zed"))) is none
}

test "a bid only changes before the deadline, even if the clock is set back" {
  (stage, now): (Stage, Moment) = each((:bidding, noon), (:opened, morning), (:canceled, morning))
  (rule, before) = ("a bid only changes in time", town_with_bid("ann", stage: stage))
  expect broken_by(before, "bo", now, db => put_bid(edit db, "bo")) == rule
  expect broken_by(before, "ann", now, db => db.bids.remove(("road", "ann"))) == rule
}

test "nobody both runs a tender and bids on it" {
  rule = "nobody both runs a tender and bids on it"
  unsigned = Tender { ..road(:draft), officer_ids: [] }
  expect broken_by(State {}, "olga", noon, db => db.tenders.put("road", unsigned)) == rule
  name = each("olga", "omar")
  expect broken_by(town_with_bid("ann"), name, morning, db => put_bid(edit db, name)) == rule

  canceled = logged(locked(:canceled), :canceled("No grant"))
  expect broken_by(town_with_bid("ann"), "olga", morning, db => db.tenders.put("road", canceled))
    is none
  expect broken_by(town_with_bid("olga"), "olga", morning, db => db.tenders.put("road", canceled))
    == rule
}

// ## Ranges

// The line is counted from 0.
fn put_range(edit db: State, line: Size = 1, range: Range = Range { lowest: 40, highest: 240 }) {
  saved = List.filled_by(4, at => if at == line { some(range) } else { none })
  db.ranges.put("road", Private("road", saved))
}

test "only an officer who is on the tender's list, and has no bid, changes a range" {
  rule = "changing a range is running the tender"
  unsigned = Tender { ..road(:bidding), officer_ids: [] }
  expect broken_by(town_with_bid("ann"), "olga", morning, db => put_range(edit db)) is none
  expect broken_by(town_with_bid("ann"), each("omar", ""), morning, db => put_range(edit db))
    == rule
  expect broken_by(town_with_bid("olga"), "olga", morning, db => put_range(edit db)) == rule
  expect broken_by(town(unsigned), "olga", morning, db => put_range(edit db)) == rule
}

test "ranges are fixed by the deadline or a cancellation, even if the clock is set back" {
  (stage, now): (Stage, Moment) = each((:bidding, noon), (:opened, morning), (:canceled, morning))
  var before = town(road(stage))
  rule = "a range only changes in time"
  expect broken_by(before, "olga", now, db => put_range(edit db)) == rule
  put_range(edit before)
  expect broken_by(before, "olga", now, db => db.ranges.remove("road")) == rule
}

test "a range includes its line's estimate, and keeps to its kind" {
  before = town(Tender { ..road(:draft), job: water_main() })
  tried: [(Size, Range, Bool)] = [
    (0, Range { lowest: 1, highest: 1 }, false),
    (2, Range { lowest: 10, highest: 10 }, true),
    (2, Range { lowest: 10.01, highest: 40 }, false),
    (2, Range { lowest: 5, highest: 9.99 }, false),
    (3, Range { lowest: 4, highest: 6 }, true),
    (3, Range { lowest: 4.5, highest: 6 }, false),
    (3, Range { lowest: 4, highest: 6.5 }, false),
  ]

  for (line, range, fits) in tried {
    expect broken_by(before, "olga", noon, db => put_range(edit db, line, range))
      == if fits { none } else { some("every range fits its line") }
  }
}

test "a job can't be changed or deleted from under its ranges" {
  var before = town(road(:draft)), changed = road(:draft)
  put_range(edit before)
  if each(true, false) { changed.job.lines[1].quantity = 241 } else { changed.job.lines = [] }
  rule = "every range fits its line"
  expect broken_by(before, "olga", noon, db => db.tenders.put("road", changed)) == rule
  expect broken_by(before, "olga", noon, db => db.tenders.remove("road")) == rule
}

// ## Awards

// Ann and Dee are tied for cheapest, at $2,405.50. Bo's bid is incomplete, and Cy's is 6 cents
// more.
fn award(winner_id: Str, name: Str, total: Money, reason: Reason? = none) -> Text? {
  var db = town(locked(:opened))
  put_bid(edit db, "ann")
  put_bid(edit db, "bo", prices: [1, none, 3, 4])
  put_bid(edit db, "cy", prices: [1, 2, 3, 4.01])
  put_bid(edit db, "dee")
  for id in ["ann", "bo", "cy", "dee", "eve"] { db.names.put(id, UserName("{id} & sons")) }

  won = Tender { ..locked(:opened), stage: :awarded, winner_id }
  awarded = logged(won, :awarded(Award { builder: name, total, reason }), at: noon)
  broken_by(db, "olga", noon, next => next.tenders.put("road", awarded))
}

test "only a complete bid wins" {
  expect award("ann", "ann & sons", 2405.50) is none
  expect award("bo", "bo & sons", 2245.50) == "only a complete bid wins"
  expect award("eve", "eve & sons", 0) == "only a complete bid wins"
}

test "an award gives the name of the winner that's saved, and the total of their saved prices" {
  rule = "an award gives its winner's name and total"
  expect award("ann", "dee & sons", 2405.50) == rule
  expect award("ann", "ann & sons", each(2405.49, 2405.51)) == rule
  expect award("cy", "cy & sons", 2405.50) == rule
}

test "passing over a cheaper bid takes a reason, but a tie or an incomplete bid doesn't count" {
  expect award("cy", "cy & sons", 2405.56) == "a cheaper bid is only passed over with a reason"
  expect award("cy", "cy & sons", 2405.56, reason: "They can start sooner.") is none
  expect award("dee", "dee & sons", 2405.50) is none
}
