// These tests break each rule in `State.rules` on purpose. The mutations never do, so nothing else
// would notice if a rule were weakened or removed.

// Olga is an officer, and everyone else is a builder.
fn is_allowed(before: State, user_id: Str, make_edit: fn(edit State)) -> Bool {
  role: Role = if user_id == "olga" { :officer } else { :builder }
  var after = copy before, tx = saved_state.fake_tx(user_id, Moment.epoch(), role.rank())
  make_edit(edit after)
  saved_state.run_rules(before, after, edit tx)
  tx.broken_rule is none
}

test "only an officer can set someone else's name" {
  expect is_allowed(State {}, each("ann", "olga"), db => db.names.put("ann", "Ann"))
  expect not is_allowed(State {}, "bo", db => db.names.put("ann", "Ann"))
}

test "only an officer runs a tender" {
  draft = Tender { job: Job { title: "Road" }, author_id: "olga" }
  expect is_allowed(State {}, "olga", db => db.tenders.put("road", draft))
  expect not is_allowed(State {}, "ann", db => db.tenders.put("road", draft))
}
