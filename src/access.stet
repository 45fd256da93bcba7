// Who may see and do what. Queries and mutations get their rows from these functions, and don't
// test the user themselves.
import calls
import server/backend { Staff, Tx, User }
import server/members { Member }
import server/private_rows
import ../share/ranges { Range }
import ./roles { Role }
import ./state { Bid, State }
import ./tender { Tender }

pub fn is_officer(user: User) -> Bool { user.role >= Role.officer.rank() }

pub fn needs_approval(db: State, user: User) -> Bool {
  not is_officer(user) and not db.approved.has(user.id)
}

pub fn is_builder(member: Member) -> Bool { member.role < Role.officer.rank() }

pub fn is_waiting(db: State, member: Member) -> Bool {
  is_builder(member) and not member.disabled and not db.approved.has(member.id)
}

// Call this before disabling an account or giving it another role. It doesn't look at the bids, so
// its answer can't tell an officer whose are in.
pub fn check_may_shut_out(db: State, tx: Tx, user_id: Str) {
  claim fails == db.is_protected(tx, user_id)

  member = tx.members.get(user_id) else return
  if is_builder(member) and db.approved.has(user_id) and any_takes_bids(db, tx.now) {
    fail calls.forbidden(
      "A tender is taking bids, so an approved builder can't be disabled or given another role. Try again once every tender has reached its deadline or been canceled."
    )
  }
}

fn any_takes_bids(db: State, now: Moment) -> Bool {
  db.tenders.keys_in(:all).any(id => db.tenders.read(id, saved => saved.takes_bids(now)) == true)
}

fn may_see(user: User, saved: Tender) -> Bool { saved.stage is not :draft or is_officer(user) }

// Returns the tenders that the user may see, newest first, with their ids.
pub fn tenders(db: State, user: User) -> List<(Text, Tender)> {
  db.tenders.all().reversed().to_list().filter(((_, saved)) => may_see(user, saved))
}

const no_such_tender = "There's no such tender."

pub fn tender(db: State, user: User, id: Str) -> Tender {
  if db.tenders.get(id) is some(saved) and may_see(user, saved) { return saved }
  fail calls.not_found(no_such_tender)
}

// An officer may have bid before they were given the role.
fn has_stake(db: State, user_id: Str, id: Str) -> Bool { db.bids.has((id, user_id)) }

// Anyone else sees the tender as a builder does, whatever their role.
pub fn may_run(db: State, user: User, id: Str) -> Bool {
  is_officer(user) and not has_stake(db, user.id, id)
}

fn tender_for_officer(db: State, _officer: Staff, id: Str) -> Tender {
  db.tenders.get(id) else fail calls.not_found(no_such_tender)
}

// Returns a tender for an officer to change.
pub fn tender_to_run(db: State, officer: Staff, tx: Tx, id: Str) -> Tender {
  saved = tender_for_officer(db, officer, id)
  if has_stake(db, tx.user_id, id) {
    fail calls.forbidden("You have a bid on this tender, so another officer has to run it.")
  }

  saved
}

// An officer may have lost the role since they ran a tender.
pub fn may_bid(user: User, saved: Tender) -> Bool {
  not is_officer(user) and not saved.officer_ids.has(user.id)
}

pub fn tender_to_bid_on(db: State, user: User, id: Str) -> Tender {
  saved = tender(db, user, id)
  if not may_bid(user, saved) {
    fail calls.forbidden("Officers can't bid, and nor can anyone who has run this tender.")
  }

  if needs_approval(db, user) {
    fail calls.forbidden("Your firm is waiting for approval, so it can't seal a bid yet.")
  }

  saved
}

// Only those who run a tender are told how many bids are in. A builder who knew would price by it.
pub fn bid_count(db: State, user: User, id: Str) -> Int? {
  if may_run(db, user, id) { db.bids.count_under(id) } else { none }
}

// This is a query's only way to a bid's prices, as the claim in main.stet says.
pub fn unseal(db: State, user: User, id: Str, builder_id: Str) -> Bid? {
  // Until a tender has been opened, a bid is only given to its own builder.
  claim if result is not none and builder_id != user.id { db.is_opened(id) }

  // A builder always gets their own bid, and an opening keeps none back.
  claim if builder_id == user.id or db.is_opened(id) { result == db.bid_of(id, builder_id) }

  if builder_id != user.id and not (try db.tenders.get(id)).stage.is_opened() { return none }
  stored = try db.bids.get((id, builder_id))
  stored.read(private_rows.read_as(builder_id))
}

pub fn own_bid(db: State, user: User, id: Str) -> Bid? { unseal(db, user, id, user.id) }

// Returns every bid on a tender with its builder's id, or nothing until they've been opened. Call
// `check_may_compare` before you send the prices.
pub fn opened_bids(db: State, user: User, id: Str) -> List<(Text, Bid)> {
  claim if succeeds {
    every i in 0..result.size, j in i + 1..result.size { result[i].0 < result[j].0 }
  }

  claim if succeeds and not db.is_opened(id) { result.is_empty() }
  claim if succeeds {
    every (builder_id, bid) in result { db.prices_of(id, builder_id) == bid.prices }
  }

  claim if succeeds and db.is_opened(id) {
    every builder_id: Text {
      if db.prices_of(id, builder_id) is not none {
        any (listed_id, _) in result { listed_id == builder_id }
      }
    }
  }

  if not tender(db, user, id).stage.is_opened() { return [] }
  keys = db.bids.keys_in(:under(id))
  keys.map(((_, builder_id)) => {
    (copy builder_id, unseal(db, user, id, builder_id) else panic("a saved bid is its builder's"))
  })
}

pub fn check_may_compare(db: State, user: User, id: Str) {
  if not may_run(db, user, id) {
    fail calls.forbidden("Only an officer with no bid on this tender can see its unit prices.")
  }
}

pub fn bidder_email(db: State, user: User, id: Str, builder_id: Str) -> Text? {
  if may_run(db, user, id) { unseal(db, user, id, builder_id)?.email } else { none }
}

// Returns none if nobody has won, or to anyone who bid against the winner, even as an officer.
pub fn winning_bid(db: State, user: User, id: Str) -> Bid? {
  winner_id = try db.tenders.get(id)?.winner_id
  if winner_id == user.id or may_run(db, user, id) { unseal(db, user, id, winner_id) } else { none }
}

// Returns a tender to someone who may know its ranges.
pub fn tender_to_plan(db: State, user: User, id: Str) -> Tender {
  saved = tender(db, user, id)
  if not may_run(db, user, id) {
    fail calls.forbidden("Only an officer with no bid on this tender can see its ranges.")
  }

  saved
}

// Returns a range or none for each line, and only nones to anyone who may not run the tender. This
// is a query's only way to them, as the claim in main.stet says.
pub fn ranges_of(db: State, user: User, id: Str) -> List<Range?> {
  lines = tender(db, user, id).job.lines
  if may_run(db, user, id) and db.ranges.get(id) is some(stored) {
    return stored.read(private_rows.read_as(id)) else panic("saved ranges are their tender's")
  }

  lines.map(_ => none)
}
