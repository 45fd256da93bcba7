// What the town last agreed to pay for each line of a job.
import server/backend { Staff, User }
import ../share/job { Line }
import ../share/money { Price }
import ../share/names { as_read }
import ./access
import ./roles { Role }
import ./state { State }

// `title` and `awarded_at` are those of the tender that was won at this price.
pub data LastPrice { price: Price, title: Text, awarded_at: Moment }

// Gives a price, or none, for each of the job's lines in order.
export query last_prices(officer: Staff, db: State, id: Text) -> List<LastPrice?> {
  claim succeeds
    == (db.tenders.row(id) is not none and db.is_overseen_by(User.of_staff(officer), id))
  claim if succeeds { are_last_prices(result, db, User.of_staff(officer), id) }

  user = User.of_staff(officer)
  access.check_may_compare(db, user, id)
  tender = access.tender(db, user, id)
  deadline = tender.deadline else return tender.job.lines.map(_ => none)
  look_up(db, user, id, deadline, tender.job.lines)
}

fn look_up(db: State, user: User, id: Str, deadline: Moment, lines: [Line]) -> List<LastPrice?> {
  proved require user.role >= Role.officer.rank() and db.tenders.row(id)?.deadline == deadline
  claim result.size == lines.size
  claim every at in 0..lines.size { is_last_price(result[at], db, user, id, lines[at]) }

  latest = latest_lines(db, id, deadline)
  var prices = List<LastPrice?>()
  for at, line in lines {
    invariant prices.size == at
    invariant every done in 0..at { is_last_price(prices[done], db, user, id, lines[done]) }

    if match_key(line) is some(key) and latest.get(key) is some(found) {
      prove is_first_match(db, id, line, found.id, found.at)
      prices.push(price_of(db, user, found))
    } else {
      prove every source: Text, other: Size { not is_match(db, id, line, source, other) }
      prices.push(none)
    }
  }

  prices
}

// Two lines match if they have the same one. A lump sum has none.
fn match_key(line: Line) -> (Text, Text)? {
  if line.kind is :lump_sum { none } else { (as_read(line.work), as_read(line.unit)) }
}

// The line at that position on a tender that has been awarded.
data AwardedLine { id: Text, at: Size, title: Text, awarded_at: Moment }

// A newer tender has a larger id.
fn AwardedLine.is_ahead_of(self, other: AwardedLine) -> Bool {
  if @awarded_at != other.awarded_at { return @awarded_at > other.awarded_at }
  if @id != other.id { return @id > other.id }
  @at < other.at
}

// Returns the line to take each key's price from. A tender's own award is left out by its id, since
// a clock that was set back could date it before the deadline.
fn latest_lines(db: State, own_id: Str, deadline: Moment) -> Map<(Text, Text), AwardedLine> {
  claim every key, held in result {
    counted_line(db, own_id, deadline, held.id, held.at) == (key, held)
  }

  claim every id: Text, at: Size {
    is_covered(result, counted_line(db, own_id, deadline, id, at))
  }

  var latest = Map<(Text, Text), AwardedLine>()
  ids = db.tenders.keys_in(:all)
  for done, id in ids {
    invariant every key, held in latest {
      counted_line(db, own_id, deadline, held.id, held.at) == (key, held)
    }

    invariant every earlier in ids[..done], at: Size {
      is_covered(latest, counted_line(db, own_id, deadline, earlier, at))
    }

    tender = db.tenders.get(id) else panic("it was just listed")
    awarded_at = tender.awarded_at() else continue
    if id == own_id or awarded_at >= deadline { continue }
    for at, line in tender.job.lines {
      invariant every key, held in latest {
        counted_line(db, own_id, deadline, held.id, held.at) == (key, held)
      }

      invariant every earlier in ids[..done], other: Size {
        is_covered(latest, counted_line(db, own_id, deadline, earlier, other))
      }

      invariant every other in 0..at {
        is_covered(latest, counted_line(db, own_id, deadline, id, other))
      }

      key = match_key(line) else continue
      found = AwardedLine { id, at, title: tender.job.title, awarded_at }
      if latest.get(key) is some(held) and held.is_ahead_of(found) { continue }
      latest[key] = found
    }
  }

  latest
}

// If the user may not know this price, an older one would pass for the last, so they get none.
fn price_of(db: State, user: User, line: AwardedLine) -> LastPrice? {
  proved require user.role >= Role.officer.rank()
  proved require db.tenders.row(line.id)?.job.title == line.title
    and award_time(db, line.id) == line.awarded_at
  claim is_winning_price(result, db, user, line.id, line.at)

  bid = try access.winning_bid(db, user, line.id)
  price = bid.prices[line.at] else panic("only a complete bid wins")
  LastPrice { price, title: line.title, awarded_at: line.awarded_at }
}

// ## What the claims say

pub spec fn are_last_prices(given: [LastPrice?], db: State, user: User, id: Text) -> Bool {
  db.tenders.row(id) is some(saved)
    and given.size == saved.job.lines.size
    and every at in 0..given.size { is_last_price(given[at], db, user, id, saved.job.lines[at]) }
}

// It's taken from the first of the awarded lines that match, and is none if there aren't any.
pub spec fn is_last_price(given: LastPrice?, db: State, user: User, id: Text, line: Line) -> Bool {
  if every source: Text, at: Size { not is_match(db, id, line, source, at) } {
    return given is none
  }

  any source: Text, at: Size {
    is_first_match(db, id, line, source, at) and is_winning_price(given, db, user, source, at)
  }
}

spec fn award_time(db: State, id: Text) -> Moment? {
  last = try (try db.tenders.row(id)).history.last()
  if last.what is :awarded(_) { last.at } else { none }
}

// Whether `source` was awarded before the deadline of tender `id`, and has a line like this at
// `at`.
pub spec fn is_match(db: State, id: Text, line: Line, source: Text, at: Size) -> Bool {
  source != id
    and award_time(db, source) is some(awarded_at)
    and db.tenders.row(id)?.deadline is some(deadline)
    and awarded_at < deadline
    and db.tenders.row(source)?.job.lines.get(at) is some(other)
    and match_key(line) is some(key)
    and match_key(other) == key
}

// No other match was awarded later, or at that moment on a newer tender, or on an earlier line.
pub spec fn is_first_match(db: State, id: Text, line: Line, source: Text, at: Size) -> Bool {
  is_match(db, id, line, source, at) and every other: Text, other_at: Size {
    if is_match(db, id, line, other, other_at)
        and award_time(db, other) is some(theirs)
        and award_time(db, source) is some(ours) {
      theirs < ours or (theirs == ours and (other < source or (other == source and at <= other_at)))
    }
  }
}

// Whether it's what the winner sealed, with that tender's title and time, or none for their rival.
spec fn is_winning_price(given: LastPrice?, db: State, user: User, source: Text, at: Size) -> Bool {
  won = db.tenders.row(source) else return false
  winner_id = won.winner_id else return given is none
  prices = db.prices_of(source, winner_id) else return given is none
  if winner_id != user.id and db.bids.row((source, user.id)) is not none { return given is none }
  given is some(last)
    and prices.get(at) == some(some(last.price))
    and last.title == won.job.title
    and last.awarded_at == award_time(db, source)
}

// The line at that position with its key, if `latest_lines` should take it into account.
spec fn counted_line(
  db: State,
  own_id: Text,
  deadline: Moment,
  id: Text,
  at: Size,
) -> ((Text, Text), AwardedLine)? {
  (job, awarded_at) = ((try db.tenders.row(id)).job, try award_time(db, id))
  if id == own_id or awarded_at >= deadline { return none }
  (try match_key(try job.lines.get(at)), AwardedLine { id, at, title: job.title, awarded_at })
}

// Whether `latest` has that line, or one that's ahead of it.
spec fn is_covered(
  latest: Map<(Text, Text), AwardedLine>,
  counted: ((Text, Text), AwardedLine)?,
) -> Bool {
  if counted is some((key, line)) { latest.get(key) is some(held) and not line.is_ahead_of(held) }
}
