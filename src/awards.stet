// What the town last agreed to pay for each line of a job.
import server/backend { Staff, User }
import ../share/job { Line }
import ../share/money { Price }
import ../share/names { as_read }
import ./access
import ./state { State }

// `title` and `awarded_at` are those of the tender that was won at this price.
pub data LastPrice { price: Price, title: Text, awarded_at: Moment }

// Gives a price, or none, for each of the job's lines in order.
export query last_prices(officer: Staff, db: State, id: Text) -> List<LastPrice?> {
  user = User.of_staff(officer)
  access.check_may_compare(db, user, id)
  tender = access.tender(db, user, id)
  deadline = tender.deadline else return tender.job.lines.map(_ => none)
  latest = latest_lines(db, id, deadline)
  tender.job.lines.map(line => price_of(db, user, try latest.get(try match_key(line))))
}

// Two lines match if they have the same one. A lump sum has none.
fn match_key(line: Line) -> (Text, Text)? {
  if line.kind is :lump_sum { none } else { (as_read(line.work), as_read(line.unit)) }
}

// The line at that position on a tender that has been awarded.
data AwardedLine { id: Text, at: Size, title: Text, awarded_at: Moment }

// A newer tender has a larger id.
fn AwardedLine.is_ahead_of(self, other: AwardedLine) -> Bool {
  if @awarded_at != other.awarded_at { return @awarded_at > other.awarded_at }
  if @id != other.id { return @id > other.id }
  @at < other.at
}

// Returns the line to take each key's price from. A tender's own award is left out by its id, since
// a clock that was set back could date it before the deadline.
fn latest_lines(db: State, own_id: Str, deadline: Moment) -> Map<(Text, Text), AwardedLine> {
  var latest = Map<(Text, Text), AwardedLine>()
  for id in db.tenders.keys_in(:all) {
    tender = db.tenders.get(id) else panic("it was just listed")
    awarded_at = tender.awarded_at() else continue
    if id == own_id or awarded_at >= deadline { continue }
    for at, line in tender.job.lines {
      key = match_key(line) else continue
      found = AwardedLine { id, at, title: tender.job.title, awarded_at }
      if latest.get(key) is some(held) and held.is_ahead_of(found) { continue }
      latest[key] = found
    }
  }

  latest
}

// If the user may not know this price, an older one would pass for the last, so they get none.
fn price_of(db: State, user: User, line: AwardedLine) -> LastPrice? {
  bid = try access.winning_bid(db, user, line.id)
  price = bid.prices[line.at] else panic("only a complete bid wins")
  LastPrice { price, title: line.title, awarded_at: line.awarded_at }
}
