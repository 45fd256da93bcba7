// Who may see and do what. Queries and mutations get their rows from these functions, and don't
// test the user themselves.
import calls
import server/backend { Staff, User }
import ./roles { Role }
import ./state { State }
import ./tender { Tender }

pub fn is_officer(user: User) -> Bool { user.role >= Role.officer.rank() }

fn may_see(user: User, saved: Tender) -> Bool { saved.stage is not :draft or is_officer(user) }

// Returns the tenders that the user may see, newest first, with their ids.
pub fn tenders(db: State, user: User) -> List<(Text, Tender)> {
  db.tenders.all().reversed().to_list().filter(((_, saved)) => may_see(user, saved))
}

const no_such_tender = "There's no such tender."

pub fn tender(db: State, user: User, id: Str) -> Tender {
  if db.tenders.get(id) is some(saved) and may_see(user, saved) { return saved }
  fail calls.not_found(no_such_tender)
}

// Returns a tender for an officer to change.
pub fn tender_to_run(db: State, _officer: Staff, id: Str) -> Tender {
  db.tenders.get(id) else fail calls.not_found(no_such_tender)
}
