// Who may see and do what. Queries and mutations get their rows from these functions, and don't
// test the user themselves.
import server/backend { User }
import ./roles { Role }
import ./state { State, Tender }

pub fn is_officer(user: User) -> Bool { user.role >= Role.officer.rank() }

fn may_see(user: User, saved: Tender) -> Bool { saved.stage is not :draft or is_officer(user) }

// Returns the tenders that the user may see, newest first, with their ids.
pub fn tenders(db: State, user: User) -> List<(Text, Tender)> {
  db.tenders.all().reversed().to_list().filter(((_, saved)) => may_see(user, saved))
}
