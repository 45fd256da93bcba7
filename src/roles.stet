// Each account has one role, which is saved as its rank (`user.role`). An export that takes `Staff`
// in place of `User` refuses anyone whose rank is below an officer's.
import calls

pub type Role = builder | officer | admin

// Accounts are saved with these numbers, so none of them can change.
pub table Role.rank(self) -> Int {
  :builder => 0
  :officer => 1
  :admin   => 5
}

// The code and its claims both go by these ranks. Whoever joins has rank 0, and mustn't be an
// officer.
claim Role.builder.rank() == 0 and 0 < Role.officer.rank() < Role.admin.rank()

pub fn with_rank(rank: Int) -> Role {
  Role.all.filter(role => role.rank() <= rank).max_by(role => role.rank()) else :builder
}

pub fn check_at_least(rank: Int, least: Role) {
  if rank < least.rank() { fail calls.forbidden("You aren't allowed to do that.") }
}
