// Each account has one role, which is saved as its rank (`user.role`). An export that takes `Staff`
// in place of `User` refuses anyone who is below a lead.
import calls

pub type Role = engineer | lead | admin

// A saved rank can't change its meaning, so the gap leaves room for more roles.
pub table Role.rank(self) -> Int {
  :engineer => 0
  :lead     => 1
  :admin    => 5
}

// The rules about leads compare with a lead's rank, so they'd all hold if it were an engineer's.
// Someone who has been given no role has rank 0.
claim Role.engineer.rank() == 0 and 0 < Role.lead.rank() < Role.admin.rank()

pub fn with_rank(rank: Int) -> Role {
  Role.all.filter(role => role.rank() <= rank).max_by(role => role.rank()) else :engineer
}

pub fn check_at_least(rank: Int, least: Role) {
  if rank < least.rank() { fail calls.forbidden("You aren't allowed to do that.") }
}
