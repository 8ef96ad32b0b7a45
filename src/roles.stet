// Each account has one role, which is saved as its rank (`user.role`). An export that takes `Staff`
// in place of `User` refuses anyone who is below a host.
import calls

// Someone who joins by themselves is a newcomer until a host lets them in.
pub type Role = newcomer | player | host | admin

// A saved rank can't change its meaning, so there's a gap for later roles.
pub table Role.rank(self) -> Int {
  :newcomer => 0
  :player   => 1
  :host     => 2
  :admin    => 5
}

pub fn with_rank(rank: Int) -> Role {
  Role.all.filter(role => role.rank() <= rank).max_by(role => role.rank()) else :newcomer
}

pub fn check_at_least(rank: Int, least: Role) {
  if rank < least.rank() { fail calls.forbidden("You aren't allowed to do that.") }
}
