// Each account has one role, which is saved as its rank (`user.role`). An export that takes `Staff`
// in place of `User` refuses anyone but a supervisor.

pub type Role = viewer | engineer | supervisor

// The gap is for roles that are added later, since a saved rank can't change its meaning.
pub table Role.rank(self) -> Int {
  :viewer     => 0
  :engineer   => 1
  :supervisor => 5
}

// The rules and the code both go by rank, so only this would notice if two were swapped or equal.
claim Role.viewer.rank() < Role.engineer.rank() < Role.supervisor.rank()

pub fn with_rank(rank: Int) -> Role {
  Role.all.filter(role => role.rank() <= rank).max_by(role => role.rank()) else :viewer
}
