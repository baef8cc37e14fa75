// Each account has one role, which is saved as its rank (`user.role`). Everyone who joins by
// themselves starts at rank 0, and waits there until a lead lets them in.

pub type Role = waiting | viewer | carpenter | lead

// The gap is for roles that are added later, since a saved rank can't change its meaning.
pub table Role.rank(self) -> Int {
  :waiting   => 0
  :viewer    => 1
  :carpenter => 2
  :lead      => 5
}

// Every claim about who may do what goes by these ranks, and whoever joins is given 0.
claim 0 == Role.waiting.rank()
claim 0 < Role.viewer.rank() < Role.carpenter.rank() < Role.lead.rank()

pub fn with_rank(rank: Int) -> Role {
  Role.all.filter(role => role.rank() <= rank).max_by(role => role.rank()) else :waiting
}
