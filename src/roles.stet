// Each account has one role, which is saved as its rank (`user.role`). An export that takes `Staff`
// in place of `User` refuses learners.

pub type Role = learner | tutor | head

// The gap is for roles that are added later, since a saved rank can't change its meaning.
pub table Role.rank(self) -> Int {
  :learner => 0
  :tutor   => 1
  :head    => 5
}

// Every claim about who may do what goes by these ranks, and a new account's is 0.
claim 0 == Role.learner.rank() < Role.tutor.rank() < Role.head.rank()

pub fn with_rank(rank: Int) -> Role {
  Role.all.filter(role => role.rank() <= rank).max_by(role => role.rank()) else :learner
}
