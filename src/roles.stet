// Each account has one role, which is saved as its rank (`user.role`). An export that takes `Staff`
// in place of `User` is only for hydrologists.

pub type Role = technician | hydrologist

// The gap is for roles that are added later, since a saved rank can't change its meaning.
pub table Role.rank(self) -> Int {
  :technician  => 0
  :hydrologist => 5
}

pub fn is_hydrologist(rank: Int) -> Bool { rank >= Role.hydrologist.rank() }

// The rules and the mutations both ask that, so only this would notice a slip in it.
claim every role: Role { is_hydrologist(role.rank()) == (role is :hydrologist) }

pub fn with_rank(rank: Int) -> Role {
  if is_hydrologist(rank) { :hydrologist } else { :technician }
}
