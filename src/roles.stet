// Each account has one role, which is saved as its rank (`user.role`). An export that takes `Staff`
// in place of `User` is only for administrators.

pub type Role = moderator | administrator

// The gap is for roles that are added later, since a saved rank can't change its meaning.
pub table Role.rank(self) -> Int {
  :moderator     => 0
  :administrator => 5
}

pub fn with_rank(rank: Int) -> Role {
  if rank >= Role.administrator.rank() { :administrator } else { :moderator }
}

// The store's rules and the server both go by rank, so neither would notice if the roles shared
// one.
claim every role: Role { with_rank(role.rank()) == role }
