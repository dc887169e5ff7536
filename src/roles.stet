// Each account has one role, which is saved as its rank (`user.role`). The engineers are the staff,
// so an export that takes `Staff` in place of `User` refuses an attendant.

pub type Role = attendant | engineer

// The gap is for roles that are added later, since a saved rank can't change its meaning.
pub table Role.rank(self) -> Int {
  :attendant => 0
  :engineer  => 5
}

pub fn with_rank(rank: Int) -> Role {
  if rank >= Role.engineer.rank() { :engineer } else { :attendant }
}
