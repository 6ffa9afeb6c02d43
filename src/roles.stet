// Each account has one role, which is saved as its rank (`user.role`). An export that takes `Staff`
// in place of `User` refuses anyone but a forester.

pub table Role | label: Str {
  resident     | "Resident"
  forester     | "Forester"
}

// The gap is for roles that are added later, since a saved rank can't change its meaning.
pub table Role.rank(self) -> Int {
  :resident => 0
  :forester => 5
}

pub fn with_rank(rank: Int) -> Role {
  if rank >= Role.forester.rank() { :forester } else { :resident }
}
