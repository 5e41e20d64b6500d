// Each account has one role, which is saved as its rank (`user.role`). A higher rank doesn't
// include a lower one's work: src/access.stet says what each may do.

// Everyone who joins by themselves starts out waiting, and sees nothing until they're given a role.
pub table Role | label: Str {
  waiting      | "No access yet"
  viewer       | "Viewer"
  manager      | "Relationship manager"
  counsel      | "Legal counsel"
  admin        | "Admin"
}

// A saved rank can't change its meaning.
pub table Role.rank(self) -> Int {
  :waiting => 0
  :viewer  => 1
  :manager => 2
  :counsel => 3
  :admin   => 5
}

pub table with_rank(rank: Int) -> Role {
  1    => :viewer
  2    => :manager
  3    => :counsel
  5    => :admin
  else => :waiting
}

claim every role: Role { with_rank(role.rank()) == role }
