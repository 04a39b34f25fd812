// Each account has one role, which is saved as its rank (`user.role`). A higher rank doesn't
// include a lower one: an admin isn't a surveyor. access.stet says what each may do.

pub table Role | title: Str {
  pilot        | "Pilot"
  office       | "Survey office"
  surveyor     | "Surveyor"
  admin        | "Admin"
}

// The gaps are for roles that are added later, since a saved rank can't change its meaning.
pub table Role.rank(self) -> Int {
  :pilot    => 0
  :office   => 1
  :surveyor => 3
  :admin    => 5
}

pub table with_rank(rank: Int) -> Role {
  1    => :office
  3    => :surveyor
  5    => :admin
  else => :pilot
}

claim every role: Role { with_rank(role.rank()) == role }
