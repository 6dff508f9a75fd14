// Each account has one role, which is saved as its rank (`user.role`). access.stet says what each
// may do.

pub type Role = guest | guide | admin

// Accounts are saved with these numbers, so none of them can change.
pub table Role.rank(self) -> Int {
  :guest => 0
  :guide => 1
  :admin => 5
}

pub fn with_rank(rank: Int) -> Role {
  Role.all.filter(role => role.rank() <= rank).max_by(role => role.rank()) else :guest
}
