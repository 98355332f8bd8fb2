// Each account has one role, which is saved as its rank (`user.role`). access.stet says what each
// may do.

pub type Role = relative | staff | liaison | admin

// Accounts are saved with these numbers, so they can't change.
pub table Role.rank(self) -> Int {
  :relative => 0
  :staff    => 1
  :liaison  => 3
  :admin    => 5
}

pub fn with_rank(rank: Int) -> Role {
  Role.all.filter(role => role.rank() <= rank).max_by(role => role.rank()) else :relative
}
