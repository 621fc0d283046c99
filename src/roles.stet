// Each account has one role, which is saved as its rank (`user.role`). A role has nothing to do
// with the group that someone is drawn from.

pub type Role = member | manager | admin

// The gap is for roles that are added later, since a saved rank can't change its meaning.
pub table Role.rank(self) -> Int {
  :member  => 0
  :manager => 1
  :admin   => 5
}

pub fn with_rank(rank: Int) -> Role {
  Role.all.filter(role => role.rank() <= rank).max_by(role => role.rank()) else :member
}
