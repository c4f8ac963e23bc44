// Each account has one role, which is saved as its rank (`user.role`). An export that takes `Staff`
// in place of `User` is only for the committee. Representing a village isn't a role, since it's an
// appointment that's saved with that village.
import fields

// Everyone who joins waits for the committee to let them in.
pub type Role = waiting | member | ranger | committee

pub Role is fields.Fields

// The gap is for roles that are added later, since a saved rank can't change its meaning.
pub table Role.rank(self) -> Int {
  :waiting   => 0
  :member    => 1
  :ranger    => 2
  :committee => 5
}

pub fn with_rank(rank: Int) -> Role {
  Role.all.filter(role => role.rank() <= rank).max_by(role => role.rank()) else :waiting
}
