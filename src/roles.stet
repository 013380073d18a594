// Each account has one role, which is saved as its rank (`user.role`). An export that takes `Staff`
// in place of `User` refuses anyone but a caterer.

pub type Role = server | caterer

// The gap is for roles that are added later, since a saved rank can't change its meaning.
pub table Role.rank(self) -> Int {
  :server  => 0
  :caterer => 5
}

pub fn is_caterer(rank: Int) -> Bool { rank >= Role.caterer.rank() }

claim every role: Role { is_caterer(role.rank()) == (role is :caterer) }
