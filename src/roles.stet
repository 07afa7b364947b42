// Each account has one role, which is saved as its rank (`user.role`). Buyers and admins are the
// shop's staff, so an export that takes `Staff` in place of `User` refuses a sawyer.
import calls

pub type Role = sawyer | buyer | admin

// The gap is for roles that are added later, since a saved rank can't change its meaning.
pub table Role.rank(self) -> Int {
  :sawyer => 0
  :buyer  => 1
  :admin  => 5
}

// The lowest role that may invite someone to this one.
pub table Role.least_inviter(self) -> Role {
  :sawyer          => :buyer
  :buyer or :admin => :admin
}

pub fn with_rank(rank: Int) -> Role {
  Role.all.filter(role => role.rank() <= rank).max_by(role => role.rank()) else :sawyer
}

// Claims use this in place of `is_buyer`. Anyone may join, and a new account's rank is 0, so only
// someone whom an admin has brought into the shop has a higher one.
pub spec fn is_in_shop(rank: Int) -> Bool { rank > 0 }

pub fn is_buyer(rank: Int) -> Bool {
  claim result == is_in_shop(rank)

  rank >= Role.buyer.rank()
}

pub fn check_at_least(rank: Int, least: Role) {
  if rank < least.rank() { fail calls.forbidden("You aren't allowed to do that.") }
}
