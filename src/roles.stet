// Each account has one role, which is saved as its rank (`user.role`). An export that takes `Staff`
// in place of `User` is only for coordinators.

// A seller is a member who deals with buyers.
pub type Role = sorter | seller | coordinator

// The gaps are for roles that are added later, since a saved rank can't change its meaning.
pub table Role.rank(self) -> Int {
  :sorter      => 0
  :seller      => 2
  :coordinator => 5
}

pub fn with_rank(rank: Int) -> Role {
  if rank >= Role.coordinator.rank() {
    :coordinator
  } else if rank >= Role.seller.rank() {
    :seller
  } else {
    :sorter
  }
}

claim every role: Role { with_rank(role.rank()) == role }

// The rules and the code both compare ranks, so only this would notice two that were swapped.
claim Role.sorter.rank() < Role.seller.rank() < Role.coordinator.rank()
