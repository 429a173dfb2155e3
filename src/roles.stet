// Each account has one role, which is saved as its rank (`user.role`). A higher rank doesn't
// include the lower ones, so access.stet says what each role may do.

// Everyone who joins by themselves is `waiting` until an admin gives them a role.
pub type Role = waiting | builder | paleontologist | leader | manager | admin

// The gaps are for roles that are added later, since a saved rank can't change its meaning.
pub table Role.rank(self) -> Int {
  :waiting        => 0
  :builder        => 10
  :paleontologist => 20
  :leader         => 30
  :manager        => 40
  :admin          => 50
}

// A rank that this build doesn't know gets no rights.
pub table with_rank(rank: Int) -> Role {
  10   => :builder
  20   => :paleontologist
  30   => :leader
  40   => :manager
  50   => :admin
  else => :waiting
}

claim every role: Role { with_rank(role.rank()) == role }
