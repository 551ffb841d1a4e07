// Each account has one role, which is saved as its rank (`user.role`). A higher role doesn't
// include the lower ones: access.stet says what each may do.
import ../share/role { Role }

// The gap is for roles that are added later, since a saved rank can't change its meaning.
pub table rank(role: Role) -> Int {
  :customer => 0
  :splicer  => 1
  :officer  => 2
  :admin    => 5
}

pub table with_rank(saved_rank: Int) -> Role {
  1    => :splicer
  2    => :officer
  5    => :admin
  else => :customer
}

claim every role: Role { with_rank(rank(role)) == role }
