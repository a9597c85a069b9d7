// The three kinds of account.
import json { Json }

// `rank` is the role as server/members stores it, so it mustn't change once there's data.
pub table Role | rank: Int {
  supplier     | 0
  inspector    | 1
  manager      | 2
}

pub Role is Json

// The manager who comes from the settings outranks those added later, and so can disable them.
pub const first_manager_rank = 3

pub table of_rank(rank: Int) -> Role {
  0     => :supplier
  1     => :inspector
  2..=3 => :manager
  else  => panic("every account has one of these ranks")
}

expect Role.all.all(role => of_rank(role.rank) == role)
expect of_rank(first_manager_rank) == :manager
