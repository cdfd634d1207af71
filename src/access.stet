// Who may do what. Everyone with a role may read everything, since a waiver in one department can
// depend on any other's.
import json { Json }
import server/verbs

// An account is stored with its role's rank, so a rank can't be changed or reused. Anyone can sign
// up, and is an outsider until an admin gives them a role.
pub table Role | rank: Int {
  outsider     | 0
  requester    | 1
  tester       | 2
  committee    | 3
  admin        | 4
}

pub Role is Json

// The caller of a route that outsiders may not use.
pub type Insider = verbs.HasRole<Text, 1>

pub fn role_of(rank: Int) -> Role {
  Role.all.first_where(role => role.rank == rank) else panic("only a Role's rank is ever stored")
}
