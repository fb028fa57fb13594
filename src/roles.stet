// Each account has one role, which is saved as its rank. Whoever joins by themselves is `waiting`
// until a lead lets them in.
pub type Role = waiting | engineer | lead

// The gap is for roles that are added later, since a saved rank can't change its meaning.
pub table Role.rank(self) -> Int {
  :waiting  => 0
  :engineer => 2
  :lead     => 5
}

pub fn with_rank(rank: Int) -> Role {
  Role.all.filter(role => role.rank() <= rank).max_by(role => role.rank()) else :waiting
}

pub fn is_on_team(rank: Int) -> Bool { rank >= Role.engineer.rank() }
pub fn is_lead(rank: Int) -> Bool { rank >= Role.lead.rank() }

// The rules and the mutations both rely on those two, so only these would notice a slip in them.
claim every role: Role { is_on_team(role.rank()) == (role is not :waiting) }
claim every role: Role { is_lead(role.rank()) == (role is :lead) }
