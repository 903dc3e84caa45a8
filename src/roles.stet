// Each account has one role, which is saved as its rank (`user.role`).

pub const officer_rank = 5

pub type Role = member | officer

pub table Role.rank(self) -> Int {
  :member  => 0
  :officer => officer_rank
}

pub fn with_rank(rank: Int) -> Role {
  if rank >= officer_rank { :officer } else { :member }
}
