// Each account has one role, which is saved as its rank (`user.role`). Trainee and supervisor
// aren't roles, since someone may be the one on this rig and the other on that.
pub type Role = member | lab_head

// The gap is for roles that are added later, since a saved rank can't change its meaning.
pub table Role.rank(self) -> Int {
  :member   => 0
  :lab_head => 5
}

pub fn with_rank(rank: Int) -> Role {
  if rank >= Role.lab_head.rank() { :lab_head } else { :member }
}
