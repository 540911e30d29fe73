// Whether people can create their own accounts. Every member can read the lab's log, so the lab
// head invites each of them.
pub const anyone_may_join = false
