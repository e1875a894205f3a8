// Whether people can create their own accounts. Keep this false, since every account is a moderator
// who can read every case.
pub const anyone_may_join = false
