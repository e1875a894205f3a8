// Whether people can create their own accounts. Keep this false, since every account is a moderator
// who can read every case. A claim, a rule of the store and a test each fail if it's true.
pub const anyone_may_join = false
