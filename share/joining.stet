// Recipients create their own accounts, since an invitation could give away a piece before its
// date.
pub const anyone_may_join = true
