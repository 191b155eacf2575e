// Whether people can create their own accounts. Visitors need none, so all of the staff are
// invited.
pub const anyone_may_join = false
