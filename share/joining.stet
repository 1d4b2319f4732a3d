// Whether people can create their own accounts. Every account can vote, so the secretary invites
// each of them.
pub const anyone_may_join = false
