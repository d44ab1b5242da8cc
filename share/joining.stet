// Prototypes are confidential, so nobody creates their own account. A supervisor invites them.
pub const anyone_may_join = false
