// Whether people can create their own accounts. A report can close a berth to a ship, so here an
// admin has to invite each of them.
pub const anyone_may_join = false
