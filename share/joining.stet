// Whether people can create their own accounts. The book has the prices that were given to rivals,
// so a sales manager has to invite each of them.
pub const anyone_may_join = false
