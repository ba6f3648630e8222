// How a saved sale may change. `State.rules` holds every mutation to these. They're written apart
// from the methods of Sale, so that a slip in one of those can't change its rule too.
import ./quote { Quote }
import ./sale { Sale }

// The one way to lose the title is for a manager to reopen the bidding. Even they can't hand it
// straight to a rival.
pub fn keeps_winner(before: Sale, after: Sale, is_manager: Bool) -> Bool {
  winner = before.outcome.winner() else return true
  after.outcome.winner() == winner or (is_manager and after.outcome is :bidding)
}

pub fn keeps_order(before: Sale, after: Sale, is_manager: Bool) -> Bool {
  order = before.outcome.order() else return true
  after.outcome.order() == order or (is_manager and after.outcome.order() is none)
}

// A manager can only put a closed project back where it was, and can't decide it in the same
// breath.
pub fn keeps_loss(before: Sale, after: Sale, is_manager: Bool) -> Bool {
  if after.outcome == before.outcome { return true }
  match before.outcome {
    :lost(none, _) => is_manager and after.outcome is :bidding
    :lost(some(winner), _) => is_manager and after.outcome == :awarded(winner)
    else => true
  }
}

// Quotes come and go, and are withdrawn and restored, only in a change that leaves the project out
// to bid. So a decision leaves every quote as it was, except that a merge takes some elsewhere.
// One that isn't open may be marked as having missed an addendum, and can't lose that mark.
pub fn keeps_closed_quotes(before: Sale, after: Sale) -> Bool {
  stays_bidding = before.outcome is :bidding and after.outcome is :bidding
  is_merge = before.outcome is :bidding and after.outcome is :lost(none, :duplicate)
  before.quotes.all((id, was) => match after.quotes.get(id) {
    none => stays_bidding or is_merge
    some(now) => now == was
      or (after.outcome == before.outcome and before.is_open(id) and after.is_open(id))
      or (stays_bidding and now == Quote { ..was, is_withdrawn: now.is_withdrawn })
      or (after.outcome == before.outcome
        and not before.is_over()
        and now == Quote { ..was, missed_addendum: true, times_missed: now.times_missed }
        and now.times_missed >= was.times_missed)
  }) and (stays_bidding or after.quotes.all((id, _) => before.quotes.has(id)))
}

pub fn has_real_winner(sale: Sale) -> Bool {
  winner = sale.outcome.winner() else return true
  sale.has_bidder(winner)
}
