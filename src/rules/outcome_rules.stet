// A winner, an order or a loss stands until a manager takes it back.
import server/private_rows { Reader }
import server/saved_state { Tx }
import ../roles { Role }
import ../sale { Sale }
import ../state { State }
import ./rows { sale_in }

pub fn check(before: State, after: State, edit tx: Tx, reader: Reader) {
  is_manager = tx.role >= Role.manager.rank()

  winners_stay = after.projects.all_changes(before.projects, (_, was, now) => {
    keeps_winner(sale_in(was, reader), sale_in(now, reader), is_manager)
  })

  kept_winners = tx.keeps_rule("a winner stands until a manager reopens the bidding", winners_stay)
  proved require kept_winners

  // `State.invariants` tests this of the rows that a release starts with, and this carries it on.
  winners_stay_real = after.projects.all_changes(before.projects, (_, was, now) => {
    has_real_winner(sale_in(now, reader)) or not has_real_winner(sale_in(was, reader))
  })

  kept_real_winners =
    tx.keeps_rule("a winner has a quote on the project, and hasn't withdrawn", winners_stay_real)
  proved require kept_real_winners

  orders_stay = after.projects.all_changes(before.projects, (_, was, now) => {
    keeps_order(sale_in(was, reader), sale_in(now, reader), is_manager)
  })

  kept_orders = tx.keeps_rule("an order stands until a manager cancels it", orders_stay)
  proved require kept_orders

  losses_stay = after.projects.all_changes(before.projects, (_, was, now) => {
    keeps_loss(sale_in(was, reader), sale_in(now, reader), is_manager)
  })

  kept_losses =
    tx.keeps_rule("a closed project stays closed until a manager takes that back", losses_stay)
  proved require kept_losses
}

// The one way to lose the title is for a manager to reopen the bidding. Even they can't hand it
// straight to a rival.
fn keeps_winner(before: Sale, after: Sale, is_manager: Bool) -> Bool {
  winner = before.outcome.winner() else return true
  after.outcome.winner() == winner or (is_manager and after.outcome is :bidding)
}

pub fn has_real_winner(sale: Sale) -> Bool {
  winner = sale.outcome.winner() else return true
  sale.has_bidder(winner)
}

fn keeps_order(before: Sale, after: Sale, is_manager: Bool) -> Bool {
  order = before.outcome.order() else return true
  after.outcome.order() == order or (is_manager and after.outcome.order() is none)
}

// A manager can only put a closed project back where it was, and can't decide it in the same
// breath.
fn keeps_loss(before: Sale, after: Sale, is_manager: Bool) -> Bool {
  if after.outcome == before.outcome { return true }
  match before.outcome {
    :lost(none, _) => is_manager and after.outcome is :bidding
    :lost(some(winner), _) => is_manager and after.outcome == :awarded(winner)
    else => true
  }
}
