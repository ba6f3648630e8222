// Recording who won a project and whether an order followed. Each decision comes with the standing
// that its maker saw, so one from an old screen is refused.
import calls { Seen }
import time
import server/backend { Tx, User }
import ./access
import ./book
import ./dates
import ./follow_ups
import ./project { Event, Standing }
import ./sale { LossReason, Order, Outcome, Sale }
import ./state { State }
import ./twins
import ./texts { Explanation, Note }

export mutation name_winner(
  user: User,
  edit db: State,
  edit tx: Tx,
  seen: Seen<Standing>,
  contractor_id: Text,
  next_call: time.Date,
) {
  spec id = seen.value.project_id
  spec was = book.sale_of(old db, id)
  claim if succeeds { book.is_current(old db, seen) }
  claim if succeeds {
    was.outcome is :bidding
      and identical(book.sale_of(db, id), Sale { ..was, outcome: :awarded(contractor_id) })
  }

  var saved = access.project(db, user, seen.value.project_id)
  saved.sale.name_winner(contractor_id)
  dates.check_next_call(next_call, tx.now)
  saved.next_call = next_call
  event = Event { action: :named_winner, subject: access.contractor_name(db, user, contractor_id) }
  book.save_decision(edit db, edit tx, user, seen, saved, event)
}

export mutation record_order(
  user: User,
  edit db: State,
  edit tx: Tx,
  seen: Seen<Standing>,
  order: Order,
) {
  spec id = seen.value.project_id
  spec was = book.sale_of(old db, id)
  claim if succeeds { book.is_current(old db, seen) }
  claim if succeeds {
    was.outcome is :awarded(winner)
      and identical(book.sale_of(db, id), Sale { ..was, outcome: :ordered(winner, order) })
  }

  var saved = access.project(db, user, seen.value.project_id)
  saved.sale.record_order(order)
  dates.check_order_date(order.date, tx.now)
  twins.check_order(db, user, saved.details)
  event = Event { action: :recorded_order, subject: order.po_number, amount: order.amount }
  book.save_decision(edit db, edit tx, user, seen, saved, event)
}

export mutation record_loss(
  user: User,
  edit db: State,
  edit tx: Tx,
  seen: Seen<Standing>,
  reason: LossReason,
  note: Note,
) {
  claim if succeeds { book.is_current(old db, seen) }

  var saved = access.project(db, user, seen.value.project_id)
  saved.sale.record_loss(reason)
  book.save_decision(edit db, edit tx, user, seen, saved, Event { action: :recorded_loss, note })
}

export mutation take_back(
  user: User,
  edit db: State,
  edit tx: Tx,
  seen: Seen<Standing>,
  why: Explanation,
) {
  claim if succeeds { book.is_current(old db, seen) }

  access.check_may_correct(tx)
  var saved = access.project(db, user, seen.value.project_id)
  twins.check_take_back(db, user, saved)
  event = taking_back(saved.sale.outcome, why)
  needs_chaser = saved.sale.is_over() and tx.members.get(saved.chaser_id)?.disabled == true
  saved.sale.take_back()
  book.save_decision(edit db, edit tx, user, seen, saved, event)
  if needs_chaser {
    follow_ups.take_over(edit db, edit tx, user, seen.value.project_id)
  }
}

fn taking_back(outcome: Outcome, note: Str) -> Event {
  match outcome {
    :bidding | :awarded(_) => Event { action: :reopened_bidding, note }
    :ordered(_, order) => Event {
      action: :canceled_order,
      subject: order.po_number,
      amount: order.amount,
      note,
    }
    :lost(_, _) => Event { action: :took_back_loss, note }
  }
}
