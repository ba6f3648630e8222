// Quoting a contractor on a project, and revising or withdrawing that quote.
import calls { Edit, Seen }
import server/backend { Tx, User }
import ./access
import ./book
import ./project { Event, Standing }
import ./quote { Offer, Quote }
import ./state { State }

export mutation add(
  user: User,
  edit db: State,
  edit tx: Tx,
  project_id: Text,
  offer: Offer,
  contractor_id: Text,
) {
  var saved = access.project(db, user, project_id)
  subject = access.contractor_name(db, user, contractor_id)
  offer.validate()
  db.last_quote_number += 1
  added = Quote { number: db.last_quote_number, offer, priced_by: user.id, priced_at: tx.now }
  saved.sale.add_quote(contractor_id, added)
  event = Event { action: :quoted, subject, amount: added.total() }
  book.save(edit db, edit tx, user, project_id, saved, event)
}

export mutation revise(
  user: User,
  edit db: State,
  edit tx: Tx,
  project_id: Text,
  contractor_id: Text,
  change: Edit<Offer>,
) -> Offer {
  var saved = access.project(db, user, project_id)
  saved.sale.check_open(contractor_id)
  previous = saved.sale.quote(contractor_id)
  offer = change.over(previous.offer)
  if offer == previous.offer { return offer }

  offer.validate()
  revised = Quote { ..previous.revised(offer, user.id, tx.now), missed_addendum: false }
  saved.sale.revise_quote(contractor_id, revised)
  book.keep(edit db, previous)
  subject = access.contractor_name(db, user, contractor_id)
  event = Event { action: :revised, subject, amount: revised.total() }
  book.save(edit db, edit tx, user, project_id, saved, event)
  offer
}

// For a quote that missed an addendum, and is right as it stands.
export mutation confirm_checked(
  user: User,
  edit db: State,
  edit tx: Tx,
  seen: Seen<Standing>,
  contractor_id: Text,
) {
  spec id = seen.value.project_id
  claim if succeeds { book.is_current(old db, seen) }
  claim if succeeds {
    book.sale_of(old db, id).quotes.get(contractor_id) is some(was)
      and book.sale_of(db, id).quotes.get(contractor_id) == Quote { ..was, missed_addendum: false }
  }

  var saved = access.project(db, user, seen.value.project_id)
  saved.sale.clear_mark(contractor_id)
  event = Event { action: :checked, subject: access.contractor_name(db, user, contractor_id) }
  book.save_decision(edit db, edit tx, user, seen, saved, event)
}

// For a contractor who has dropped out of the bidding, or has come back to it.
export mutation set_withdrawn(
  user: User,
  edit db: State,
  edit tx: Tx,
  seen: Seen<Standing>,
  contractor_id: Text,
  is_withdrawn: Bool,
) {
  claim if succeeds { book.is_current(old db, seen) }

  id = seen.value.project_id
  var saved = access.project(db, user, id)
  saved.sale.set_withdrawn(contractor_id, is_withdrawn)
  subject = access.contractor_name(db, user, contractor_id)
  event = Event { action: if is_withdrawn { :withdrew } else { :restored }, subject }
  book.save_decision(edit db, edit tx, user, seen, saved, event)
}
