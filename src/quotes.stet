// Quoting a contractor on a project, and revising or withdrawing that quote.
import calls { Edit, Seen }
import server/backend { Tx, User }
import ../share/addenda_so_far { AddendaSoFar }
import ../share/pricing { Line }
import ./access
import ./bids { Bid }
import ./book
import ./project { Event, Standing }
import ./quote { Offer, Quote }
import ./state { State }
import ./texts { Note }

// All that the form for a new quote holds, and so all that its draft keeps. The lines and terms are
// where an Offer has them, so that an earlier release's draft still fits.
pub data NewOffer {
  lines: List<Line>,
  terms: Note = "",

  // As they were when the form was begun, or when its writer was last told of one.
  known_addenda: AddendaSoFar = AddendaSoFar {},

  // Only the page reads this.
  copied: CopiedQuote? = none,
}

// The quote that a new one's lines came from, as it was then.
pub data CopiedQuote { number: Int, was_marked: Bool, times_missed: Int }

// Finds a quote on whichever project has it now.
export query by_number(user: User, db: State, quote_number: Int) -> Bid? {
  for id in access.project_ids(db, user) {
    sale = access.project(db, user, id).sale
    if sale.quotes.any((_, quote) => quote.number == quote_number) {
      return bids.of_sale(db, user, sale).first_where(bid => bid.number == quote_number)
    }
  }

  none
}

export mutation add(
  user: User,
  edit db: State,
  edit tx: Tx,
  project_id: Text,
  offer: NewOffer,
  contractor_id: Text,
) {
  // No addendum has been issued or undone that its writer doesn't know of.
  claim if succeeds {
    book.project_of(old db, project_id) is some(was)
      and offer.known_addenda.count == was.addendum_count
      and offer.known_addenda.is_latest_undone == (was.latest_addendum is :undone)
  }

  // It's saved as it was typed, and isn't marked.
  claim if succeeds {
    book.sale_of(db, project_id).quotes.get(contractor_id) is some(now)
      and now.offer.lines == offer.lines
      and now.offer.terms == offer.terms
      and not now.missed_addendum
  }

  var saved = access.project(db, user, project_id)
  subject = access.contractor_name(db, user, contractor_id)
  typed = Offer { lines: offer.lines, terms: offer.terms }
  typed.validate()
  db.last_quote_number += 1
  added = Quote {
    number: db.last_quote_number,
    offer: typed,
    priced_by: user.id,
    priced_at: tx.now,
  }

  saved.sale.add_quote(contractor_id, added)

  // This comes last, since it's the one refusal that another press gets past.
  if offer.known_addenda != saved.addenda_so_far() { fail saved.addenda_so_far().refusal() }
  event = Event { action: :quoted, subject, amount: added.total() }
  book.save(edit db, edit tx, user, project_id, saved, event)
}

export mutation revise(
  user: User,
  edit db: State,
  edit tx: Tx,
  project_id: Text,
  contractor_id: Text,
  change: Edit<Offer>,
) -> Offer {
  var saved = access.project(db, user, project_id)
  saved.sale.check_open(contractor_id)
  previous = saved.sale.quote(contractor_id)
  offer = change.over(previous.offer)
  if offer == previous.offer { return offer }

  offer.validate()
  revised = Quote { ..previous.revised(offer, user.id, tx.now), missed_addendum: false }
  saved.sale.revise_quote(contractor_id, revised)
  book.keep(edit db, previous)
  subject = access.contractor_name(db, user, contractor_id)
  event = Event { action: :revised, subject, amount: revised.total() }
  book.save(edit db, edit tx, user, project_id, saved, event)
  offer
}

// For a quote that missed an addendum, and is right as it stands.
export mutation confirm_checked(
  user: User,
  edit db: State,
  edit tx: Tx,
  seen: Seen<Standing>,
  contractor_id: Text,
) {
  spec id = seen.value.project_id
  claim if succeeds { book.is_current(old db, seen) }
  claim if succeeds {
    book.sale_of(old db, id).quotes.get(contractor_id) is some(was)
      and book.sale_of(db, id).quotes.get(contractor_id) == Quote { ..was, missed_addendum: false }
  }

  var saved = access.project(db, user, seen.value.project_id)
  saved.sale.clear_mark(contractor_id)
  event = Event { action: :checked, subject: access.contractor_name(db, user, contractor_id) }
  book.save_decision(edit db, edit tx, user, seen, saved, event)
}

// For a contractor who has dropped out of the bidding, or has come back to it.
export mutation set_withdrawn(
  user: User,
  edit db: State,
  edit tx: Tx,
  seen: Seen<Standing>,
  contractor_id: Text,
  is_withdrawn: Bool,
) {
  claim if succeeds { book.is_current(old db, seen) }

  id = seen.value.project_id
  var saved = access.project(db, user, id)
  saved.sale.set_withdrawn(contractor_id, is_withdrawn)
  subject = access.contractor_name(db, user, contractor_id)
  event = Event { action: if is_withdrawn { :withdrew } else { :restored }, subject }
  book.save_decision(edit db, edit tx, user, seen, saved, event)
}
