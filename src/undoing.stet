// Undoing a project's latest addendum, from the revisions that it replaced.
import calls { Seen }
import server/backend { Tx, User }
import ./access
import ./addenda
import ./addendum { Replaced, UndoneAddendum }
import ./book
import ./decisions { Explanation }
import ./project { Event, Project, Standing }
import ./quote { Offer }
import ./sale { Sale }
import ./state { State }

// Says why an addendum can't be undone, so that nobody types a reason for nothing.
export query why_not(user: User, db: State, project_id: Text, number: Int) -> Text? {
  saved = access.project(db, user, project_id)
  _ = revisions_to_restore(db, user, saved, number) catch e { return e.message }
  none
}

// `number` is the addendum that the person meant, so that a newer one isn't undone in its place.
export mutation undo_addendum(
  user: User,
  edit db: State,
  edit tx: Tx,
  seen: Seen<Standing>,
  number: Int,
  reason: Explanation,
) {
  claim if succeeds { book.is_current(old db, seen) }

  var saved = access.project(db, user, seen.value.project_id)
  after = restored(db, user, saved.sale, revisions_to_restore(db, user, saved, number), tx.now)
  book.keep_replaced(edit db, saved.sale, after)
  saved.sale = after
  saved.latest_addendum = :undone
  undone = UndoneAddendum { number, totals: addenda.new_totals(db, user, saved.sale) }
  event = Event { action: :undid_addendum(undone), note: reason }
  book.save_decision(edit db, edit tx, user, seen, saved, event)
}

// This makes all of an undo's refusals.
fn revisions_to_restore(db: State, user: User, saved: Project, number: Int) -> Map<Text, Replaced> {
  if not (1 <= number <= saved.addendum_count) {
    fail calls.invalid("This project has no addendum {number}.")
  }

  if number != saved.addendum_count {
    fail refusal(number, "Addendum {saved.addendum_count} has been issued since.")
  }

  replaced = match saved.latest_addendum {
    :in_force(found) => found
    :undone => fail calls.invalid("Addendum {number} has already been undone.")
    :unrecorded => fail refusal(number, "It was issued before the book could undo addenda.")
  }

  // A revision comes first, since nothing can be done about it.
  for id, was in replaced {
    now = saved.sale.quotes.get(id) else continue
    if now.number == was.quote_number and now.revision - 1 != was.revision {
      name = access.contractor_name(db, user, id)
      fail refusal(number, "The quote for {name} has been revised since.")
    }
  }

  for id, was in replaced {
    if obstacle(saved.sale, id, was) is some(why) {
      name = access.contractor_name(db, user, id)
      fail refusal(number, "It changed the quote for {name}, which {why}.")
    }
  }

  replaced
}

// What keeps a quote from being revised on this project, if anything does.
fn obstacle(sale: Sale, contractor_id: Str, was: Replaced) -> Text? {
  if sale.quotes.get(contractor_id)?.number != was.quote_number {
    return "has moved to another project"
  }

  if sale.is_open(contractor_id) { return none }
  if sale.is_over() { return "is closed now that the project is over" }
  if sale.has_bidder(contractor_id) { "closed when a rival won" } else { "has been withdrawn" }
}

fn refusal(number: Int, why: Str) -> calls.CallError {
  calls.invalid("Addendum {number} can't be undone. {why}")
}

// The lines aren't validated again, since they have to come back just as they were.
fn restored(
  db: State,
  user: User,
  before: Sale,
  replaced: Map<Text, Replaced>,
  now: Moment,
) -> Sale {
  var after = copy before
  for id, was in replaced {
    quote = before.quote(id)
    kept = access.find_revision(db, user, was.quote_number, was.revision)
      else panic("an addendum keeps each revision that it replaces")
    after.quotes[id] = quote.revised(Offer { ..quote.offer, lines: kept.offer.lines }, user.id, now)
  }

  after
}
