// Undoing a project's latest addendum, from the revisions that it replaced.
import calls { Seen }
import server/backend { Tx, User }
import ./access
import ./addenda
import ./addendum { Replaced, UndoneAddendum }
import ./book
import ./project { Event, Project, Standing }
import ./quote { Offer, Quote }
import ./rules/quote_rules
import ./sale { Sale }
import ./state { State }
import ./texts { Explanation }

// Says why an addendum can't be undone, so that nobody types a reason for nothing.
export query why_not(user: User, db: State, project_id: Text, number: Int) -> Text? {
  saved = access.project(db, user, project_id)
  _ = revisions_to_restore(db, user, saved, number) catch e { return e.message }
  none
}

// `number` is the addendum that the person meant, so that a newer one isn't undone in its place.
export mutation undo_addendum(
  user: User,
  edit db: State,
  edit tx: Tx,
  seen: Seen<Standing>,
  number: Int,
  reason: Explanation,
) {
  spec project_id = seen.value.project_id
  claim if succeeds { book.is_current(old db, seen) }

  // It's the highest-numbered addendum, which was in force until now.
  claim if succeeds {
    book.project_of(old db, project_id) is some(was)
      and book.project_of(db, project_id) is some(now)
      and number == was.addendum_count
      and was.latest_addendum is :in_force(replaced)
      and now.latest_addendum is :undone
      and is_restored(old db, was.sale, now.sale, replaced, user.id, tx.now)
  }

  // Call dates stay, the number stays taken, and the history gets one entry.
  claim if succeeds {
    book.project_of(old db, project_id) is some(was)
      and book.project_of(db, project_id) is some(now)
      and now.next_call == was.next_call
      and now.addendum_count == was.addendum_count
      and book.entry_count(db, project_id) == book.entry_count(old db, project_id) + 1
  }

  var saved = access.project(db, user, seen.value.project_id)
  after = restored(db, user, saved.sale, revisions_to_restore(db, user, saved, number), tx.now)
  book.keep_replaced(edit db, saved.sale, after)
  saved.sale = after
  saved.latest_addendum = :undone
  undone = UndoneAddendum { number, totals: addenda.new_totals(db, user, saved.sale) }
  event = Event { action: :undid_addendum(undone), note: reason }
  book.save_decision(edit db, edit tx, user, seen, saved, event)
}

// Whether each quote that the addendum changed has one more revision, with the lines that were
// replaced and its own terms and mark, and every other is as it was.
spec fn is_restored(
  db: State,
  before: Sale,
  after: Sale,
  replaced: Map<Text, Replaced>,
  user_id: Str,
  now: Moment,
) -> Bool {
  after.outcome == before.outcome and every id: Text {
    if replaced.get(id) is some(source) {
      is_quote_restored(db, before.quotes.get(id), after.quotes.get(id), source, user_id, now)
    } else {
      after.quotes.get(id) == before.quotes.get(id)
    }
  }
}

spec fn is_quote_restored(
  db: State,
  before: Quote?,
  after: Quote?,
  source: Replaced,
  user_id: Str,
  at: Moment,
) -> Bool {
  before is some(was)
    and after is some(now)
    and book.revision_of(db, source.quote_number, source.revision) is some(kept)
    and now.offer.lines == kept.offer.lines
    and now.offer.terms == was.offer.terms
    and now.revision == was.revision + 1
    and now.priced_by == user_id
    and now.priced_at == at
    and now.number == was.number
    and now.is_withdrawn == was.is_withdrawn
    and now.missed_addendum == was.missed_addendum
    and now.times_missed == was.times_missed
}

// Whether each of these quotes is open, and still at the revision that the addendum gave it.
spec fn is_untouched(sale: Sale, replaced: Map<Text, Replaced>) -> Bool {
  every id, was in replaced {
    sale.is_open(id)
      and sale.quotes.get(id) is some(now)
      and now.number == was.quote_number
      and now.revision == was.revision + 1
  }
}

// This makes all of an undo's refusals.
fn revisions_to_restore(db: State, user: User, saved: Project, number: Int) -> Map<Text, Replaced> {
  claim if succeeds {
    number == saved.addendum_count
      and saved.latest_addendum is :in_force(recorded)
      and identical(result, recorded)
  }

  claim if succeeds { is_untouched(saved.sale, result) }

  if not (1 <= number <= saved.addendum_count) {
    fail calls.invalid("This project has no addendum {number}.")
  }

  if number != saved.addendum_count {
    fail refusal(number, "Addendum {saved.addendum_count} has been issued since.")
  }

  replaced = match saved.latest_addendum {
    :in_force(found) => found
    :undone => fail calls.invalid("Addendum {number} has already been undone.")
    :unrecorded => fail refusal(number, "It was issued before the book could undo addenda.")
  }

  // A revision comes first, since nothing can be done about it.
  for id, was in replaced {
    now = saved.sale.quotes.get(id) else continue
    if now.number == was.quote_number and now.revision - 1 != was.revision {
      name = access.contractor_name(db, user, id)
      fail refusal(number, "The quote for {name} has been revised since.")
    }
  }

  for id, was in replaced {
    if obstacle(saved.sale, id, was) is some(why) {
      name = access.contractor_name(db, user, id)
      fail refusal(number, "It changed the quote for {name}, which {why}.")
    }
  }

  replaced
}

// What keeps a quote from being revised on this project, if anything does.
fn obstacle(sale: Sale, contractor_id: Str, was: Replaced) -> Text? {
  if sale.quotes.get(contractor_id)?.number != was.quote_number {
    return "has moved to another project"
  }

  if sale.is_open(contractor_id) { return none }
  if sale.is_over() { return "is closed now that the project is over" }
  if sale.has_bidder(contractor_id) { "closed when a rival won" } else { "has been withdrawn" }
}

fn refusal(number: Int, why: Str) -> calls.CallError {
  calls.invalid("Addendum {number} can't be undone. {why}")
}

// The lines aren't validated again, since they have to come back just as they were.
fn restored(
  db: State,
  user: User,
  before: Sale,
  replaced: Map<Text, Replaced>,
  now: Moment,
) -> Sale {
  proved require is_untouched(before, replaced)
  claim if succeeds { is_restored(db, before, result, replaced, user.id, now) }
  claim if succeeds { quote_rules.keeps_closed_quotes(before, result) }

  var after = copy before
  for id, was in replaced {
    invariant after.outcome == before.outcome
    invariant every other: Text {
      if replaced.get(other) is some(source) and not _rest.has(other) {
        is_quote_restored(
          db,
          before.quotes.get(other),
          after.quotes.get(other),
          source,
          user.id,
          now,
        )
      } else {
        after.quotes.get(other) == before.quotes.get(other)
      }
    }

    quote = before.quote(id)
    kept = access.find_revision(db, user, was.quote_number, was.revision)
      else panic("an addendum keeps each revision that it replaces")
    after.quotes[id] = quote.revised(Offer { ..quote.offer, lines: kept.offer.lines }, user.id, now)
  }

  after
}
