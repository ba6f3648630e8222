// Issuing an addendum on a project, and showing its totals first.
import calls { Seen }
import server/backend { Now, Tx, User }
import ../share/pricing { Usd }
import ./access
import ./addendum { Addendum, IssuedAddendum, NewTotal, Replaced }
import ./book
import ./project { Event, Standing }
import ./quote { Offer, Quote }
import ./rules/quote_rules
import ./sale { Sale }
import ./state { State }
import ./valuation { Range }

pub data TotalChange { contractor: Text, before: Usd, after: Usd, is_revised: Bool }

// The addendum is saved with `standing`, so that it gives these totals or is refused.
pub data Preview { standing: Standing, totals: List<TotalChange>, before: Range, after: Range }

export query preview(
  user: User,
  db: State,
  now: Now,
  project_id: Text,
  addendum: Addendum,
) -> Preview {
  saved = access.project(db, user, project_id)
  after = amended(db, user, saved.sale, addendum, now)
  Preview {
    standing: Standing { project_id, version: saved.version },
    totals: total_changes(db, user, saved.sale, after),
    before: valuation.range_of(saved.sale) else panic("an addendum needs an open quote"),
    after: valuation.range_of(after) else panic("an addendum closes no quote"),
  }
}

export mutation issue(
  user: User,
  edit db: State,
  edit tx: Tx,
  seen: Seen<Standing>,
  addendum: Addendum,
) {
  spec project_id = seen.value.project_id
  claim if succeeds { book.is_current(old db, seen) }
  claim if succeeds {
    is_amended(book.sale_of(old db, project_id), book.sale_of(db, project_id), addendum)
  }

  // No rival who could still get the order is left with another price.
  claim if succeeds {
    every id, quote in book.sale_of(db, project_id).quotes {
      if book.sale_of(db, project_id).is_open(id) { addendum.is_met_by(quote.offer.lines) }
    }
  }

  // Call dates stay, and the addendum takes the next number and one entry in the history.
  claim if succeeds {
    book.project_of(old db, project_id) is some(was)
      and book.project_of(db, project_id) is some(now)
      and now.next_call == was.next_call
      and now.addendum_count == was.addendum_count + 1
      and book.entry_count(db, project_id) == book.entry_count(old db, project_id) + 1
  }

  var saved = access.project(db, user, seen.value.project_id)
  after = amended(db, user, saved.sale, addendum, tx.now)
  book.keep_replaced(edit db, saved.sale, after)
  saved.latest_addendum = :in_force(replaced_revisions(saved.sale, after))
  saved.sale = after
  saved.addendum_count += 1
  totals = new_totals(db, user, saved.sale)
  issued = IssuedAddendum { number: saved.addendum_count, changes: addendum.changes, totals }
  event = Event { action: :issued_addendum(issued), note: addendum.reason }
  book.save_decision(edit db, edit tx, user, seen, saved, event)
}

// Whether every open quote has taken the addendum, and every other is just marked if it would have.
spec fn is_amended(before: Sale, after: Sale, addendum: Addendum) -> Bool {
  after.outcome == before.outcome and every id: Text {
    match (before.quotes.get(id), after.quotes.get(id)) {
      (some(was), some(now)) => is_quote_amended(was, now, before.is_open(id), addendum)
      (none, none) => true
      else => false
    }
  }
}

spec fn is_quote_amended(was: Quote, now: Quote, is_open: Bool, addendum: Addendum) -> Bool {
  lines = addendum.apply(was.offer.lines, was.revision)
  if lines == was.offer.lines { return now == was }
  if not is_open {
    return now == Quote { ..was, missed_addendum: true, times_missed: now.times_missed }
      and now.times_missed == was.times_missed + 1
  }

  lines == now.offer.lines
    and now.offer.terms == was.offer.terms
    and now.revision == was.revision + 1
    and now.number == was.number
    and now.is_withdrawn == was.is_withdrawn
    and now.missed_addendum == was.missed_addendum
    and now.times_missed == was.times_missed
}

// The sale as the addendum would leave it. This makes all of an addendum's refusals.
fn amended(db: State, user: User, before: Sale, addendum: Addendum, now: Moment) -> Sale {
  claim if succeeds {
    addendum.names_each_part_once() and is_amended(before, result, addendum)
  }

  claim if succeeds { quote_rules.keeps_closed_quotes(before, result) }

  if not before.has_open_quote() {
    fail calls.invalid("This project has no open quote, so it can't take an addendum.")
  }

  addendum.validate(quoted_parts(before))
  var after = copy before
  for id, quote in before.quotes {
    invariant after.outcome == before.outcome
    invariant every other: Text {
      if before.quotes.get(other) is some(was) and not _rest.has(other) {
        after.quotes.get(other) is some(done)
          and is_quote_amended(was, done, before.is_open(other), addendum)
      } else {
        after.quotes.get(other) == before.quotes.get(other)
      }
    }

    if not before.is_open(id) {
      would_change = addendum.apply(quote.offer.lines, quote.revision) != quote.offer.lines
      if would_change { after.quotes[id] = quote.marked() }
      continue
    }

    offer = amended_offer(quote, addendum) catch e {
      name = access.contractor_name(db, user, id)
      fail calls.invalid("The quote for {name} can't take this addendum. {e.message}")
    }

    if offer != quote.offer { after.quotes[id] = quote.revised(offer, user.id, now) }
  }

  if before.quotes.all((id, quote) => after.quotes.get(id)?.offer == quote.offer) {
    fail calls.invalid("That wouldn't change any open quote.")
  }

  after
}

fn amended_offer(quote: Quote, addendum: Addendum) -> Offer {
  lines = addendum.apply(quote.offer.lines, quote.revision)
    else fail calls.invalid("A quantity would be over 1,000,000.")
  offer = Offer { ..quote.offer, lines }
  if offer != quote.offer { offer.validate() }
  offer
}

// The keys of the parts that are on an open quote.
fn quoted_parts(sale: Sale) -> Set<Text> {
  var keys = Set<Text>()
  for id in sale.open_ids() {
    quote = sale.quotes.get(id) else never
    for line in quote.offer.lines { keys.add(pricing.part_key(line.part)) }
  }

  keys
}

// There's one for each open quote.
fn total_changes(db: State, user: User, before: Sale, after: Sale) -> List<TotalChange> {
  before.open_ids().map(id => {
    (was, now) = (before.quote(id), after.quote(id))
    TotalChange {
      contractor: access.contractor_name(db, user, id),
      before: was.total(),
      after: now.total(),
      is_revised: now.revision != was.revision,
    }
  })
}

// What the history gives, which is one for each open quote.
pub fn new_totals(db: State, user: User, sale: Sale) -> List<NewTotal> {
  sale.open_ids().map(id => NewTotal {
    contractor: access.contractor_name(db, user, id),
    total: sale.quote(id).total(),
  })
}

fn replaced_revisions(before: Sale, after: Sale) -> Map<Text, Replaced> {
  claim every id: Text { result.get(id) == replaced_for(before, after, id) }

  var found = Map<Text, Replaced>()
  for id, was in before.quotes {
    invariant every other: Text {
      found.get(other) == if _rest.has(other) { none } else { replaced_for(before, after, other) }
    }

    if after.quotes.get(id)?.revision != was.revision {
      found[id] = Replaced { quote_number: was.number, revision: was.revision }
    }
  }

  found
}

spec fn replaced_for(before: Sale, after: Sale, contractor_id: Str) -> Replaced? {
  was = try before.quotes.get(contractor_id)
  if after.quotes.get(contractor_id)?.revision == was.revision { return none }
  Replaced { quote_number: was.number, revision: was.revision }
}
