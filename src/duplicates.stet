// A building that's entered twice is counted twice. These exports help to notice that, and mend it.
import calls { Seen }
import time
import server/backend { Tx, User }
import ./access
import ./book
import ./likeness { Site }
import ./project { building_at, Event, Project, Standing }
import ./projects { ListedProject }
import ./state { State }
import ./twins
import ./texts { ShortText }

// Each kind has its own limit, so that neither can crowd out the other. An order for the very
// building is shown even past the limit.
const max_under_way = 4
const max_over = 2

data Lookalike { listed: ListedProject, score: Int, is_ordered_twin: Bool }

// The projects that may be this building. Those under way come first, and then those that are
// over, since a request can come late. Of each, the likeliest and then the newest is first.
export query lookalikes(
  user: User,
  db: State,
  name: ShortText,
  location: ShortText,
) -> List<ListedProject> {
  var under_way = List<ListedProject>(), over = List<ListedProject>()
  for found in take ranked_lookalikes(db, user, Site { name, location }) {
    if found.listed.stage is :bidding | :awarded {
      if under_way.size < max_under_way { under_way.push(found.listed) }
    } else if over.size < max_over or found.is_ordered_twin {
      over.push(found.listed)
    }
  }

  under_way + over
}

fn ranked_lookalikes(db: State, user: User, wanted: Site) -> List<Lookalike> {
  building = building_at(wanted.name, wanted.location)
  var found = List<Lookalike>()
  for id in access.project_ids(db, user) {
    saved = access.project(db, user, id)
    score =
      likeness.score(wanted, Site { name: saved.details.name, location: saved.details.location })
    if score == 0 { continue }
    found.push(Lookalike {
      listed: projects.listed(db, user, id, saved),
      score,
      is_ordered_twin: twins.is_ordered_twin(saved, building),
    })
  }

  found.reversed().sorted_by(it => -it.score)
}

pub data OrderedTwin { key id: Text, name: Text, bid_date: time.Date }

// The other projects that have this name and address and their order, whatever their bid date.
export query ordered_twins(
  user: User,
  db: State,
  project_id: Text,
  name: ShortText,
  location: ShortText,
) -> List<OrderedTwin> {
  claim if succeeds {
    every id: Text {
      result.any(twin => twin.id == id)
        == (id != project_id and has_order_for(db, id, name, location))
    }
  }

  building = building_at(name, location)
  var found = List<OrderedTwin>()
  ids = access.project_ids(db, user)
  for id in ids {
    invariant every done: Text {
      found.any(twin => twin.id == done)
        == (not _rest.has(done) and done != project_id and has_order_for(db, done, name, location))
    }

    other = access.project(db, user, id)
    if id != project_id and twins.is_ordered_twin(other, building) {
      found.push(OrderedTwin { id, name: other.details.name, bid_date: other.details.bid_date })
    }
  }

  found
}

spec fn has_order_for(db: State, project_id: Str, name: Str, location: Str) -> Bool {
  book.project_of(db, project_id) is some(saved)
    and saved.sale.outcome is :ordered(_, _)
    and saved.details.building() == building_at(name, location)
}

// For a quote that was attached to the wrong project.
export mutation move_quote(
  user: User,
  edit db: State,
  edit tx: Tx,
  seen: Seen<Standing>,
  contractor_id: Text,
  target_id: Text,
) {
  spec source_id = seen.value.project_id
  claim if succeeds { book.is_current(old db, seen) }
  claim if succeeds {
    book.sale_of(old db, source_id).quotes.get(contractor_id) is some(quote)
      and book.sale_of(db, target_id).quotes.get(contractor_id) == quote
      and not book.sale_of(db, source_id).quotes.has(contractor_id)
  }

  var source = access.project(db, user, seen.value.project_id)
  var target = target_for(db, user, seen.value.project_id, target_id)
  moved = source.sale.take_quote(contractor_id)
  target.sale.add_quote(contractor_id, moved)

  note: Text = "{moved.label()} for {access.contractor_name(db, user, contractor_id)}"
  leaving = Event { action: :moved_out, subject: target.details.name, note }
  arriving = Event { action: :moved_in, subject: source.details.name, note }
  book.save_decision(edit db, edit tx, user, seen, source, leaving)
  book.save(edit db, edit tx, user, target_id, target, arriving)
}

// The duplicate is closed and not removed, so it keeps its history, and any quote for a contractor
// who already has one on the target.
export mutation merge(
  user: User,
  edit db: State,
  edit tx: Tx,
  seen: Seen<Standing>,
  target_id: Text,
) {
  spec source_id = seen.value.project_id
  claim if succeeds { book.is_current(old db, seen) }

  // The duplicate is no longer counted or chased, and none of its contractors is left behind.
  claim if succeeds {
    book.sale_of(db, source_id).outcome is :lost(none, :duplicate)
  }

  claim if succeeds {
    every id, _ in book.sale_of(old db, source_id).quotes {
      book.sale_of(db, target_id).quotes.has(id)
    }
  }

  // Whoever was counted and chased on either of them still is, and nobody else.
  claim if succeeds {
    every id: Text {
      book.sale_of(db, target_id).is_open(id)
        == (book.sale_of(old db, source_id).is_open(id)
          or book.sale_of(old db, target_id).is_open(id))
    }
  }

  var source = access.project(db, user, seen.value.project_id)
  var target = target_for(db, user, seen.value.project_id, target_id)
  source.sale.check_bidding()
  check_no_bidder_is_dropped(db, user, source, target)
  source.sale.merge_into(edit target.sale)
  target.next_call = min(target.next_call, source.next_call)

  leaving = Event { action: :merged_out, subject: target.details.name }
  arriving = Event { action: :merged_in, subject: source.details.name, note: source.details.notes }
  book.save_decision(edit db, edit tx, user, seen, source, leaving)
  book.save(edit db, edit tx, user, target_id, target, arriving)
}

// Someone who was quoted on both keeps the target's quote, so it mustn't be a withdrawn one while
// they're bidding on the source. Only a person can tell which of the two is out of date.
fn check_no_bidder_is_dropped(db: State, user: User, source: Project, target: Project) {
  for id, kept in target.sale.quotes {
    if kept.is_withdrawn and source.sale.has_bidder(id) {
      name = access.contractor_name(db, user, id)
      fail calls.invalid(
        "{name} is bidding here, but has withdrawn from {target.details.name}. Restore that quote or withdraw this one, and then merge."
      )
    }
  }
}

fn target_for(db: State, user: User, source_id: Str, target_id: Str) -> Project {
  if target_id == source_id { fail calls.invalid("Choose a different project.") }
  target = access.project(db, user, target_id)
  if target.sale.outcome is not :bidding {
    fail calls.invalid(
      "{target.details.name} is no longer out to bid, so it can't take more quotes."
    )
  }

  target
}
