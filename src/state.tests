// These tests break each rule on purpose. The mutations never do, so nothing else would notice if a
// rule were weakened or removed.
import time
import ../share/pricing { Price }
import ./addendum { LatestAddendum, Replaced }
import ./book
import ./contractor { ContractorDetails }
import ./helpers/values { march, march_first, order_for, quote_for, sale_at }
import ./project { Event, ProjectDetails }
import ./quote { Quote }
import ./sale { Outcome, Sale }

// Returns the rule that Ann breaks by this edit, in a State whose one project is at `outcome`.
fn broken_by(role: Role, outcome: Outcome, make_edit: fn(edit State)) -> Text? {
  broken_from(role, sale_at(outcome), make_edit)
}

fn broken_from(role: Role, start: Sale, make_edit: fn(edit State)) -> Text? {
  var before = State { last_quote_number: 1001 }
  before.contractors.insert("acme", Contractor { details: ContractorDetails { name: "Acme" } })
  force_at(edit before, start, version: 0)
  broken_after(role, before, make_edit)
}

fn broken_after(role: Role, before: State, make_edit: fn(edit State)) -> Text? {
  var after = copy before, tx = saved_state.fake_tx("ann", march_first, role.rank())
  make_edit(edit after)
  saved_state.run_rules(before, after, edit tx)
  tx.broken_rule.map(broken => Text("{broken.text()}"))
}

// Saves a sale and an entry in the history, with none of the mutations' checks.
fn force(edit current: State, forced: Sale) {
  force_at(edit current, forced, version: current.history.size())
}

fn force_at(edit current: State, forced: Sale, version: Int = 0) {
  current.projects.put("tower", Private(sales_team, Project { ..project_with(forced), version }))

  current.history.put(("tower", "{current.history.size()}"), entry_by("ann"))
}

fn project_with(sale: Sale) -> Project {
  day = order_for(1).date
  details = ProjectDetails { name: "Tower", bid_date: day }
  Project { details, sale, chaser_id: "ann", next_call: day }
}

fn entry_by(user_id: Str) -> Private<HistoryEntry> {
  Private(sales_team, HistoryEntry {
    user_id,
    at: Moment.epoch(),
    event: Event { action: :edited },
  })
}

fn broken_by_move(role: Role, from: Outcome, to: Outcome) -> Text? {
  broken_by(role, from, current => force(edit current, sale_at(to)))
}

test "only a manager can set someone else's name" {
  expect broken_by(:estimator, :bidding, current => current.names.put("ann", "Ann")) is none
  expect broken_by(:estimator, :bidding, current => current.names.put("bo", "Bo")) is not none
  expect broken_by(:manager, :bidding, current => current.names.put("bo", "Bo")) is none
}

fn rename_acme(edit current: State) {
  current.contractors.put("acme", Contractor { details: ContractorDetails { name: "ACME" } })
  current.history.put(("tower", "1"), entry_by("ann"))
}

test "a contractor is never removed" {
  expect broken_by(:estimator, :bidding, rename_acme) is none
  expect broken_by(:admin, :bidding, current => current.contractors.remove("acme")) is not none
}

test "only a manager can rename a winner" {
  won: Outcome = each(:awarded("acme"), :ordered("acme", order_for(1)), :lost("acme", :duplicate))
  expect broken_by(:estimator, won, rename_acme) == "only a manager can rename a winner"
  expect broken_by(:manager, won, rename_acme) is none
  expect broken_by(:estimator, :awarded("birch"), rename_acme) is none
  reachable = Contractor { details: ContractorDetails { name: "Acme", phone: "555-0101" } }
  expect broken_by(:estimator, won, current => current.contractors.put("acme", reachable)) is none
}

test "a contractor's new name is in their projects' history" {
  renamed = Contractor { details: ContractorDetails { name: "Apex" } }
  expect broken_by(
    :admin,
    each(:bidding, :lost(none, :canceled)),
    current => current.contractors.put("acme", renamed),
  ) == "a contractor's new name is in their projects' history"
  expect broken_from(:admin, Sale {}, current => current.contractors.put("acme", renamed)) is none
}

test "a winner stands until a manager reopens the bidding" {
  rule = "a winner stands until a manager reopens the bidding"
  expect broken_by_move(:estimator, :bidding, :awarded("acme")) is none
  expect broken_by_move(each(:estimator, :admin), :awarded("acme"), :awarded("birch")) == rule
  expect broken_by_move(:estimator, :awarded("acme"), :ordered("birch", order_for(1))) == rule
  expect broken_by_move(:estimator, :awarded("acme"), :lost(none, :canceled)) == rule
  expect broken_by_move(:estimator, :awarded("acme"), :bidding) == rule
  expect broken_by(:estimator, :awarded("acme"), current => current.projects.remove("tower"))
    == rule
  expect broken_by_move(:manager, :awarded("acme"), :bidding) is none
}

test "an order stands until a manager cancels it" {
  (rule, ordered) =
    ("an order stands until a manager cancels it", Outcome.ordered("acme", order_for(1)))
  expect broken_by_move(each(:estimator, :admin), ordered, :ordered("acme", order_for(2))) == rule
  expect broken_by_move(:estimator, ordered, :awarded("acme")) == rule
  expect broken_by_move(:manager, ordered, :awarded("acme")) is none
}

// Saves a project with this name at `outcome`, and an entry in its history.
pub fn force_named(edit current: State, id: Str, name: Str, outcome: Outcome) {
  var forced = Project { ..project_with(sale_at(outcome)), version: current.history.size() }
  forced.details.name = name
  current.projects.put(id, Private(sales_team, forced))
  current.history.put((id, "{current.history.size()}"), entry_by("ann"))
}

test "a job never takes a second order, and isn't counted again once it has one" {
  (awarded, ordered) = (Outcome.awarded("acme"), Outcome.ordered("acme", order_for(1)))
  lost = Outcome.lost("acme", :canceled)
  second_order: Text? = "a job never takes a second order"
  counted_again: Text? = "a job that has its order isn't counted again"

  // Tower is at the first outcome. The other project goes from a name and an outcome to being Tower
  // too, at the last.
  rows: List<(Outcome, Str, Outcome, Outcome, Text?)> = [
    (ordered, "Tower", awarded, ordered, second_order),
    (ordered, "Spire", ordered, ordered, second_order),
    (ordered, "Tower", lost, awarded, counted_again),
    (ordered, "Spire", awarded, awarded, counted_again),
    (ordered, "Spire", :bidding, :bidding, counted_again),
    (:bidding, "Spire", ordered, ordered, counted_again),
    (ordered, "Spire", lost, lost, none),
    (lost, "Spire", ordered, ordered, none),
    (ordered, "Tower", ordered, ordered, none),
    (ordered, "Tower", ordered, awarded, none),
    (awarded, "Tower", awarded, ordered, none),
  ]
  (towers, name, from, to, rule) = each(rows)
  var before = State {}
  force_named(edit before, "tower", "Tower", towers)
  force_named(edit before, "other", name, from)
  expect broken_after(:manager, before, current => force_named(edit current, "other", "TOWER", to))
    == rule
}

test "only a manager can change which job was ordered" {
  ordered = Outcome.ordered("acme", order_for(1))
  was = project_with(Sale {}).details
  (details, is_allowed) = each(
    (ProjectDetails { ..was, name: "TOWER" }, false),
    (ProjectDetails { ..was, location: "Dayton" }, false),
    (ProjectDetails { ..was, bid_date: time.Date { year: 2027, month: 3, day: 2 } }, false),
    (ProjectDetails { ..was, notes: "Ships in May.", order_expected: was.bid_date }, true),
  )

  (role, outcome) = (each(Role.estimator, Role.manager), each(ordered, Outcome.awarded("acme")))
  broken = broken_by(role, outcome, current => {
    edited = Project { ..project_with(sale_at(outcome)), details }
    current.projects.put("tower", Private(sales_team, edited))
    current.history.put(("tower", "1"), entry_by("ann"))
  })

  if is_allowed or role is :manager or outcome != ordered {
    expect broken is none
  } else {
    expect broken == "only a manager can change which job was ordered"
  }
}

test "a project is never removed, or put where the sales team can't read it" {
  rule = "a project is never removed"
  start = each(Sale {}, sale_at(:bidding), sale_at(:ordered("acme", order_for(1))))
  is_hidden = each(false, true)
  broken = broken_from(:admin, start, current => {
    force(edit current, start)
    if is_hidden {
      current.projects.put("tower", Private("ann", project_with(start)))
    } else {
      current.projects.remove("tower")
    }
  })

  expect broken == rule
}

test "a project that was closed stays closed until a manager takes that back" {
  rule = "a closed project stays closed until a manager takes that back"
  (unwon, won) = (Outcome.lost(none, :canceled), Outcome.lost("acme", :competitor))
  expect broken_by_move(:estimator, unwon, each(:bidding, :awarded("acme"))) == rule
  expect broken_by_move(:estimator, :lost(none, :duplicate), :bidding) == rule
  expect broken_by_move(:estimator, unwon, :lost(none, :competitor)) == rule
  expect broken_by_move(:estimator, won, :awarded("acme")) == rule
  expect broken_by_move(each(:estimator, :admin), won, :ordered("acme", order_for(1))) == rule
  expect broken_by_move(:admin, unwon, :awarded("acme")) == rule
  expect broken_by_move(:estimator, won, won) is none
  expect broken_by_move(:manager, unwon, :bidding) is none
  expect broken_by_move(:manager, won, :awarded("acme")) is none
}

fn revised_to(price: Price) -> Quote { Quote { ..quote_for(price), revision: 1 } }

test "once there's a winner, only their quote can change" {
  id = each("acme", "birch", "newcomer")
  var changed = sale_at(:awarded("acme"))
  changed.quotes[id] = revised_to(5)
  broken = broken_by(:admin, :awarded("acme"), current => {
    force(edit current, changed)
    book.keep(edit current, quote_for(200))
  })

  if id == "acme" { expect broken is none } else { expect broken == "a closed quote never changes" }
}

test "a decision can't rewrite, withdraw, drop or add a quote on its way" {
  (from, to) = each(
    (Outcome.bidding, Outcome.awarded("acme")),
    (Outcome.bidding, Outcome.lost(none, :canceled)),
    (Outcome.awarded("acme"), Outcome.ordered("acme", order_for(1))),
    (Outcome.awarded("acme"), Outcome.bidding),
  )

  var rewritten = sale_at(to), withdrawn = sale_at(to), dropped = sale_at(to)
  rewritten.quotes[each("acme", "birch", "crest", "newcomer")] = quote_for(5)
  withdrawn.quotes["birch"] = Quote { ..quote_for(100), is_withdrawn: true }
  dropped.quotes.swap_remove("birch")
  for changed in [rewritten, withdrawn, dropped] {
    expect broken_by(:admin, from, current => force(edit current, changed))
      == "a closed quote never changes"
  }

  expect broken_by_move(:admin, from, to) is none
}

test "a withdrawn quote can be restored, and can't be repriced until it is" {
  var restored = sale_at(:bidding), repriced = sale_at(:bidding)
  restored.quotes["crest"] = quote_for(900)
  repriced.quotes["crest"] = Quote { ..quote_for(5), is_withdrawn: each(false, true) }
  expect broken_by(:admin, :bidding, current => force(edit current, restored)) is none
  expect broken_by(:admin, :bidding, current => force(edit current, repriced))
    == "a closed quote never changes"
}

test "a quote that isn't open can be marked as having missed an addendum, and no more" {
  (outcome, id) = each((Outcome.bidding, "crest"), (Outcome.awarded("acme"), "birch"))
  var marked = sale_at(outcome), repriced = sale_at(outcome)
  marked.quotes[id] = Quote { ..marked.quote(id), missed_addendum: true }
  repriced.quotes[id] = Quote { ..marked.quote(id), offer: quote_for(5).offer }
  rule = "a closed quote never changes"
  expect broken_by(:estimator, outcome, current => force(edit current, marked)) is none
  expect broken_by(:admin, outcome, current => force(edit current, repriced)) == rule
  expect broken_from(:admin, marked, current => force(edit current, sale_at(outcome))) == rule

  // Nor does the mark come or go with a decision, or once the project is over.
  lost = Outcome.lost(outcome.winner(), :canceled)
  closed = Sale { ..marked, outcome: lost }
  expect broken_by(:admin, each(outcome, lost), current => force(edit current, closed)) == rule
  expect broken_from(:admin, marked, current => force(edit current, sale_at(lost))) == rule
}

// Adds a second project, whose one quote is this contractor's.
fn add_beside(edit current: State, id: Str, contractor_id: Str, quote: Quote) {
  var sale = Sale {}
  sale.quotes[contractor_id] = quote
  current.projects.put(id, Private(sales_team, Project { ..project_with(sale), version: 1 }))
  current.history.put((id, "0"), entry_by("ann"))
}

test "a quote only leaves a project for another, and arrives as it was" {
  rule = "a quote only leaves a project for another"
  var rest = sale_at(:bidding)
  moved = rest.take_quote("birch")
  rest.outcome = each(:bidding, :lost(none, :duplicate))
  expect broken_by(:admin, :bidding, current => force(edit current, rest)) == rule
  for (contractor_id, arriving, is_allowed) in [
    ("birch", moved, true),
    ("birch", quote_for(5), false),
    ("acme", moved, false),
  ] {
    broken = broken_by(:estimator, :bidding, current => {
      force(edit current, rest)
      add_beside(edit current, "school", contractor_id, arriving)
    })

    if is_allowed { expect broken is none } else { expect broken == rule }
  }
}

test "nor can a quote be lost by putting a new one in its place" {
  var replaced = sale_at(:bidding)
  replaced.quotes["birch"] = Quote { ..quote_for(100), number: 1002 }
  expect broken_by(:admin, :bidding, current => force(edit current, replaced))
    == "a quote only leaves a project for another"
}

test "a quote is never copied, and a new one takes a new number" {
  rule = "a quote is never copied"
  expect broken_by(
    :admin,
    :bidding,
    current => add_beside(edit current, "school", "birch", quote_for(100)),
  ) == rule
  expect broken_by(:admin, :bidding, current => { current.last_quote_number -= 1 }) == rule
  for (number, project_count, is_allowed) in [
    (1002, 1, true), (1002, 2, false), (1001, 1, false), (1003, 1, false),
  ] {
    broken = broken_by(:estimator, :bidding, current => {
      current.last_quote_number += 1
      for i in 0..project_count {
        add_beside(edit current, "school {i}", "delta", Quote { ..quote_for(5), number })
      }
    })

    if is_allowed { expect broken is none } else { expect broken == rule }
  }
}

test "a revision keeps the one that it replaces" {
  original = quote_for(200)
  rows: List<(Quote, Quote?, Bool)> = [
    (revised_to(5), original, true),
    (revised_to(5), none, false),
    (revised_to(5), quote_for(5), false),
    (revised_to(5), Quote { ..original, priced_by: "bo" }, false),
    (revised_to(5), Quote { ..original, number: 1002 }, false),
    (Quote { ..revised_to(5), revision: 2 }, original, false),
    (quote_for(5), original, false),
    (Quote { ..original, priced_at: march_first }, none, false),
  ]
  (saved, kept, is_allowed) = each(rows)
  var changed = sale_at(:bidding)
  changed.quotes["acme"] = saved
  broken = broken_by(:admin, :bidding, current => {
    force(edit current, changed)
    if kept is some(replaced) { book.keep(edit current, replaced) }
  })

  if is_allowed {
    expect broken is none
  } else {
    expect broken == "a revision keeps the one that it replaces"
  }
}

test "a revision that was kept is never changed or lost" {
  var before = State {}
  book.keep(edit before, quote_for(200))
  is_rewritten = each(false, true)
  broken = broken_after(:admin, before, current => {
    current.revisions.remove((1001, 0))
    if is_rewritten { book.keep(edit current, quote_for(5)) }
  })

  expect broken == "a revision that was kept is never changed or lost"
}

// Saves the project with this many addenda, and an entry in its history.
fn force_addenda(
  edit current: State,
  sale: Sale,
  addendum_count: Int,
  latest_addendum: LatestAddendum,
) {
  version = current.history.size()
  forced = Project { ..project_with(sale), version, addendum_count, latest_addendum }
  current.projects.put("tower", Private(sales_team, forced))
  current.history.put(("tower", "{version}"), entry_by("ann"))
}

// An addendum that replaced this revision of these contractors' quotes.
fn in_force(ids: [Str], quote_number: Int = 1001, revision: Int = 0) -> LatestAddendum {
  :in_force(Map.of(ids, id => (Text(id), Replaced { quote_number, revision })))
}

fn sale_with_acme(quote: Quote) -> Sale {
  var sale = sale_at(:bidding)
  sale.quotes["acme"] = quote
  sale
}

test "no addendum is undone twice, or has its number used again" {
  // The project has two addenda, and goes from the first of these to the count and the second.
  rows: List<(LatestAddendum, Int, LatestAddendum, Bool)> = [
    (in_force([]), 2, :undone, true),
    (:undone, 3, in_force([]), true),
    (:unrecorded, 2, :unrecorded, true),
    (:undone, 2, in_force([]), false),
    (:undone, 1, in_force([]), false),
    (in_force([]), 1, :undone, false),
    (in_force([]), 3, :undone, false),
    (in_force([]), 2, in_force(["acme"]), false),
    (:unrecorded, 2, :undone, false),
  ]
  (from, count, to, is_allowed) = each(rows)
  var before = State {}
  force_addenda(edit before, Sale {}, 2, from)
  broken = broken_after(:admin, before, current => force_addenda(edit current, Sale {}, count, to))
  if is_allowed {
    expect broken is none
  } else {
    expect broken == "no addendum is undone twice, or has its number used again"
  }
}

test "an addendum records just the revisions that it replaces" {
  (latest, is_allowed) = each(
    (in_force(["acme"]), true),
    (in_force([]), false),
    (in_force(["acme", "birch"]), false),
    (in_force(["acme", "stranger"]), false),
    (in_force(["acme"], revision: 1), false),
    (in_force(["acme"], quote_number: 1002), false),
  )

  broken = broken_by(:estimator, :bidding, current => {
    force_addenda(edit current, sale_with_acme(revised_to(5)), 1, latest)
    book.keep(edit current, quote_for(200))
  })

  if is_allowed {
    expect broken is none
  } else {
    expect broken == "an addendum records just the revisions that it replaces"
  }
}

test "an undo brings back just the lines that its addendum replaced" {
  (amended, restored) = (revised_to(5), Quote { ..quote_for(200), revision: 2 })
  var with_rival = sale_with_acme(restored)
  with_rival.quotes["birch"] = Quote { ..quote_for(100), is_withdrawn: true }

  // The addendum took Acme from $200 to $5. Each row has their quote now, and the sale afterward.
  rows: List<(Quote, Sale, Bool)> = [
    (amended, sale_with_acme(restored), true),
    (amended, sale_with_acme(amended), false),
    (amended, sale_with_acme(Quote { ..quote_for(199), revision: 2 }), false),
    (amended, with_rival, false),
    (Quote { ..amended, revision: 2 }, sale_with_acme(Quote { ..restored, revision: 3 }), false),
    (Quote { ..amended, number: 1002 }, sale_with_acme(Quote { ..restored, number: 1002 }), false),
  ]
  (quote, undone, is_allowed) = each(rows)
  var before = State {}
  force_addenda(edit before, sale_with_acme(quote), 1, in_force(["acme"]))
  book.keep(edit before, quote_for(200))
  broken = broken_after(:estimator, before, current => {
    force_addenda(edit current, undone, 1, :undone)
    book.keep(edit current, quote)
  })

  if is_allowed {
    expect broken is none
  } else {
    expect broken == "an undo brings back just the lines that its addendum replaced"
  }
}

test "a winner has a quote on the project, and hasn't withdrawn" {
  // A row that was already wrong is left to the invariant.
  wrong = Outcome.awarded(each("crest", "stranger"))
  expect broken_by_move(:admin, each(:bidding, wrong), wrong)
    == "a winner has a quote on the project, and hasn't withdrawn"
}

test "a project's version goes up when its sale changes, and never goes down" {
  rule = "a project's version goes up when its sale changes"
  var repriced = sale_at(:bidding)
  repriced.quotes["acme"] = revised_to(5)
  changed = each(repriced, sale_at(:awarded("acme")))
  for (saved, version, is_allowed) in [
    (changed, 1, true),
    (changed, 0, false),
    (changed, -1, false),
    (sale_at(:bidding), 0, true),
    (sale_at(:bidding), -1, false),
  ] {
    broken = broken_by(:admin, :bidding, current => {
      force_at(edit current, saved, version: version)
      if saved == repriced { book.keep(edit current, quote_for(200)) }
    })

    if is_allowed { expect broken is none } else { expect broken == rule }
  }
}

test "nobody who is disabled is given a project to chase" {
  var tx = saved_state.fake_tx("ann", march_first, Role.manager.rank())
  leaver = members.add_account(edit tx, "bo@example.com", members.no_password(), database).id
  members.disable(edit tx, leaver, members.allowed_by_app(), database)
  (lost, awarded) = (Outcome.lost(none, :canceled), Outcome.awarded("acme"))
  rows: List<(Str, Outcome, Outcome, Bool)> = [
    ("ann", :bidding, :bidding, false),
    (leaver, lost, :bidding, false),
    (leaver, :bidding, awarded, true),
    ("ann", :bidding, lost, true),
  ]
  (chaser_id, from, to, is_allowed) = each(rows)
  var before = State {}
  before.projects.put("tower", Private(sales_team, Project {
    ..project_with(sale_at(from)),
    chaser_id,
  }))

  var after = copy before
  changed = Project { ..project_with(sale_at(to)), chaser_id: leaver, version: 1 }
  after.projects.put("tower", Private(sales_team, changed))
  after.history.put(("tower", "0"), entry_by("ann"))
  saved_state.run_rules(before, after, edit tx)
  broken = tx.broken_rule.map(it => Text("{it.text()}"))
  if is_allowed {
    expect broken is none
  } else {
    expect broken == "nobody who is disabled is given a project to chase"
  }
}

// Saves the project, with its next call this many days ahead.
fn force_call(edit current: State, days: Int) {
  var forced = project_with(Sale {})
  forced.next_call = forced.next_call.plus_days(days) else panic("that's in the calendar")
  current.projects.put("tower", Private(sales_team, forced))
  current.history.put(("tower", "{current.history.size()}"), entry_by("ann"))
}

test "no call is put off to more than 730 days ahead" {
  rows: List<(Int?, Int, Bool)> = [
    (none, 730, true), (none, 731, false), (0, 731, false), (900, 901, false), (900, 899, true),
  ]
  (from, to, is_allowed) = each(rows)
  var before = State {}
  if from is some(days) { force_call(edit before, days) }
  broken = broken_after(:admin, before, current => force_call(edit current, to))
  if is_allowed {
    expect broken is none
  } else {
    expect broken == "no call is put off to more than 730 days ahead"
  }
}

// Saves the project at `outcome`, with its bids due and its next call on these days of March.
fn force_days(edit current: State, outcome: Outcome, bid_day: Int, call_day: Int) {
  var forced = Project { ..project_with(sale_at(outcome)), next_call: march(call_day) }
  forced.details.bid_date = march(bid_day)
  current.projects.put("tower", Private(sales_team, forced))
  current.history.put(("tower", "{current.history.size()}"), entry_by("ann"))
}

test "a call on bid day moves with it until there's a winner, and any other stays" {
  // Bid day moves from the 10th to the 17th. A row gives the call's day, and where it should end
  // up.
  rows: List<(Outcome, Int, Int)> = [
    (:bidding, 10, 17),
    (:lost(none, :canceled), 10, 17),
    (:bidding, 5, 5),
    (:lost(none, :canceled), 5, 5),
    (:awarded("acme"), 10, 10),
    (:lost("acme", :canceled), 10, 10),
    (:ordered("acme", order_for(1)), 10, 10),
  ]

  ((outcome, from, right), to) = (each(rows), each(5, 10, 17))
  var before = State {}
  force_days(edit before, outcome, 10, from)
  broken = broken_after(:manager, before, current => force_days(edit current, outcome, 17, to))
  if to == right {
    expect broken is none
  } else {
    expect broken == "a call moves with bid day just if it's to ask who won that day"
  }
}

test "every change to a project is in its history" {
  broken = broken_by(:admin, :bidding, current => {
    force(edit current, sale_at(:awarded("acme")))
    current.history.remove(("tower", "1"))
  })

  expect broken == "every change to a project is in its history"
}

test "history is only added to, in one's own name" {
  rule = "history is only added to, in one's own name"
  expect broken_by(:admin, :bidding, current => current.history.remove(("tower", "0"))) == rule
  expect broken_by(:admin, :bidding, current => current.history.put(("tower", "1"), entry_by("bo")))
    == rule
}
