// These tests break each rule on purpose. The mutations never do, so nothing else would notice if a
// rule were weakened or removed.
import time
import ../share/pricing { Price }
import ./addendum { LatestAddendum, Replaced }
import ./book
import ./contractor { ContractorDetails }
import ./helpers/forcing { entry_by, force, project_with }
import ./helpers/values { days_ahead, march, march_first, order_for, quote_for, sale_at }
import ./project { ProjectDetails }
import ./quote { Quote }
import ./sale { Outcome, Sale }

// Returns the rule that Ann breaks by this edit, in a State whose one project is at `outcome`.
fn broken_by(role: Role, outcome: Outcome, make_edit: fn(edit State)) -> Text? {
  broken_from(role, sale_at(outcome), make_edit)
}

fn broken_from(role: Role, start: Sale, make_edit: fn(edit State)) -> Text? {
  var before = State { last_quote_number: 1001 }
  before.contractors.insert("acme", Contractor { details: ContractorDetails { name: "Acme" } })
  force(edit before, project_with(start))
  broken_after(role, before, make_edit)
}

fn broken_after(role: Role, before: State, make_edit: fn(edit State)) -> Text? {
  var after = copy before, tx = saved_state.fake_tx("ann", march_first, role.rank())
  make_edit(edit after)
  saved_state.run_rules(before, after, edit tx)
  tx.broken_rule.map(broken => Text("{broken.text()}"))
}

// The same for putting one sale in place of another.
fn broken_by_sale(role: Role, from: Sale, to: Sale) -> Text? {
  broken_from(role, from, current => force(edit current, project_with(to)))
}

fn broken_by_move(role: Role, from: Outcome, to: Outcome) -> Text? {
  broken_by_sale(role, sale_at(from), sale_at(to))
}

test "only a manager can set someone else's name" {
  expect broken_by(:estimator, :bidding, current => current.names.put("ann", "Ann")) is none
  expect broken_by(:estimator, :bidding, current => current.names.put("bo", "Bo")) is not none
  expect broken_by(:manager, :bidding, current => current.names.put("bo", "Bo")) is none
}

fn rename_acme(edit current: State) {
  current.contractors.put("acme", Contractor { details: ContractorDetails { name: "ACME" } })
  current.history.put(("tower", "1"), entry_by("ann"))
}

test "a contractor is never removed" {
  expect broken_by(:estimator, :bidding, rename_acme) is none
  expect broken_by(:admin, :bidding, current => current.contractors.remove("acme")) is not none
}

test "only a manager can rename a winner" {
  won: Outcome = each(:awarded("acme"), :ordered("acme", order_for(1)), :lost("acme", :duplicate))
  expect broken_by(:estimator, won, rename_acme) == "only a manager can rename a winner"
  expect broken_by(:manager, won, rename_acme) is none
  expect broken_by(:estimator, :awarded("birch"), rename_acme) is none
  reachable = Contractor { details: ContractorDetails { name: "Acme", phone: "555-0101" } }
  expect broken_by(:estimator, won, current => current.contractors.put("acme", reachable)) is none
}

test "a contractor's new name is in their projects' history" {
  renamed = Contractor { details: ContractorDetails { name: "Apex" } }
  expect broken_by(
    :admin,
    each(:bidding, :lost(none, :canceled)),
    current => current.contractors.put("acme", renamed),
  ) == "a contractor's new name is in their projects' history"
  expect broken_from(:admin, Sale {}, current => current.contractors.put("acme", renamed)) is none
}

test "a winner stands until a manager reopens the bidding" {
  rule = "a winner stands until a manager reopens the bidding"
  expect broken_by_move(:estimator, :bidding, :awarded("acme")) is none
  expect broken_by_move(each(:estimator, :admin), :awarded("acme"), :awarded("birch")) == rule
  expect broken_by_move(:estimator, :awarded("acme"), :ordered("birch", order_for(1))) == rule
  expect broken_by_move(:estimator, :awarded("acme"), :lost(none, :canceled)) == rule
  expect broken_by_move(:estimator, :awarded("acme"), :bidding) == rule
  expect broken_by(:estimator, :awarded("acme"), current => current.projects.remove("tower"))
    == rule
  expect broken_by_move(:manager, :awarded("acme"), :bidding) is none
}

test "an order stands until a manager cancels it" {
  (rule, ordered) =
    ("an order stands until a manager cancels it", Outcome.ordered("acme", order_for(1)))
  expect broken_by_move(each(:estimator, :admin), ordered, :ordered("acme", order_for(2))) == rule
  expect broken_by_move(:estimator, ordered, :awarded("acme")) == rule
  expect broken_by_move(:manager, ordered, :awarded("acme")) is none
}

test "a job never takes a second order, and isn't counted again once it has one" {
  (awarded, ordered) = (Outcome.awarded("acme"), Outcome.ordered("acme", order_for(1)))
  lost = Outcome.lost("acme", :canceled)
  second_order: Text? = "a job never takes a second order"
  counted_again: Text? = "a job that has its order isn't counted again"

  // Tower is at the first outcome. The other project goes from a name and an outcome to being Tower
  // too, at the last.
  rows: List<(Outcome, Str, Outcome, Outcome, Text?)> = [
    (ordered, "Tower", awarded, ordered, second_order),
    (ordered, "Spire", ordered, ordered, second_order),
    (ordered, "Tower", lost, awarded, counted_again),
    (ordered, "Spire", awarded, awarded, counted_again),
    (ordered, "Spire", :bidding, :bidding, counted_again),
    (:bidding, "Spire", ordered, ordered, counted_again),
    (ordered, "Spire", lost, lost, none),
    (lost, "Spire", ordered, ordered, none),
    (ordered, "Tower", ordered, ordered, none),
    (ordered, "Tower", ordered, awarded, none),
    (awarded, "Tower", awarded, ordered, none),
  ]
  (towers, name, from, to, rule) = each(rows)
  var before = State {}
  force(edit before, project_with(sale_at(towers)))
  force(edit before, project_with(sale_at(from), name: name), id: "other")
  renamed = project_with(sale_at(to), name: "TOWER")
  expect broken_after(:manager, before, current => force(edit current, renamed, id: "other"))
    == rule
}

test "only a manager can change which job was ordered" {
  ordered = Outcome.ordered("acme", order_for(1))
  was = project_with(Sale {}).details
  (details, is_allowed) = each(
    (ProjectDetails { ..was, name: "TOWER" }, false),
    (ProjectDetails { ..was, location: "Dayton" }, false),
    (ProjectDetails { ..was, bid_date: time.Date { year: 2027, month: 3, day: 2 } }, false),
    (ProjectDetails { ..was, notes: "Ships in May.", order_expected: was.bid_date }, true),
  )

  (role, outcome) = (each(Role.estimator, Role.manager), each(ordered, Outcome.awarded("acme")))
  edited = Project { ..project_with(sale_at(outcome)), details }
  broken = broken_by(role, outcome, current => force(edit current, edited))
  if is_allowed or role is :manager or outcome != ordered {
    expect broken is none
  } else {
    expect broken == "only a manager can change which job was ordered"
  }
}

test "a project is never removed, or put where the sales team can't read it" {
  rule = "a project is never removed"
  start = each(Sale {}, sale_at(:bidding), sale_at(:ordered("acme", order_for(1))))
  is_hidden = each(false, true)
  broken = broken_from(:admin, start, current => {
    force(edit current, project_with(start))
    if is_hidden {
      current.projects.put("tower", Private("ann", project_with(start)))
    } else {
      current.projects.remove("tower")
    }
  })

  expect broken == rule
}

test "a project that was closed stays closed until a manager takes that back" {
  rule = "a closed project stays closed until a manager takes that back"
  (unwon, won) = (Outcome.lost(none, :canceled), Outcome.lost("acme", :competitor))
  expect broken_by_move(:estimator, unwon, each(:bidding, :awarded("acme"))) == rule
  expect broken_by_move(:estimator, :lost(none, :duplicate), :bidding) == rule
  expect broken_by_move(:estimator, unwon, :lost(none, :competitor)) == rule
  expect broken_by_move(:estimator, won, :awarded("acme")) == rule
  expect broken_by_move(each(:estimator, :admin), won, :ordered("acme", order_for(1))) == rule
  expect broken_by_move(:admin, unwon, :awarded("acme")) == rule
  expect broken_by_move(:estimator, won, won) is none
  expect broken_by_move(:manager, unwon, :bidding) is none
  expect broken_by_move(:manager, won, :awarded("acme")) is none
}

fn revised_to(price: Price) -> Quote { Quote { ..quote_for(price), revision: 1 } }

test "once there's a winner, only their quote can change" {
  id = each("acme", "birch", "newcomer")
  var changed = sale_at(:awarded("acme"))
  changed.quotes[id] = revised_to(5)
  broken = broken_by(:admin, :awarded("acme"), current => {
    force(edit current, project_with(changed))
    book.keep(edit current, quote_for(200))
  })

  if id == "acme" { expect broken is none } else { expect broken == "a closed quote never changes" }
}

test "a decision can't rewrite, withdraw, drop or add a quote on its way" {
  (from, to) = each(
    (Outcome.bidding, Outcome.awarded("acme")),
    (Outcome.bidding, Outcome.lost(none, :canceled)),
    (Outcome.awarded("acme"), Outcome.ordered("acme", order_for(1))),
    (Outcome.awarded("acme"), Outcome.bidding),
  )

  var rewritten = sale_at(to), withdrawn = sale_at(to), dropped = sale_at(to)
  rewritten.quotes[each("acme", "birch", "crest", "newcomer")] = quote_for(5)
  withdrawn.quotes["birch"] = Quote { ..quote_for(100), is_withdrawn: true }
  dropped.quotes.swap_remove("birch")
  for changed in [rewritten, withdrawn, dropped] {
    expect broken_by_sale(:admin, sale_at(from), changed) == "a closed quote never changes"
  }

  expect broken_by_move(:admin, from, to) is none
}

test "a withdrawn quote can be restored, and can't be repriced until it is" {
  var restored = sale_at(:bidding), repriced = sale_at(:bidding)
  restored.quotes["crest"] = quote_for(900)
  repriced.quotes["crest"] = Quote { ..quote_for(5), is_withdrawn: each(false, true) }
  expect broken_by_sale(:admin, sale_at(:bidding), restored) is none
  expect broken_by_sale(:admin, sale_at(:bidding), repriced) == "a closed quote never changes"
}

test "a quote that isn't open can be marked as having missed an addendum, and no more" {
  (outcome, id) = each((Outcome.bidding, "crest"), (Outcome.awarded("acme"), "birch"))
  var marked = sale_at(outcome), repriced = sale_at(outcome)
  marked.quotes[id] = Quote { ..marked.quote(id), missed_addendum: true }
  repriced.quotes[id] = Quote { ..marked.quote(id), offer: quote_for(5).offer }
  rule = "a closed quote never changes"
  expect broken_by_sale(:estimator, sale_at(outcome), marked) is none
  expect broken_by_sale(:admin, sale_at(outcome), repriced) == rule
  expect broken_by_sale(:admin, marked, sale_at(outcome)) == rule

  // Nor does the mark come or go with a decision, or once the project is over.
  lost = Outcome.lost(outcome.winner(), :canceled)
  closed = Sale { ..marked, outcome: lost }
  expect broken_by_sale(:admin, sale_at(each(outcome, lost)), closed) == rule
  expect broken_by_sale(:admin, marked, sale_at(lost)) == rule
}

fn project_quoting(contractor_id: Str, quote: Quote) -> Project {
  var sale = Sale {}
  sale.quotes[contractor_id] = quote
  project_with(sale)
}

test "a quote only leaves a project for another, and arrives as it was" {
  rule = "a quote only leaves a project for another"
  var rest = sale_at(:bidding)
  moved = rest.take_quote("birch")
  rest.outcome = each(:bidding, :lost(none, :duplicate))
  expect broken_by_sale(:admin, sale_at(:bidding), rest) == rule
  for (contractor_id, arriving, is_allowed) in [
    ("birch", moved, true),
    ("birch", quote_for(5), false),
    ("acme", moved, false),
  ] {
    broken = broken_by(:estimator, :bidding, current => {
      force(edit current, project_with(rest))
      force(edit current, project_quoting(contractor_id, arriving), id: "school")
    })

    if is_allowed { expect broken is none } else { expect broken == rule }
  }
}

test "nor can a quote be lost by putting a new one in its place" {
  var replaced = sale_at(:bidding)
  replaced.quotes["birch"] = Quote { ..quote_for(100), number: 1002 }
  expect broken_by_sale(:admin, sale_at(:bidding), replaced)
    == "a quote only leaves a project for another"
}

test "a quote is never copied, and a new one takes a new number" {
  rule = "a quote is never copied"
  school = project_quoting("birch", quote_for(100))
  expect broken_by(:admin, :bidding, current => force(edit current, school, id: "school")) == rule
  expect broken_by(:admin, :bidding, current => { current.last_quote_number -= 1 }) == rule
  for (number, project_count, is_allowed) in [
    (1002, 1, true), (1002, 2, false), (1001, 1, false), (1003, 1, false),
  ] {
    broken = broken_by(:estimator, :bidding, current => {
      current.last_quote_number += 1
      quoted = project_quoting("delta", Quote { ..quote_for(5), number })
      for i in 0..project_count { force(edit current, quoted, id: "school {i}") }
    })

    if is_allowed { expect broken is none } else { expect broken == rule }
  }
}

test "a revision keeps the one that it replaces" {
  original = quote_for(200)
  rows: List<(Quote, Quote?, Bool)> = [
    (revised_to(5), original, true),
    (revised_to(5), none, false),
    (revised_to(5), quote_for(5), false),
    (revised_to(5), Quote { ..original, priced_by: "bo" }, false),
    (revised_to(5), Quote { ..original, number: 1002 }, false),
    (Quote { ..revised_to(5), revision: 2 }, original, false),
    (quote_for(5), original, false),
    (Quote { ..original, priced_at: march_first }, none, false),
  ]
  (saved, kept, is_allowed) = each(rows)
  var changed = sale_at(:bidding)
  changed.quotes["acme"] = saved
  broken = broken_by(:admin, :bidding, current => {
    force(edit current, project_with(changed))
    if kept is some(replaced) { book.keep(edit current, replaced) }
  })

  if is_allowed {
    expect broken is none
  } else {
    expect broken == "a revision keeps the one that it replaces"
  }
}

test "a revision that was kept is never changed or lost" {
  var before = State {}
  book.keep(edit before, quote_for(200))
  is_rewritten = each(false, true)
  broken = broken_after(:admin, before, current => {
    current.revisions.remove((1001, 0))
    if is_rewritten { book.keep(edit current, quote_for(5)) }
  })

  expect broken == "a revision that was kept is never changed or lost"
}

fn with_addenda(sale: Sale, addendum_count: Int, latest_addendum: LatestAddendum) -> Project {
  Project { ..project_with(sale), addendum_count, latest_addendum }
}

// An addendum that replaced this revision of these contractors' quotes.
fn in_force(ids: [Str], quote_number: Int = 1001, revision: Int = 0) -> LatestAddendum {
  :in_force(Map.of(ids, id => (Text(id), Replaced { quote_number, revision })))
}

fn sale_with_acme(quote: Quote) -> Sale {
  var sale = sale_at(:bidding)
  sale.quotes["acme"] = quote
  sale
}

test "no addendum is undone twice, or has its number used again" {
  // The project has two addenda, and goes from the first of these to the count and the second.
  rows: List<(LatestAddendum, Int, LatestAddendum, Bool)> = [
    (in_force([]), 2, :undone, true),
    (:undone, 3, in_force([]), true),
    (:unrecorded, 2, :unrecorded, true),
    (:undone, 2, in_force([]), false),
    (:undone, 1, in_force([]), false),
    (in_force([]), 1, :undone, false),
    (in_force([]), 3, :undone, false),
    (in_force([]), 2, in_force(["acme"]), false),
    (:unrecorded, 2, :undone, false),
  ]
  (from, count, to, is_allowed) = each(rows)
  var before = State {}
  force(edit before, with_addenda(Sale {}, 2, from))
  broken =
    broken_after(:admin, before, current => force(edit current, with_addenda(Sale {}, count, to)))
  if is_allowed {
    expect broken is none
  } else {
    expect broken == "no addendum is undone twice, or has its number used again"
  }
}

test "an addendum records just the revisions that it replaces" {
  (latest, is_allowed) = each(
    (in_force(["acme"]), true),
    (in_force([]), false),
    (in_force(["acme", "birch"]), false),
    (in_force(["acme", "stranger"]), false),
    (in_force(["acme"], revision: 1), false),
    (in_force(["acme"], quote_number: 1002), false),
  )

  broken = broken_by(:estimator, :bidding, current => {
    force(edit current, with_addenda(sale_with_acme(revised_to(5)), 1, latest))
    book.keep(edit current, quote_for(200))
  })

  if is_allowed {
    expect broken is none
  } else {
    expect broken == "an addendum records just the revisions that it replaces"
  }
}

test "an undo brings back just the lines that its addendum replaced" {
  (amended, restored) = (revised_to(5), Quote { ..quote_for(200), revision: 2 })
  var with_rival = sale_with_acme(restored)
  with_rival.quotes["birch"] = Quote { ..quote_for(100), is_withdrawn: true }

  // The addendum took Acme from $200 to $5. Each row has their quote now, and the sale afterward.
  rows: List<(Quote, Sale, Bool)> = [
    (amended, sale_with_acme(restored), true),
    (amended, sale_with_acme(amended), false),
    (amended, sale_with_acme(Quote { ..quote_for(199), revision: 2 }), false),
    (amended, with_rival, false),
    (Quote { ..amended, revision: 2 }, sale_with_acme(Quote { ..restored, revision: 3 }), false),
    (Quote { ..amended, number: 1002 }, sale_with_acme(Quote { ..restored, number: 1002 }), false),
  ]
  (quote, undone, is_allowed) = each(rows)
  var before = State {}
  force(edit before, with_addenda(sale_with_acme(quote), 1, in_force(["acme"])))
  book.keep(edit before, quote_for(200))
  broken = broken_after(:estimator, before, current => {
    force(edit current, with_addenda(undone, 1, :undone))
    book.keep(edit current, quote)
  })

  if is_allowed {
    expect broken is none
  } else {
    expect broken == "an undo brings back just the lines that its addendum replaced"
  }
}

test "a winner has a quote on the project, and hasn't withdrawn" {
  // A row that was already wrong is left to the invariant.
  wrong = Outcome.awarded(each("crest", "stranger"))
  expect broken_by_move(:admin, each(:bidding, wrong), wrong)
    == "a winner has a quote on the project, and hasn't withdrawn"
}

test "a project's version goes up when its sale changes, and never goes down" {
  rule = "a project's version goes up when its sale changes"
  var repriced = sale_at(:bidding)
  repriced.quotes["acme"] = revised_to(5)
  changed = each(repriced, sale_at(:awarded("acme")))
  for (saved, version, is_allowed) in [
    (changed, 1, true),
    (changed, 0, false),
    (changed, -1, false),
    (sale_at(:bidding), 0, true),
    (sale_at(:bidding), -1, false),
  ] {
    broken = broken_by(:admin, :bidding, current => {
      force(edit current, project_with(saved), version: version)
      if saved == repriced { book.keep(edit current, quote_for(200)) }
    })

    if is_allowed { expect broken is none } else { expect broken == rule }
  }
}

test "nobody who is disabled is given a project to chase" {
  var tx = saved_state.fake_tx("ann", march_first, Role.manager.rank())
  leaver = members.add_account(edit tx, "bo@example.com", members.no_password(), database).id
  members.disable(edit tx, leaver, members.allowed_by_app(), database)
  (lost, awarded) = (Outcome.lost(none, :canceled), Outcome.awarded("acme"))
  rows: List<(Str, Outcome, Outcome, Bool)> = [
    ("ann", :bidding, :bidding, false),
    (leaver, lost, :bidding, false),
    (leaver, :bidding, awarded, true),
    ("ann", :bidding, lost, true),
  ]
  (chaser_id, from, to, is_allowed) = each(rows)
  var before = State {}
  force(edit before, Project { ..project_with(sale_at(from)), chaser_id })
  var after = copy before
  force(edit after, Project { ..project_with(sale_at(to)), chaser_id: leaver })
  saved_state.run_rules(before, after, edit tx)
  broken = tx.broken_rule.map(it => Text("{it.text()}"))
  if is_allowed {
    expect broken is none
  } else {
    expect broken == "nobody who is disabled is given a project to chase"
  }
}

test "no call is put off to more than 730 days ahead" {
  rows: List<(Int?, Int, Bool)> = [
    (none, 730, true), (none, 731, false), (0, 731, false), (900, 901, false), (900, 899, true),
  ]
  (from, to, is_allowed) = each(rows)
  var before = State {}
  if from is some(days) {
    force(edit before, project_with(Sale {}, next_call: days_ahead(days)))
  }

  put_off = project_with(Sale {}, next_call: days_ahead(to))
  broken = broken_after(:admin, before, current => force(edit current, put_off))
  if is_allowed {
    expect broken is none
  } else {
    expect broken == "no call is put off to more than 730 days ahead"
  }
}

test "a call on bid day moves with it until there's a winner, and any other stays" {
  // Bid day moves from the 10th to the 17th. A row gives the call's day, and where it should end
  // up.
  rows: List<(Outcome, Int, Int)> = [
    (:bidding, 10, 17),
    (:lost(none, :canceled), 10, 17),
    (:bidding, 5, 5),
    (:lost(none, :canceled), 5, 5),
    (:awarded("acme"), 10, 10),
    (:lost("acme", :canceled), 10, 10),
    (:ordered("acme", order_for(1)), 10, 10),
  ]

  ((outcome, from, right), to) = (each(rows), each(5, 10, 17))
  var before = State {}
  force(edit before, project_with(sale_at(outcome), bid_date: march(10), next_call: march(from)))
  moved = project_with(sale_at(outcome), bid_date: march(17), next_call: march(to))
  broken = broken_after(:manager, before, current => force(edit current, moved))
  if to == right {
    expect broken is none
  } else {
    expect broken == "a call moves with bid day just if it's to ask who won that day"
  }
}

test "every change to a project is in its history" {
  broken = broken_by(:admin, :bidding, current => {
    force(edit current, project_with(sale_at(:awarded("acme"))))
    current.history.remove(("tower", "1"))
  })

  expect broken == "every change to a project is in its history"
}

test "history is only added to, in one's own name" {
  rule = "history is only added to, in one's own name"
  expect broken_by(:admin, :bidding, current => current.history.remove(("tower", "0"))) == rule
  expect broken_by(:admin, :bidding, current => current.history.put(("tower", "1"), entry_by("bo")))
    == rule
}
