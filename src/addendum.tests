import ./helpers/values { addendum_of, adding, offer_of, removing, replacing, repricing }

fn applied(changes: List<Change>, rows: [(Str, Quantity, Price)]) -> List<Text>? {
  lines = try addendum_of(changes).apply(offer_of(rows).lines, 0)
  lines.map(it => Text("{it.quantity} {it.part} {it.unit_price} {it.description}".trim()))
}

test "each kind of change does what it says, however the part is spelled" {
  rows: List<(Str, Quantity, Price)> = [("fd\u{2011}1 ", 10, 100), ("LV-2", 4, 50)]
  expect applied([repricing("lv-2", 45)], rows) == ["10 fd\u{2011}1  100.00", "4 LV-2 45.00"]
  expect applied([removing("FD-1"), adding(5, "GR-4", 20), adding(6, "lv-2", 60)], rows)
    == ["4 LV-2 60.00", "5 GR-4 20.00 Added"]
  expect applied([replacing("FD-1", "FD-9", 120)], rows)
    == ["10 FD-9 120.00 Substituted", "4 LV-2 50.00"]
  expect applied([replacing("FD-1", "lv-2", 70)], rows) == ["14 LV-2 70.00 Substituted"]
  expect applied([replacing("FD-1", "LV-2", 70)], rows[1..]) == ["4 LV-2 70.00 Substituted"]
}

test "quantities aren't added up past their limit" {
  merging: List<Change> = [replacing("A", "B", 1)]
  expect applied(merging, [("A", 999_999, 1), ("B", 1, 1)]) == ["1000000 B 1.00 Substituted"]
  expect applied(merging, [("A", 999_999, 1), ("B", 2, 1)]) is none
}

test "a new line takes no id that the quote has, or that an earlier addendum gave" {
  lines = offer_of([("A", 1, 1)]).lines.map(line => Line { ..line, id: each(0, -1, -201) })
  first = addendum_of([removing("A"), adding(1, "B", 1)]).apply(lines, 0) else panic("it fits")
  second = addendum_of([removing("B"), adding(1, "C", 1)]).apply(first, 1) else panic("it fits")
  expect lines[0].id != first[0].id and first[0].id != second[0].id
}

fn refusal(changes: List<Change>) -> Text? {
  addendum_of(changes).validate(Set.of(["A", "B"].map(pricing.part_key))) catch e {
    return e.message
  }

  none
}

test "an addendum has 1 to 200 changes, names each part once, and only adds an unquoted one" {
  expect refusal(List.filled_by(each(1, 200), i => adding(1, "P-{i}", 1))) is none
  expect refusal([]) == "An addendum needs at least one change."
  expect refusal(List.filled_by(201, i => adding(1, "P-{i}", 1)))
    == "An addendum can have up to 200 changes."

  twice: List<List<Change>> = [
    [repricing("A", 1), removing("a")],
    [adding(1, "Z", 1), adding(1, "z", 1)],
    [replacing("A", "a", 1)],
    [replacing("A", "Z", 1), replacing("B", "Z", 1)],
    [replacing("A", "B", 1), repricing("B", 1)],
    [adding(1, "Z", 1), replacing("A", "Z", 1)],
  ]
  for changes in twice {
    expect refusal(changes) == "That part is already named in this addendum."
  }

  for change in [repricing("Z", 1), removing("Z"), replacing("Z", "A", 1)] {
    expect refusal([change]) == "Z isn't on any open quote."
  }
}

// ## A plain model
// It works out each line by itself from the ticket's words, where the code makes one change after
// another. Parts are numbers here, and an addendum spells them in another case.

type Part = Int where 0 <= it <= 5
type Small = Int where 1 <= it <= 9
type Plan = reprice(Part, Small) | add(Part, Small, Small) | remove(Part) | swap(Part, Part, Small)

data Row { part: Part, quantity: Int, price: Int, description: Text }

fn Plan.parts(self) -> List<Part> {
  match self {
    :reprice(part, _) | :add(part, _, _) | :remove(part) => [part]
    :swap(from, to, _) => [from, to]
  }
}

fn modeled(rows: [Row], plans: [Plan]) -> List<Row> {
  var after = List<Row>()
  for row in rows {
    match plans.first_where(it => it.parts().has(row.part)) {
      none => after.push(row)
      some(:reprice(_, price) | :add(_, _, price)) => after.push(Row { ..row, price })
      some(:remove(_)) => {}
      some(:swap(from, to, price)) => {
        if row.part == from and rows.any(it => it.part == to) { continue }
        quantity = rows.filter(it => it.part == from or it.part == to).sum(it => it.quantity)
        after.push(Row { part: to, quantity, price, description: "Substituted" })
      }
    }
  }

  for plan in plans {
    if plan is :add(part, quantity, price) and not rows.any(it => it.part == part) {
      after.push(Row { part, quantity, price, description: "Added" })
    }
  }

  after
}

fn Plan.change(self) -> Change {
  match self {
    :reprice(part, cents) => repricing("p{part}", Price.units(cents))
    :add(part, quantity, cents) => adding(quantity, "p{part}", Price.units(cents))
    :remove(part) => removing("p{part}")
    :swap(from, to, cents) => replacing("p{from}", "p{to}", Price.units(cents))
  }
}

test "an addendum agrees with a plain model" (quoted: [(Part, Small, Small); 5], drawn: [Plan; 5]) {
  var rows = List<Row>(), lines = List<Line>(), plans = List<Plan>()
  for id, (part, quantity, cents) in quoted {
    if rows.any(it => it.part == part) { continue }
    rows.push(Row { part, quantity, price: cents, description: "" })
    lines.push(Line { id: -id, part: "P{part}", quantity, unit_price: Price.units(cents) })
  }

  // An addendum that names a part twice is refused before it's applied.
  for plan in drawn {
    named = plans.flat_map(it => it.parts()) + plan.parts()
    if Set.of(named).size == named.size { plans.push(plan) }
  }

  after = addendum_of(plans.map(it => it.change())).apply(lines, 0) else panic("these are small")
  expect after.map(
    it => (it.part.upper_ascii(), Int(it.quantity), it.unit_price.units, Text(it.description))
  ) == modeled(rows, plans).map(it => (Text("P{it.part}"), it.quantity, it.price, it.description))
  expect Set.of(after.map(it => it.id)).size == after.size
}
