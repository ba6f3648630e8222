// An addendum is a change of plans, which is made to all of a project's open quotes at once. This
// file says what it does to one quote's lines.
import calls
import ../share/pricing { Description, Line, PartNumber, Price, Quantity, Usd }
import ./texts { Explanation }

const max_changes = 200

pub data Addition { description: Description = "", quantity: Quantity, unit_price: Price }

pub data Substitute { part: PartNumber, description: Description = "", unit_price: Price }

pub type ChangeKind = reprice(Price) | add(Addition) | remove | substitute(Substitute)

// `id` only tells the rows of the form apart.
pub data Change { key id: Int, part: PartNumber, kind: ChangeKind }

pub data Addendum { reason: Explanation, changes: List<Change> }

// What the history keeps of an addendum, besides its reason. Each contractor is given by the name
// that they had at the time.
pub data IssuedAddendum { number: Int, changes: List<Change>, totals: List<NewTotal> }

pub data NewTotal { contractor: Text, total: Usd }

// The same for an undo.
pub data UndoneAddendum { number: Int, totals: List<NewTotal> }

// What a project knows of its latest addendum. Until that's undone, it has the revisions that the
// addendum replaced, by contractor id. An earlier release didn't record those.
pub type LatestAddendum = unrecorded | in_force(replaced: Map<Text, Replaced>) | undone

// Where to find a revision among those that are kept.
pub data Replaced { quote_number: Int, revision: Int }

// Whether the change is about the part with this key.
spec fn Change.names(self, key: Str) -> Bool {
  pricing.part_key(@part) == key
    or (@kind is :substitute(new) and pricing.part_key(new.part) == key)
}

pub spec fn Addendum.names_each_part_once(self) -> Bool {
  every i, a in @changes {
    every j, b in @changes {
      every key: Text { i == j or not a.names(key) or not b.names(key) }
    }
  }
}

// Whether this line has the change's price, if it's for the part that the change prices.
pub spec fn Change.is_met_by(self, line: Line) -> Bool {
  key = pricing.part_key(line.part)
  match @kind {
    :reprice(price) => key != pricing.part_key(@part) or line.unit_price == price
    :add(new) => key != pricing.part_key(@part) or line.unit_price == new.unit_price
    :remove => true
    :substitute(new) => key != pricing.part_key(new.part) or line.unit_price == new.unit_price
  }
}

pub spec fn Addendum.is_met_by(self, lines: [Line]) -> Bool {
  every change in @changes {
    every line in lines { change.is_met_by(line) }
  }
}

// Refuses changes that don't make an addendum together, or that are about parts which aren't among
// the `quoted` keys.
pub fn Addendum.validate(self, quoted: Set<Text>) {
  claim if succeeds { @names_each_part_once() }

  if @changes.is_empty() { fail calls.invalid("An addendum needs at least one change.") }
  if @changes.size > max_changes {
    fail calls.invalid("An addendum can have up to {max_changes} changes.")
  }

  var named = Set<Text>()
  for i, change in @changes {
    invariant every j in 0..i {
      every key: Text {
        if @changes[j].names(key) { named.has(key) }
      }
    }

    invariant every j in 0..i {
      every k in 0..j {
        every key: Text { not @changes[j].names(key) or not @changes[k].names(key) }
      }
    }

    key = pricing.part_key(change.part)
    if not named.add(key) { fail named_twice("changes[{i}].part") }
    if change.kind is :substitute(new) and not named.add(pricing.part_key(new.part)) {
      fail named_twice("changes[{i}].kind.substitute.part")
    }

    if change.kind is not :add(_) and not quoted.has(key) {
      fail calls.invalid("{change.part} isn't on any open quote.", field: "changes[{i}].part")
    }
  }
}

fn named_twice(field: Str) -> calls.CallError {
  calls.invalid("That part is already named in this addendum.", field: field)
}

// A key is slow to work out, so each line's is kept beside it.
type KeyedLine { key: Text, line: Line }
  claim @key == pricing.part_key(@line.part)

// Gives the lines as the addendum leaves them, or none if a quantity would be over its limit. They
// may still be outside a quote's other limits. `revision` is that of the quote that has them now.
pub fn Addendum.apply(self, lines: [Line], revision: Int) -> List<Line>? {
  claim if @names_each_part_once() and result is some(after) { @is_met_by(after) }

  var rows = lines.map(line => KeyedLine { key: pricing.part_key(line.part), line })

  // A colleague's open form matches lines by their ids, so a new line mustn't take a removed one's.
  // The page's ids aren't negative, and each revision has a run of its own below them.
  taken = Set.of(lines.map(line => line.id))
  var new_id = -revision * max_changes
  for done, change in @changes {
    invariant if @names_each_part_once() {
      every i in 0..done {
        every row in rows { @changes[i].is_met_by(row.line) }
      }
    }

    new_id -= 1
    while taken.has(new_id) { new_id -= 1 }
    if not change.apply(edit rows, new_id) { return none }
  }

  rows.map(row => row.line)
}

// Returns false if a quantity would be over its limit.
fn Change.apply(self, edit rows: List<KeyedLine>, new_id: Int) -> Bool {
  claim if result {
    every row in rows { @is_met_by(row.line) }
  }

  claim every row in rows { @names(row.key) or (old rows).has(row) }

  key = pricing.part_key(@part)
  match @kind {
    :reprice(unit_price) => set_price(edit rows, key, unit_price)
    :add(Addition { description, quantity, unit_price }) => {
      if rows.any(row => row.key == key) {
        set_price(edit rows, key, unit_price)
      } else {
        line = Line { id: new_id, part: @part, description, quantity, unit_price }
        rows.push(KeyedLine { key, line })
      }
    }
    :remove => rows.retain(row => row.key != key)
    :substitute(new) => return substitute(edit rows, key, new)
  }

  true
}

fn set_price(edit rows: List<KeyedLine>, key: Str, unit_price: Price) {
  for edit row in rows {
    if row.key == key { row.line.unit_price = unit_price }
  }
}

fn substitute(edit rows: List<KeyedLine>, old_key: Str, new: Substitute) -> Bool {
  new_key = pricing.part_key(new.part)
  if rows.find_where(row => row.key == new_key) is some(at) {
    replaced = rows.sum(row => if row.key == old_key { Int(row.line.quantity) } else { 0 })
    rows[at].line.quantity = Quantity.of(rows[at].line.quantity + replaced) else return false
    rows.retain(row => row.key != old_key)
  }

  for edit row in rows {
    if row.key == old_key {
      row = KeyedLine { key: new_key, line: Line { ..row.line, part: new.part } }
    }

    if row.key == new_key {
      row.line.description = new.description
      row.line.unit_price = new.unit_price
    }
  }

  true
}
