// An addendum is undone at most once, and then exactly.
import server/private_rows { Reader }
import server/saved_state { Tx }
import ../addendum { Replaced }
import ../project { Project }
import ../state { State }
import ./rows { all_edits }

pub fn check(before: State, after: State, edit tx: Tx, reader: Reader) {
  undos_are_single = all_edits(before, after, reader, addenda_go_forward)
  kept_single_undos =
    tx.keeps_rule("no addendum is undone twice, or has its number used again", undos_are_single)
  proved require kept_single_undos

  // With the rules on revisions, these two say that an undo brings back the lines from just before.
  addenda_are_recorded = all_edits(before, after, reader, records_replaced)
  kept_addenda =
    tx.keeps_rule("an addendum records just the revisions that it replaces", addenda_are_recorded)
  proved require kept_addenda

  undos_are_exact =
    all_edits(before, after, reader, (was, now) => restores_replaced(before, was, now, reader))
  kept_undos =
    tx.keeps_rule("an undo brings back just the lines that its addendum replaced", undos_are_exact)
  proved require kept_undos
}

// The latest addendum can only be undone, or be followed by the next.
fn addenda_go_forward(was: Project, now: Project) -> Bool {
  if now.addendum_count > was.addendum_count { return now.latest_addendum is :in_force(_) }
  now.addendum_count == was.addendum_count
    and (now.latest_addendum == was.latest_addendum
      or (was.latest_addendum is :in_force(_) and now.latest_addendum is :undone))
}

fn records_replaced(was: Project, now: Project) -> Bool {
  if now.addendum_count == was.addendum_count { return true }
  :in_force(replaced) = now.latest_addendum else return false
  replaced.all((id, _) => was.sale.quotes.has(id)) and was.sale.quotes.all((id, quote) => {
    if now.sale.quotes.get(id)?.revision == quote.revision { return not replaced.has(id) }
    replaced.get(id) == Replaced { quote_number: quote.number, revision: quote.revision }
  })
}

// Whether an undo, if this is one, is whole, overwrites no later revision, and touches nothing
// else.
fn restores_replaced(current: State, was: Project, now: Project, reader: Reader) -> Bool {
  :in_force(replaced) = was.latest_addendum else return true
  if now.latest_addendum is not :undone { return true }
  was.sale.quotes.all((id, quote) => replaced.has(id) or now.sale.quotes.get(id) == quote)
    and replaced.all((id, source) => {
      amended = was.sale.quotes.get(id) else return false
      row = current.revisions.get((source.quote_number, source.revision)) else return false
      kept = row.read(reader) else return false
      amended.number == source.quote_number
        and amended.revision - 1 == source.revision
        and now.sale.quotes.get(id)?.offer.lines == kept.offer.lines
    })
}
