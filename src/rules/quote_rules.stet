// No quote is lost, copied or changed while it's closed, and its earlier revisions are kept.
import server/private_rows { Reader }
import server/saved_state { Tx }
import ../quote { Quote, Revision }
import ../sale { Sale }
import ../state { State }
import ./rows { sale_in }

pub fn check(before: State, after: State, edit tx: Tx, reader: Reader) {
  closed_quotes_stay = after.projects.all_changes(before.projects, (_, was, now) => {
    keeps_closed_quotes(sale_in(was, reader), sale_in(now, reader))
  })

  kept_closed_quotes = tx.keeps_rule("a closed quote never changes", closed_quotes_stay)
  proved require kept_closed_quotes

  // A quote may be revised where it is, but it moves just as it was.
  quotes_stay = after.projects.all_changes(before.projects, (_, was, now) => {
    (earlier, later) = (sale_in(was, reader), sale_in(now, reader))
    earlier.quotes.all((id, quote) => match later.quotes.get(id) {
      some(kept) => kept.number == quote.number
      none => copies_added(before, after, id, quote, reader) == 0
    })
  })

  kept_quotes = tx.keeps_rule("a quote only leaves a project for another", quotes_stay)
  proved require kept_quotes

  // A quote that comes to a project has either left another, or has a new number.
  quotes_are_single = after.projects.all_changes(before.projects, (_, was, now) => {
    (earlier, later) = (sale_in(was, reader), sale_in(now, reader))
    later.quotes.all((id, quote) => {
      is_new = before.last_quote_number < quote.number <= after.last_quote_number
      earlier.quotes.has(id) or copies_added(before, after, id, quote, reader) <= Int(is_new)
    })
  })

  numbers_rise = after.last_quote_number >= before.last_quote_number
  kept_single = tx.keeps_rule("a quote is never copied", quotes_are_single and numbers_rise)
  proved require kept_single

  replaced_are_kept = after.projects.all_changes(before.projects, (_, was, now) => {
    later = sale_in(now, reader)
    sale_in(was, reader).quotes.all((id, quote) => {
      keeps_replaced(after, quote, later.quotes.get(id) else return true, reader)
    })
  })

  kept_replaced = tx.keeps_rule("a revision keeps the one that it replaces", replaced_are_kept)
  proved require kept_replaced

  kept_ones_stay = after.revisions.all_old_rows(before.revisions, _ => false)
  kept_past = tx.keeps_rule("a revision that was kept is never changed or lost", kept_ones_stay)
  proved require kept_past
}

// Quotes come and go, and are withdrawn and restored, only in a change that leaves the project out
// to bid. So a decision leaves every quote as it was, except that a merge takes some elsewhere.
// One that isn't open may be marked as having missed an addendum, and can't lose that mark.
pub fn keeps_closed_quotes(before: Sale, after: Sale) -> Bool {
  stays_bidding = before.outcome is :bidding and after.outcome is :bidding
  is_merge = before.outcome is :bidding and after.outcome is :lost(none, :duplicate)
  before.quotes.all((id, was) => match after.quotes.get(id) {
    none => stays_bidding or is_merge
    some(now) => now == was
      or (after.outcome == before.outcome and before.is_open(id) and after.is_open(id))
      or (stays_bidding and now == Quote { ..was, is_withdrawn: now.is_withdrawn })
      or (after.outcome == before.outcome
        and not before.is_over()
        and now == Quote { ..was, missed_addendum: true, times_missed: now.times_missed }
        and now.times_missed >= was.times_missed)
  }) and (stays_bidding or after.quotes.all((id, _) => before.quotes.has(id)))
}

// How many more projects have this very quote for this contractor than had it before.
fn copies_added(
  before: State,
  after: State,
  contractor_id: Str,
  quote: Quote,
  reader: Reader,
) -> i128 {
  after.projects.total_change(before.projects, row => {
    Int(row.read(reader) is some(found) and found.sale.quotes.get(contractor_id) == quote)
  })
}

// Whether a quote still says what it did, or else is at its next revision, with the last one kept.
fn keeps_replaced(current: State, was: Quote, now: Quote, reader: Reader) -> Bool {
  told = Revision { offer: was.offer, priced_by: was.priced_by, priced_at: was.priced_at }
  if now.revision == was.revision {
    return told == Revision { offer: now.offer, priced_by: now.priced_by, priced_at: now.priced_at }
  }

  row = current.revisions.get((was.number, was.revision)) else return false
  now.revision - 1 == was.revision and row.read(reader) == told
}
