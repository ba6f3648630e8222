// Plain values that several files of tests use.
import time
import ../../share/pricing { Line, Price, Quantity }
import ../addendum { Addendum, Addition, Change, Substitute }
import ../quote { Offer, Quote }
import ../sale { Order, OrderAmount, Outcome, Sale }

// 09:00 UTC on March 1, 2027, when a scene starts too.
pub const march_first = Moment.from_ms(1_803_891_600_000)

// A scene starts on Monday, March 1.
pub fn march(day: Int) -> time.Date { time.Date.of(2027, 3, day) else panic("March has 31 days") }

pub fn days_ahead(count: Int) -> time.Date {
  march(1).plus_days(count) else panic("that's in the calendar")
}

// Each row is a part, its quantity and its price.
pub fn offer_of(rows: [(Str, Quantity, Price)]) -> Offer {
  var lines = List<Line>()
  for id, (part, quantity, unit_price) in rows {
    lines.push(Line { id, part, quantity, unit_price })
  }

  Offer { lines }
}

pub fn dampers_at(price: Price) -> Offer { offer_of([("FD-150", 100, price)]) }

pub fn quote_for(price: Price) -> Quote {
  lines: List<Line> = [Line { id: 1, part: "FD-150", quantity: 1, unit_price: price }]
  Quote { number: 1001, offer: Offer { lines }, priced_by: "ann", priced_at: Moment.epoch() }
}

// Acme and Birch are bidding, and Crest has withdrawn.
pub fn sale_at(outcome: Outcome) -> Sale {
  var sale = Sale {}
  sale.add_quote("acme", quote_for(200))
  sale.add_quote("birch", quote_for(100))
  sale.add_quote("crest", Quote { ..quote_for(900), is_withdrawn: true })
  Sale { ..sale, outcome }
}

pub fn order_for(amount: OrderAmount) -> Order {
  Order { po_number: "PO-1", amount, date: time.Date { year: 2027, month: 3, day: 1 } }
}

pub fn repricing(part: Str, price: Price) -> Change {
  Change { id: 0, part, kind: :reprice(price) }
}

pub fn removing(part: Str) -> Change { Change { id: 0, part, kind: :remove } }

pub fn adding(quantity: Quantity, part: Str, unit_price: Price) -> Change {
  Change { id: 0, part, kind: :add(Addition { description: "Added", quantity, unit_price }) }
}

pub fn replacing(part: Str, with_part: Str, unit_price: Price) -> Change {
  new = Substitute { part: with_part, description: "Substituted", unit_price }
  Change { id: 0, part, kind: :substitute(new) }
}

pub fn addendum_of(changes: List<Change>) -> Addendum {
  Addendum { reason: "The engineer's second thoughts", changes }
}
