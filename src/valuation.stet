// What a project may be worth. Only one of its quotes can become the order, so they're never added
// together.
import ../share/pricing { Usd }
import ./sale { Sale }

pub data Range { low: Usd, high: Usd }

pub fn open_totals(sale: Sale) -> List<Usd> {
  sale.open_ids().map(id => (sale.quotes.get(id) else never).total())
}

// It's none if the project can't bring an order.
pub fn range_of(sale: Sale) -> Range? {
  claim (result is none) == every id, _ in sale.quotes { not sale.is_open(id) }

  // Each end is one open quote, and no open quote lies outside them.
  claim if result is some(range) {
    any id, quote in sale.quotes { sale.is_open(id) and quote.total() == range.low }
  }

  claim if result is some(range) {
    any id, quote in sale.quotes { sale.is_open(id) and quote.total() == range.high }
  }

  claim if result is some(range) {
    every id, quote in sale.quotes {
      if sale.is_open(id) { range.low <= quote.total() <= range.high }
    }
  }

  // A loser's quote is never counted, and nor is an order counted again as a hope.
  claim if result is some(range) and sale.outcome.winner() is some(winner) {
    sale.quotes.get(winner) is some(quote)
      and range.low == quote.total()
      and range.high == quote.total()
  }

  claim if sale.outcome is :ordered(_, _) | :lost(_, _) { result is none }

  totals = open_totals(sale)
  Range { low: try totals.min(), high: try totals.max() }
}

// What several projects may be worth together.
pub fn combined(ranges: [Range?]) -> Range {
  claim result.low == ranges.sum(range => range?.low else 0)
  claim result.high == ranges.sum(range => range?.high else 0)

  var sum = Range { low: 0, high: 0 }
  for found in ranges {
    range = found else continue
    sum.low += range.low
    sum.high += range.high
  }

  sum
}
