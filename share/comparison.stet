// Compares the prices that rivals were given, part by part. Their totals say little, since each may
// have counted the parts differently.
import ./pricing { Line, Usd }

pub data GivenPrice { contractor: Text, quantity: Int, unit_price: Usd }

pub data PartPrices { key part: Text, description: Text, given: List<GivenPrice> }
  where not given.is_empty()

// Whether this contractor's price on this line is listed under its part.
pub spec fn PartPrices.has_line(self, contractor: Str, line: Line) -> Bool {
  pricing.part_key(@part) == pricing.part_key(line.part)
    and @given.any(it => is_price_on(it, contractor, line))
}

pub spec fn is_price_on(price: GivenPrice, contractor: Str, line: Line) -> Bool {
  price.contractor == contractor and price.unit_price == line.unit_price
}

// Whether one of the quotes gave this price for this part.
pub spec fn was_given(quotes: [(Text, List<Line>)], part: Str, price: GivenPrice) -> Bool {
  any quote in quotes {
    any line in quote.1 {
      pricing.part_key(line.part) == pricing.part_key(part) and is_price_on(price, quote.0, line)
    }
  }
}

// Takes each contractor's name and lines, and gives the parts in the order that they first appear.
pub fn by_part(quotes: [(Text, List<Line>)]) -> List<PartPrices> {
  claim every quote in quotes {
    every line in quote.1 {
      any part in result { part.has_line(quote.0, line) }
    }
  }

  claim every part in result {
    every price in part.given { was_given(quotes, part.part, price) }
  }

  claim every i, a in result {
    every j, b in result {
      i == j or pricing.part_key(a.part) != pricing.part_key(b.part)
    }
  }

  var parts = Map<Text, PartPrices>()
  for done, (contractor, lines) in quotes {
    invariant are_true_to(parts, quotes)
    invariant every quote in quotes[..done] { lists_all(parts, quote.0, quote.1) }

    for at, line in lines {
      invariant are_true_to(parts, quotes)
      invariant every quote in quotes[..done] { lists_all(parts, quote.0, quote.1) }
      invariant lists_all(parts, contractor, lines[..at])

      key = pricing.part_key(line.part)
      price = GivenPrice { contractor, quantity: line.quantity, unit_price: line.unit_price }
      if edit parts.get(key) is some(known) {
        known.given.push(price)
      } else {
        parts[key] = PartPrices { part: line.part, description: line.description, given: [price] }
      }
    }
  }

  parts.values()
}

// The parts on which the quotes don't all agree.
pub fn unequal_parts(quotes: [(Text, List<Line>)]) -> List<PartPrices> {
  claim if result.is_empty() {
    every a in quotes {
      every b in quotes { agree(a.1, b.1) }
    }
  }

  claim if every a in quotes {
    every b in quotes { agree(a.1, b.1) }
  } {
    result.is_empty()
  }

  by_part(quotes).filter(part => part.is_unequal())
}

// Whether two quotes have the same price for each part that's on both.
pub spec fn agree(ours: [Line], theirs: [Line]) -> Bool {
  every a in ours {
    every b in theirs {
      if pricing.part_key(a.part) == pricing.part_key(b.part) { a.unit_price == b.unit_price }
    }
  }
}

spec fn are_true_to(parts: Map<Text, PartPrices>, quotes: [(Text, List<Line>)]) -> Bool {
  every key, part in parts {
    key == pricing.part_key(part.part)
      and every price in part.given { was_given(quotes, part.part, price) }
  }
}

spec fn lists_all(parts: Map<Text, PartPrices>, contractor: Str, lines: [Line]) -> Bool {
  every line in lines {
    parts.get(pricing.part_key(line.part)) is some(part) and part.has_line(contractor, line)
  }
}

pub fn PartPrices.lowest(self) -> Usd { @given.map(it => it.unit_price).min() else never }

pub fn PartPrices.highest(self) -> Usd { @given.map(it => it.unit_price).max() else never }

pub fn PartPrices.is_unequal(self) -> Bool {
  claim result == any a in @given {
    any b in @given { a.unit_price != b.unit_price }
  }

  @lowest() != @highest()
}

// Each different price and who was given it, from the lowest up.
pub fn PartPrices.levels(self) -> List<(Usd, List<Text>)> {
  @given
    .sorted_by(it => it.unit_price)
    .chunks_by(it => it.unit_price)
    .map(same => (same[0].unit_price, same.map(it => it.contractor)))
}
