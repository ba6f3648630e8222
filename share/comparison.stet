// Compares the prices that rivals were given, part by part. Their totals say little, since each may
// have counted the parts differently.
import ./pricing { Line, Usd }

pub data GivenPrice { contractor: Text, quantity: Int, unit_price: Usd }

pub data PartPrices { key part: Text, description: Text, given: List<GivenPrice> }
  where not given.is_empty()

// Takes each contractor's name and lines, and gives the parts in the order that they first appear.
pub fn by_part(quotes: [(Text, List<Line>)]) -> List<PartPrices> {
  var parts = Map<Text, PartPrices>()
  for (contractor, lines) in quotes {
    for line in lines {
      key = pricing.part_key(line.part)
      price = GivenPrice { contractor, quantity: line.quantity, unit_price: line.unit_price }
      if edit parts.get(key) is some(known) {
        known.given.push(price)
      } else {
        parts[key] = PartPrices { part: line.part, description: line.description, given: [price] }
      }
    }
  }

  parts.values()
}

pub fn PartPrices.lowest(self) -> Usd { @given.map(it => it.unit_price).min() else never }

pub fn PartPrices.highest(self) -> Usd { @given.map(it => it.unit_price).max() else never }

pub fn PartPrices.is_unequal(self) -> Bool {
  claim result == any a in @given {
    any b in @given { a.unit_price != b.unit_price }
  }

  @lowest() != @highest()
}

// Each different price and who was given it, from the lowest up.
pub fn PartPrices.levels(self) -> List<(Usd, List<Text>)> {
  @given
    .sorted_by(it => it.unit_price)
    .chunks_by(it => it.unit_price)
    .map(same => (same[0].unit_price, same.map(it => it.contractor)))
}
