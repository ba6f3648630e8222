// The lines of a quote, and what they add up to. The page uses these too, as an estimator types.
import ./spelling

pub type Usd = Decimal(2)

// These limits are far above any real quote, and keep a slip of the hand from overflowing a total.
pub type Price = Usd where 0 <= it <= 10_000_000, "Enter a price from 0 to 10,000,000."
pub type Quantity = Int where 1 <= it <= 1_000_000, "Enter a quantity from 1 to 1,000,000."
pub const max_lines = 200
pub const max_total: Usd = 1_000_000_000

pub type PartNumber = Text
  where not it.is_blank() and it.char_count() <= 40, "Enter a part number of up to 40 characters."

pub type Description = Text where it.char_count() <= 120, "Keep this to 120 characters."

// `id` tells the lines of one quote apart, so that two people's edits can be matched up.
pub data Line {
  key id: Int,
  part: PartNumber,
  description: Description = "",
  quantity: Quantity,
  unit_price: Price,
}

pub fn Line.amount(self) -> Usd { Usd(@unit_price) * @quantity }

pub fn total(lines: [Line]) -> Usd {
  claim result.units == lines.sum(line => line.quantity * line.unit_price.units)

  lines.sum(line => line.amount())
}

// Two part numbers mean the same part if they have the same key.
pub fn part_key(part: Str) -> Text { spelling.key(part) }

expect part_key(" FD-150 ") == part_key("fd-150") and part_key("FD-1-50") != part_key("FD-15-0")

test "a total is exact to the cent" {
  dampers = Line { id: 1, part: "FD-150", quantity: 3, unit_price: 0.10 }
  louvers = Line { id: 2, part: "LV-400", quantity: 7, unit_price: 19.99 }
  expect total([dampers, louvers]) == 140.23
}
