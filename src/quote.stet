// A quote is the price that we gave one contractor for one project.
import calls
import ../share/pricing { Line, Usd }
import ./texts { Note }

// The part of a quote that an estimator writes.
pub data Offer { lines: List<Line>, terms: Note = "" }

pub data Quote {
  number: Int,
  offer: Offer,
  priced_by: Text,
  priced_at: Moment,
  revision: Int = 0,
  is_withdrawn: Bool = false,

  // An addendum would have changed it while it was withdrawn or closed, and nobody has checked it
  // since. Such a quote is said to be marked, whether or not it's open.
  missed_addendum: Bool = false,

  // This goes up with each one that it misses. Clearing the mark leaves it, since a copy that was
  // made earlier is still out of date.
  times_missed: Int = 0,
}

// What's kept of a quote when a revision replaces it.
pub data Revision { offer: Offer, priced_by: Text, priced_at: Moment }

pub fn Quote.revised(self, take offer: Offer, priced_by: Str, priced_at: Moment) -> Quote {
  Quote { ..self, offer, priced_by, priced_at, revision: @revision + 1 }
}

pub fn Quote.marked(self) -> Quote {
  Quote { ..self, missed_addendum: true, times_missed: @times_missed + 1 }
}

pub fn Quote.total(self) -> Usd {
  // The claims on the forecast call this, so they wouldn't notice a mistake in it.
  claim result.units == @offer.lines.sum(line => line.quantity * line.unit_price.units)

  pricing.total(@offer.lines)
}

// What the contractor knows the quote by.
pub fn Quote.label(self) -> Text { @label_at(@revision) }

pub fn Quote.label_at(self, revision: Int) -> Text {
  if revision == 0 { "Q-{@number}" } else { "Q-{@number} rev {revision}" }
}

// Refuses an offer whose lines are each valid, but don't make a quote together.
pub fn Offer.validate(self) {
  if @lines.is_empty() { fail calls.invalid("A quote needs at least one part.") }
  if @lines.size > pricing.max_lines {
    fail calls.invalid("A quote can have up to {pricing.max_lines} parts.")
  }

  if pricing.total(@lines) > pricing.max_total {
    fail calls.invalid("That comes to over a billion dollars. Check the quantities and prices.")
  }

  // A part has one price in a quote, so that it can be compared with the rivals'.
  var parts = Set<Text>(), ids = Set<Int>()
  for i, line in @lines {
    if not parts.add(pricing.part_key(line.part)) {
      fail calls.invalid("That part is already on this quote.", field: "lines[{i}].part")
    }

    if not ids.add(line.id) { fail calls.invalid("Two of those lines have the same id.") }
  }
}
