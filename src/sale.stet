// The one sale that a project may bring: the quotes that compete for it, and how far it has got.
//
// A quote has no status of its own. Whether it's open, won or closed follows from the sale's one
// `outcome`, so there's no way to save two winners, two orders, or a winner with an open rival.
import calls
import time
import ../share/pricing { Usd }
import ./quote { Quote }
import ./rules/quote_rules

pub type PoNumber = Text
  where not it.is_blank() and it.char_count() <= 40, "Enter a PO number of up to 40 characters."

pub type OrderAmount = Usd
  where 0 < it <= 1_000_000_000, "Enter an amount from 0.01 to 1,000,000,000."

pub data Order { po_number: PoNumber, amount: OrderAmount, date: time.Date }

pub type LossReason = competitor | unquoted_winner | canceled | duplicate

// A winner is a contractor's id.
pub type Outcome =
  | bidding
  | awarded(winner: Text)
  | ordered(winner: Text, order: Order)
  | lost(winner: Text?, reason: LossReason)

pub fn Outcome.winner(self) -> Text? {
  match self {
    :bidding => none
    :awarded(winner) | :ordered(winner, _) => winner
    :lost(winner, _) => winner
  }
}

pub fn Outcome.order(self) -> Order? {
  if self is :ordered(_, order) { order } else { none }
}

// An Outcome without its particulars.
pub type Stage = bidding | awarded | ordered | lost

// The quotes are by contractor id, so no contractor has two.
pub data Sale { quotes: Map<Text, Quote> = Map(), outcome: Outcome = :bidding }

pub fn Sale.stage(self) -> Stage {
  match @outcome {
    :bidding => :bidding
    :awarded(_) => :awarded
    :ordered(_, _) => :ordered
    :lost(_, _) => :lost
  }
}

pub fn Sale.is_over(self) -> Bool { @stage() is :ordered | :lost }

// Whether this contractor has a quote that they haven't withdrawn from.
pub fn Sale.has_bidder(self, contractor_id: Str) -> Bool {
  @quotes.get(contractor_id) is some(found) and not found.is_withdrawn
}

// Whether this contractor's quote could still become the order. Only those are counted and chased.
pub fn Sale.is_open(self, contractor_id: Str) -> Bool {
  // The rules and the code both call this, so only these claims would notice a mistake in it.
  claim if result { @quotes.get(contractor_id)?.is_withdrawn == false }
  claim if @outcome.winner() is some(winner) and winner != contractor_id { not result }
  claim if @outcome is :ordered(_, _) | :lost(_, _) { not result }
  claim if @outcome is :bidding or @outcome == :awarded(contractor_id) {
    result == (@quotes.get(contractor_id)?.is_withdrawn == false)
  }

  @has_bidder(contractor_id) and match @outcome {
    :bidding => true
    :awarded(winner) => winner == contractor_id
    :ordered(_, _) | :lost(_, _) => false
  }
}

pub fn Sale.has_open_quote(self) -> Bool { @quotes.any((id, _) => @is_open(id)) }

// The contractors whose quotes are open, in the order that those came to the project.
pub fn Sale.open_ids(self) -> List<Text> { @quotes.keys().filter(id => @is_open(id)) }

// ## Refusals
// Whoever gets one of these was probably looking at an old screen, so each says what has happened.

fn Sale.refusal(self) -> calls.CallError {
  match @outcome {
    :bidding => calls.invalid("This project is out to bid, and has no winner yet.")
    :awarded(_) => calls.invalid("A winner has already been named, which closed the rival quotes.")
    :ordered(_, _) => calls.invalid("This project already has its order.")
    :lost(_, :duplicate) => calls.invalid("This project has been closed as a duplicate of another.")
    :lost(_, _) => calls.invalid("This project has been closed with no order.")
  }
}

pub fn Sale.check_bidding(self) {
  if @outcome is not :bidding { fail @refusal() }
}

pub fn Sale.quote(self, contractor_id: Str) -> Quote {
  @quotes.get(contractor_id)
    else fail calls.not_found("That contractor has no quote on this project.")
}

pub fn Sale.check_open(self, contractor_id: Str) {
  claim succeeds == @is_open(contractor_id)

  if @quote(contractor_id).is_withdrawn { fail calls.invalid("That quote has been withdrawn.") }
  if not @is_open(contractor_id) { fail @refusal() }
}

// ## Quotes

pub fn Sale.add_quote(edit self, contractor_id: Str, take added: Quote) {
  claim succeeds == (old @outcome is :bidding and not (old @quotes).has(contractor_id))
  claim if succeeds { @quotes.get(contractor_id) == old added }
  claim every other: Text {
    other == contractor_id or @quotes.get(other) == (old @quotes).get(other)
  }

  claim @outcome == old @outcome

  @check_bidding()
  if @quotes.has(contractor_id) {
    fail calls.invalid("That contractor already has a quote on the project. Revise that one.")
  }

  @quotes[contractor_id] = added
}

pub fn Sale.take_quote(edit self, contractor_id: Str) -> Quote {
  claim succeeds == (old @outcome is :bidding and (old @quotes).has(contractor_id))
  claim if succeeds {
    (old @quotes).get(contractor_id) == result and not @quotes.has(contractor_id)
  }

  claim every other: Text {
    other == contractor_id or @quotes.get(other) == (old @quotes).get(other)
  }

  claim @outcome == old @outcome

  @check_bidding()
  taken = @quote(contractor_id)
  @quotes.retain((id, _) => id != contractor_id)
  taken
}

pub fn Sale.revise_quote(edit self, contractor_id: Str, take revised: Quote) {
  proved require not revised.is_withdrawn
  claim succeeds == old @is_open(contractor_id)
  claim if succeeds { @quotes.get(contractor_id) == old revised }
  claim quote_rules.keeps_closed_quotes(old self, self)

  @check_open(contractor_id)
  @quotes[contractor_id] = revised
}

pub fn Sale.clear_mark(edit self, contractor_id: Str) {
  @check_open(contractor_id)
  previous = @quote(contractor_id)
  if not previous.missed_addendum { fail calls.invalid("That has already been done.") }
  @quotes[contractor_id] = Quote { ..previous, missed_addendum: false }
}

pub fn Sale.set_withdrawn(edit self, contractor_id: Str, is_withdrawn: Bool) {
  claim if succeeds { @is_open(contractor_id) != is_withdrawn }
  claim every other: Text {
    other == contractor_id or @quotes.get(other) == (old @quotes).get(other)
  }

  claim quote_rules.keeps_closed_quotes(old self, self)

  @check_bidding()
  previous = @quote(contractor_id)
  if previous.is_withdrawn == is_withdrawn { fail calls.invalid("That has already been done.") }
  @quotes[contractor_id] = Quote { ..previous, is_withdrawn }
}

// ## Decisions

pub fn Sale.name_winner(edit self, contractor_id: Str) {
  claim succeeds == (old @outcome is :bidding and old @has_bidder(contractor_id))
  claim if succeeds {
    every other: Text { @is_open(other) == (other == contractor_id) }
  }

  claim if succeeds {
    @outcome == :awarded(contractor_id) and @outcome.winner() == contractor_id
  }

  claim identical(@quotes, old @quotes)
  claim if fails { identical(self, old self) }

  @check_bidding()
  @check_open(contractor_id)
  @outcome = :awarded(contractor_id)
}

pub fn Sale.record_order(edit self, order: Order) {
  claim succeeds == (old @outcome is :awarded(_))
  claim quote_rules.keeps_closed_quotes(old self, self)
  claim identical(@quotes, old @quotes)
  claim if succeeds {
    @outcome.order() == order and @outcome.winner() == old @outcome.winner()
  }

  claim if fails { identical(self, old self) }

  :awarded(winner) = @outcome else fail @refusal()
  @outcome = :ordered(winner, order)
}

pub fn Sale.record_loss(edit self, reason: LossReason) {
  claim succeeds
    == (old @outcome is :bidding or (old @outcome is :awarded(_) and reason != :unquoted_winner))
  claim identical(@quotes, old @quotes)
  claim if succeeds { @outcome == :lost(old @outcome.winner(), reason) }
  claim @outcome.winner() == old @outcome.winner()

  if @is_over() { fail @refusal() }
  if @outcome is :awarded(_) and reason is :unquoted_winner { fail @refusal() }
  @outcome = :lost(@outcome.winner(), reason)
}

pub fn Sale.merge_into(edit self, edit target: Sale) {
  claim if succeeds {
    old @outcome is :bidding and every id: Text { not @is_open(id) }
  }

  claim if succeeds { @outcome is :lost(none, :duplicate) }
  claim target.outcome == old target.outcome

  // Each quote ends up on just one of the two, as it was.
  claim if succeeds {
    every id: Text {
      if (old target.quotes).has(id) {
        target.quotes.get(id) == (old target.quotes).get(id)
          and @quotes.get(id) == (old @quotes).get(id)
      } else {
        target.quotes.get(id) == (old @quotes).get(id) and not @quotes.has(id)
      }
    }
  }

  @check_bidding()
  for id in @quotes.keys() {
    if not target.quotes.has(id) { target.add_quote(id, @take_quote(id)) }
  }

  @outcome = :lost(none, :duplicate)
}

// Takes back the latest decision, and only that one.
pub fn Sale.take_back(edit self) {
  claim succeeds == (old @outcome is not :bidding)
  claim identical(@quotes, old @quotes)
  claim if old @outcome is :awarded(_) | :lost(none, _) { @outcome is :bidding }
  claim if old @is_over() and old @outcome.winner() is some(winner) { @outcome == :awarded(winner) }

  @outcome = match copy @outcome {
    :bidding => fail @refusal()
    :awarded(_) | :lost(none, _) => :bidding
    :ordered(winner, _) | :lost(some(winner), _) => :awarded(winner)
  }
}
