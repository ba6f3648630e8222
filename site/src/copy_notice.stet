// What the form for a new quote says of the one that it copied.
import ../../src/bids { Bid }
import ../../src/quotes { CopiedQuote }

// `bids` are this project's. The original may have left them since it was copied.
pub view CopyNotice(copied: CopiedQuote, bids: List<Bid>) {
  if bids.first_where(bid => bid.number == copied.number) is some(original) {
    <Notice copied={copied} original={original}/>
  } else {
    <MovedNotice copied={copied}/>
  }
}

view MovedNotice(copied: CopiedQuote) {
  live answer = Server.quotes.by_number(copied.number)

  if @answer is some(some(original)) {
    <Notice copied={copied} original={original} has_moved/>
  }
}

// `original` is the copied quote as it is now.
view Notice(copied: CopiedQuote, original: Bid, has_moved: Bool = false) {
  name = original.contractor.name
  moved = if has_moved { ", which has since moved to another project" } else { "" }

  <p class="muted">"The parts, prices and terms start as a copy of the quote for {name}{moved}."</p>
  if copied.was_marked or original.times_missed > copied.times_missed {
    <p class="alert warning">
      "The quote for {name} missed an addendum, so check this copy's parts and prices."
    </p>
  }
}
