// A quote as the page shows it, with its contractor and how it stands among its rivals.
import json { Json }
import server/backend { User }
import ../share/pricing { Usd }
import ./access
import ./account
import ./contractor { ContractorDetails }
import ./quote { Offer }
import ./sale { Sale }
import ./state { State }

pub type BidStatus = bidding | won | ordered | no_order | closed | withdrawn

pub data Bid {
  key contractor_id: Text,
  contractor: ContractorDetails,
  number: Int,
  label: Text,
  offer: Offer,
  total: Usd,
  priced_by: Text,
  priced_at: Moment,
  status: BidStatus,
  is_open: Bool,
  missed_addendum: Bool,
  times_missed: Int,

  // A quote that has `missed_addendum` is marked, but only an open one shows its mark.
  shows_mark: Bool,
}

// A page that an earlier release served reads it under this name.
pub Bid is Json { shows_mark as "is_marked" }

// Gives them in the order that they came to the project.
pub fn of_sale(db: State, user: User, shown: Sale) -> List<Bid> {
  claim if succeeds { result.map(bid => bid.contractor_id) == shown.quotes.keys() }
  claim if succeeds {
    every bid in result { bid.is_open == shown.is_open(bid.contractor_id) }
  }

  shown.quotes.map((contractor_id, saved) => Bid {
    contractor_id,
    contractor: access.contractor(db, user, contractor_id).details,
    number: saved.number,
    label: saved.label(),
    offer: saved.offer,
    total: saved.total(),
    priced_by: account.name_of(db, saved.priced_by),
    priced_at: saved.priced_at,
    status: status_of(shown, contractor_id),
    is_open: shown.is_open(contractor_id),
    missed_addendum: saved.missed_addendum,
    times_missed: saved.times_missed,
    shows_mark: saved.missed_addendum and shown.is_open(contractor_id),
  })
}

pub fn status_of(shown: Sale, contractor_id: Str) -> BidStatus {
  if not shown.has_bidder(contractor_id) { return :withdrawn }
  status_at(shown.stage(), is_winner: shown.outcome.winner() == contractor_id)
}

table status_at(stage: sale.Stage, is_winner: Bool) -> BidStatus {
  :bidding | _     => :bidding
  _        | false => :closed
  :awarded | true  => :won
  :ordered | true  => :ordered
  :lost    | true  => :no_order
}
