// The sales manager's list of unequal prices.
import server/backend { User }
import ../share/comparison { PartPrices }
import ./access
import ./sale { Sale, Stage }
import ./state { State }

pub data UnequalProject { key id: Text, name: Text, stage: Stage, parts: List<PartPrices> }

// Leaves out the projects that are over. Those still out to bid come first, soonest first, since
// their prices can still be put right.
export query list(user: User, db: State) -> List<UnequalProject> {
  access.projects_for_report(db, user)
    .map((id, saved) => (id, saved))
    .filter(((_, saved)) => not saved.sale.is_over())
    .sorted_by(((_, saved)) => (Int(saved.sale.stage()), saved.details.bid_date))
    .map(((id, saved)) => UnequalProject {
      id,
      name: saved.details.name,
      stage: saved.sale.stage(),
      parts: unequal_parts(db, user, saved.sale),
    })
    .filter(found => not found.parts.is_empty())
}

// A contractor who has withdrawn is no longer anyone's rival.
pub fn unequal_parts(db: State, user: User, compared: Sale) -> List<PartPrices> {
  rivals = compared.quotes.keys().filter(id => compared.has_bidder(id))
  quotes = rivals.map(id => (access.contractor_name(db, user, id), compared.quote(id).offer.lines))
  comparison.by_part(quotes).filter(part => part.is_unequal())
}
