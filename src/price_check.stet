// The sales manager's list of unequal prices.
import time
import server/backend { User }
import ../share/comparison { PartPrices }
import ./access
import ./book
import ./project { Project, ProjectDetails }
import ./sale { Sale, Stage }
import ./state { State }

pub data UnequalProject {
  key id: Text,
  name: Text,
  bid_date: time.Date,
  stage: Stage,
  parts: List<PartPrices>,
}

// Leaves out the projects that are over. Those still out to bid come first, soonest first, since
// their prices can still be put right.
export query list(user: User, db: State) -> List<UnequalProject> {
  claim if succeeds { access.is_manager(user) }

  // A project is listed, once, exactly if it's under way and its rivals were given unequal prices.
  claim if succeeds {
    every id: Text {
      result.count(row => row.id == id) == Int(is_flagged(book.sale_of(db, id)))
    }
  }

  access.check_may_see_reports(user)
  var found = List<UnequalProject>()
  for id in access.project_ids(db, user) {
    saved = access.project(db, user, id)
    if flagged(db, user, id, saved) is some(row) { found.push(row) }
  }

  found.sorted_by(row => (Int(row.stage), row.bid_date))
}

fn flagged(db: State, user: User, id: Str, saved: Project) -> UnequalProject? {
  claim if succeeds { (result is not none) == is_flagged(saved.sale) }
  claim if succeeds and result is some(row) { row.id == id }

  if saved.sale.is_over() { return none }
  parts = unequal_parts(db, user, saved.sale)
  if parts.is_empty() { return none }
  ProjectDetails { name, bid_date, .. } = saved.details
  UnequalProject { id, name, bid_date, stage: saved.sale.stage(), parts }
}

spec fn is_flagged(compared: Sale) -> Bool {
  compared.outcome is :bidding | :awarded(_) and not rivals_agree(compared)
}

spec fn rivals_agree(compared: Sale) -> Bool {
  every _, a in compared.quotes {
    every _, b in compared.quotes {
      a.is_withdrawn or b.is_withdrawn or comparison.agree(a.offer.lines, b.offer.lines)
    }
  }
}

// A contractor who has withdrawn is no longer anyone's rival.
pub fn unequal_parts(db: State, user: User, compared: Sale) -> List<PartPrices> {
  claim if succeeds { result.is_empty() == rivals_agree(compared) }

  rivals = compared.quotes.keys().filter(id => compared.has_bidder(id))
  quotes = rivals.map(id => (access.contractor_name(db, user, id), compared.quote(id).offer.lines))
  comparison.unequal_parts(quotes)
}
