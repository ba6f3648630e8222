// Listing projects, showing one, and adding or editing its details.
import calls { Edit }
import time
import server/backend { Tx, User }
import ../share/addenda_so_far { AddendaSoFar }
import ../share/pricing { Usd }
import ./access
import ./account
import ./bids { Bid }
import ./book
import ./dates
import ./follow_ups { FollowUp }
import ./forecast_rules
import ./project { Event, Project, ProjectDetails, Standing }
import ./sale { Outcome, Stage }
import ./state { State }
import ./twins
import ./valuation { Range }

pub data ListedProject {
  key id: Text,
  name: Text,
  location: Text,
  bid_date: time.Date,
  order_expected: time.Date?,
  stage: Stage,
  bidder_count: Int,
  winner: Text?,
  range: Range?,
  ordered: Usd?,

  // Each quote's number and contractor, so that a search can find the project by them.
  quotes: List<Text>,
}

pub data ShownProject {
  id: Text,
  details: ProjectDetails,
  standing: Standing,
  stage: Stage,
  outcome: Outcome,
  range: Range?,
  bids: List<Bid>,
  follow_up: FollowUp?,
  addenda: AddendaSoFar,
}

pub data ShownEntry { key id: Text, who: Text, at: Moment, event: Event }

export query list(user: User, db: State) -> List<ListedProject> {
  access.project_ids(db, user).map(id => listed(db, user, id, access.project(db, user, id)))
}

pub fn listed(db: State, user: User, id: Str, saved: Project) -> ListedProject {
  claim if succeeds { result.id == id and forecast_rules.is_row_for(result, saved) }

  ListedProject {
    id,
    name: saved.details.name,
    location: saved.details.location,
    bid_date: saved.details.bid_date,
    order_expected: saved.details.order_expected,
    stage: saved.sale.stage(),
    bidder_count: saved.sale.quotes.count((_, quote) => not quote.is_withdrawn),
    winner: saved.sale.outcome.winner().map(winner => access.contractor_name(db, user, winner)),
    range: valuation.range_of(saved.sale),
    ordered: saved.sale.outcome.order().map(order => Usd(order.amount)),
    quotes: saved.sale.quotes.map(
      (contractor_id, quote) => Text(
        "{quote.label()} {access.contractor_name(db, user, contractor_id)}"
      )
    ),
  }
}

export query one(user: User, db: State, id: Text) -> ShownProject {
  saved = access.project(db, user, id)
  ShownProject {
    id,
    details: saved.details,
    standing: Standing { project_id: id, version: saved.version },
    stage: saved.sale.stage(),
    outcome: saved.sale.outcome,
    range: valuation.range_of(saved.sale),
    bids: bids.of_sale(db, user, saved.sale),
    follow_up: follow_ups.follow_up(db, user, id, saved),
    addenda: saved.addenda_so_far(),
  }
}

// Gives the newest entry first.
export query history(user: User, db: State, id: Text) -> List<ShownEntry> {
  access.history(db, user, id)
    .map((entry_id, entry) => ShownEntry {
      id: entry_id,
      who: account.name_of(db, entry.user_id),
      at: entry.at,
      event: entry.event,
    })
    .reversed()
}

// Whoever adds a project chases it, and first calls on the day that bids are due.
export mutation add(user: User, edit db: State, edit tx: Tx, details: ProjectDetails) -> Text {
  dates.check_bid_date(details.bid_date, tx.now)
  twins.check_add(db, user, details)
  book.add(edit db, edit tx, Project { details, chaser_id: user.id, next_call: details.bid_date })
}

export mutation update(
  user: User,
  edit db: State,
  edit tx: Tx,
  id: Text,
  change: Edit<ProjectDetails>,
) -> ProjectDetails {
  var saved = access.project(db, user, id)
  details = change.over(saved.details)
  if details == saved.details { return details }

  changes_ordered_job = saved.sale.stage() is :ordered and details.job() != saved.details.job()
  if changes_ordered_job { access.check_may_edit_ordered_job(tx) }
  if details.bid_date != saved.details.bid_date { dates.check_bid_date(details.bid_date, tx.now) }
  twins.check_edit(db, user, saved, details)

  event = Event {
    action: if changes_ordered_job { :edited_ordered_job(saved.details.job()) } else { :edited },
  }

  saved.set_details(details)
  book.save(edit db, edit tx, user, id, saved, event)
  details
}
