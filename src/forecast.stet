// The sales manager's view of the whole book.
import time
import server/backend { User }
import ../share/pricing { Usd }
import ./access
import ./price_check
import ./project { Project }
import ./projects { ListedProject }
import ./sale { Order }
import ./state { State }
import ./valuation { Range }

// `start` is the month's first day, or none for the projects that have no date.
pub data Month { start: time.Date?, project_count: Int, range: Range }

pub data BookedOrder { project_id: Text, project: Text, contractor: Text, order: Order }

pub data Forecast {
  range: Range,
  awarded: Usd,

  // What a plain list of quotes would have promised.
  quote_count: Int,
  quotes_added_up: Usd,
  projects: List<ListedProject>,
  unequal_ids: List<Text>,  // the projects on which rivals were given unequal prices
  months: List<Month>,
  orders: List<BookedOrder>,
}

export query whole_book(user: User, db: State) -> Forecast {
  all = access.projects_for_report(db, user)
  open = all.filter((_, saved) => valuation.range_of(saved.sale) is not none)
  sales = open.map((_, saved) => saved.sale)
  totals = sales.flat_map(it => valuation.open_totals(it))
  Forecast {
    range: valuation.combined(sales),
    awarded: valuation.combined(sales.filter(it => it.stage() is :awarded)).low,
    quote_count: totals.size,
    quotes_added_up: totals.sum(),
    projects: open.map((id, saved) => projects.listed(db, user, id, saved)),
    unequal_ids: open
      .filter((_, saved) => not price_check.unequal_parts(db, user, saved.sale).is_empty())
      .keys(),
    months: by_month(open.values()),
    orders: orders_in(db, user, all),
  }
}

fn by_month(open: [Project]) -> List<Month> {
  open
    .group_by(it => it.details.order_expected?.with_day(1))
    .map((start, group) => Month {
      start,
      project_count: group.size,
      range: valuation.combined(group.map(it => it.sale)),
    })
    .sorted_by(month => month.start.map(day => Int(day.day_number())) else Int.max_value())
}

fn orders_in(db: State, user: User, all: Map<Text, Project>) -> List<BookedOrder> {
  var orders = List<BookedOrder>()
  for project_id, saved in all {
    :ordered(winner, order) = saved.sale.outcome else continue
    contractor = access.contractor_name(db, user, winner)
    orders.push(BookedOrder { project_id, project: saved.details.name, contractor, order })
  }

  orders
}
