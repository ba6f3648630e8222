// The sales manager's view of the whole book.
import time
import server/backend { User }
import ../share/pricing { Usd }
import ./access
import ./book
import ./forecast_rules {
  high_of, is_breakdown_of, is_expected_in, is_month_of, is_total_of, low_of,
}
import ./price_check
import ./project { Project }
import ./projects { ListedProject }
import ./sale { Order }
import ./state { State }
import ./valuation { Range }

// `start` is the month's first day, or none for the projects that have no date.
pub data Month { start: time.Date?, project_count: Int, range: Range }

pub data BookedOrder { project_id: Text, project: Text, contractor: Text, order: Order }

pub data Forecast {
  range: Range,
  awarded: Usd,

  // What a plain list of quotes would have promised.
  quote_count: Int,
  quotes_added_up: Usd,
  projects: List<ListedProject>,
  unequal_ids: List<Text>,  // the projects on which rivals were given unequal prices
  months: List<Month>,
  orders: List<BookedOrder>,
}

export query whole_book(user: User, db: State) -> Forecast {
  claim if succeeds { access.is_manager(user) }

  // Each project in the book adds its own range to the total, and does so once.
  claim if succeeds and access.projects(db, user) returns all {
    is_total_of(result.range, all.values())
  }

  claim if succeeds and access.projects(db, user) returns all {
    is_total_of(
      Range { low: result.awarded, high: result.awarded },
      open_among(all).values().filter(it => it.sale.outcome is :awarded(_)),
    )
  }

  claim if succeeds and access.projects(db, user) returns all {
    is_breakdown_of(result.months, open_among(all).values())
  }

  // The months neither lose any of the total nor count any of it twice.
  claim if succeeds {
    result.months.sum(it => it.range.low.units) == result.range.low.units
      and result.months.sum(it => it.range.high.units) == result.range.high.units
  }

  // Each project that may still bring an order has one row, and no other has any.
  claim if succeeds {
    every id: Text {
      result.projects.count(row => row.id == id)
        == Int(valuation.range_of(book.sale_of(db, id)) is not none)
    }
  }

  claim if succeeds {
    every row in result.projects { row.range == valuation.range_of(book.sale_of(db, row.id)) }
  }

  // Each order is listed once, as it was recorded.
  claim if succeeds {
    every id: Text {
      result.orders.count(row => row.project_id == id)
        == Int(book.sale_of(db, id).outcome.order() is not none)
    }
  }

  claim if succeeds {
    every row in result.orders {
      row.order == book.sale_of(db, row.project_id).outcome.order()
    }
  }

  // No sale is counted both as a hope and as an order.
  claim if succeeds {
    every hoped in result.projects {
      every booked in result.orders { hoped.id != booked.project_id }
    }
  }

  all = access.projects_for_report(db, user)
  open = open_among(all)
  counted = open.values()
  totals = counted.flat_map(it => valuation.open_totals(it.sale))
  Forecast {
    range: total_of(counted),
    awarded: awarded_among(counted),
    quote_count: totals.size,
    quotes_added_up: totals.sum(),
    projects: rows_for(db, user, open),
    unequal_ids: open
      .filter((_, saved) => not price_check.unequal_parts(db, user, saved.sale).is_empty())
      .keys(),
    months: by_month(counted),
    orders: orders_in(db, user, all),
  }
}

fn open_among(all: Map<Text, Project>) -> Map<Text, Project> {
  claim every id: Text {
    result.has(id) == (all.get(id) is some(saved) and valuation.range_of(saved.sale) is not none)
  }

  claim every id, saved in result { identical(all.get(id), some(saved)) }
  claim result.values().sum(low_of) == all.values().sum(low_of)
  claim result.values().sum(high_of) == all.values().sum(high_of)

  all.filter((_, saved) => valuation.range_of(saved.sale) is not none)
}

fn total_of(counted: [Project]) -> Range {
  claim is_total_of(result, counted)

  valuation.combined(counted.map(it => it.sale))
}

fn awarded_among(open: [Project]) -> Usd {
  claim is_total_of(
    Range { low: result, high: result },
    open.filter(it => it.sale.outcome is :awarded(_)),
  )

  total_of(open.filter(it => it.sale.stage() is :awarded)).low
}

fn rows_for(db: State, user: User, open: Map<Text, Project>) -> List<ListedProject> {
  claim if succeeds {
    every id: Text { result.count(row => row.id == id) == Int(open.has(id)) }
  }

  claim if succeeds {
    every row in result {
      open.get(row.id) is some(saved) and row.range == valuation.range_of(saved.sale)
    }
  }

  open.map((id, saved) => projects.listed(db, user, id, saved))
}

fn by_month(open: [Project]) -> List<Month> {
  claim is_breakdown_of(result, open)
  claim result.sum(it => it.range.low.units) == open.sum(low_of)
  claim result.sum(it => it.range.high.units) == open.sum(high_of)

  groups = open.group_by(month_of).entry_list()
  var months = List<Month>()
  for done, group in groups {
    invariant months.size == done
    invariant every i, month in months { month.start == groups[i].key and is_month_of(month, open) }

    month = Month {
      start: group.key,
      project_count: group.value.size,
      range: total_of(group.value),
    }

    prove month.start is none or month.start?.day == 1
    prove identical(group.value, open.filter(saved => month_of(saved) == group.key))
    proof filter_same(open, it => is_expected_in(it, month), it => month_of(it) == group.key)
    months.push(month)
  }

  prove is_breakdown_of(months, open)
  proof forecast_rules.months_add_up(months, open)
  months.sorted_by(month => month.start.map(day => Int(day.day_number())) else Int.max_value())
}

fn month_of(saved: Project) -> time.Date? { saved.details.order_expected?.with_day(1) }

fn orders_in(db: State, user: User, all: Map<Text, Project>) -> List<BookedOrder> {
  claim if succeeds {
    every id: Text {
      result.count(row => row.project_id == id)
        == Int(all.get(id)?.sale.outcome is some(:ordered(_, _)))
    }
  }

  claim if succeeds {
    every row in result {
      all.get(row.project_id) is some(saved) and saved.sale.outcome.order() == row.order
    }
  }

  var orders = List<BookedOrder>()
  for project_id, saved in all {
    :ordered(winner, order) = saved.sale.outcome else continue
    contractor = access.contractor_name(db, user, winner)
    orders.push(BookedOrder { project_id, project: saved.details.name, contractor, order })
  }

  orders
}
