// The sales manager's view of the whole book.
import time
import server/backend { User }
import ../share/pricing { Usd }
import ./access
import ./book
import ./forecast_rules {
  high_of, is_breakdown_of, is_expected_in, is_month_of, is_row_for, is_total_of, low_of,
}
import ./price_check
import ./projects { ListedProject }
import ./sale { Order }
import ./state { State }
import ./valuation { Range }

// `start` is the month's first day, or none for the projects that have no date.
pub data Month { start: time.Date?, project_count: Int, range: Range }

pub data BookedOrder { project_id: Text, project: Text, contractor: Text, order: Order }

pub data Forecast {
  range: Range,
  awarded: Usd,

  // What a plain list of quotes would have promised.
  quote_count: Int,
  quotes_added_up: Usd,
  projects: List<ListedProject>,
  unequal_ids: List<Text>,  // the projects on which rivals were given unequal prices
  months: List<Month>,
  orders: List<BookedOrder>,
}

export query whole_book(user: User, db: State) -> Forecast {
  claim if succeeds { access.is_manager(user) }

  // Each project that may still bring an order has one row, and no other has any.
  claim if succeeds {
    every id: Text {
      result.projects.count(row => row.id == id)
        == Int(valuation.range_of(book.sale_of(db, id)) is not none)
    }
  }

  claim if succeeds {
    every row in result.projects {
      book.project_of(db, row.id) is some(saved) and is_row_for(row, saved)
    }
  }

  // Each row adds its range to the total, and does so once.
  claim if succeeds { is_total_of(result.range, result.projects) }
  claim if succeeds {
    is_total_of(
      Range { low: result.awarded, high: result.awarded },
      result.projects.filter(row => row.stage is :awarded),
    )
  }

  claim if succeeds { is_breakdown_of(result.months, result.projects) }

  // The months neither lose any of the total nor count any of it twice.
  claim if succeeds {
    result.months.sum(it => it.range.low.units) == result.range.low.units
      and result.months.sum(it => it.range.high.units) == result.range.high.units
  }

  // Each order is listed once, as it was recorded.
  claim if succeeds {
    every id: Text {
      result.orders.count(row => row.project_id == id)
        == Int(book.sale_of(db, id).outcome.order() is not none)
    }
  }

  claim if succeeds {
    every row in result.orders {
      row.order == book.sale_of(db, row.project_id).outcome.order()
    }
  }

  // No sale is counted both as a hope and as an order.
  claim if succeeds {
    every hoped in result.projects {
      every booked in result.orders { hoped.id != booked.project_id }
    }
  }

  access.check_may_see_reports(user)
  rows = open_rows(db, user)
  var totals = List<Usd>(), unequal_ids = List<Text>()
  for row in rows {
    sale = access.project(db, user, row.id).sale
    totals.append(valuation.open_totals(sale))
    if not price_check.unequal_parts(db, user, sale).is_empty() { unequal_ids.push(row.id) }
  }

  Forecast {
    range: total_of(rows),
    awarded: awarded_among(rows),
    quote_count: totals.size,
    quotes_added_up: totals.sum(),
    projects: rows,
    unequal_ids,
    months: by_month(rows),
    orders: orders_in(db, user),
  }
}

fn open_rows(db: State, user: User) -> List<ListedProject> {
  claim if succeeds {
    every id: Text {
      result.count(row => row.id == id) == Int(valuation.range_of(book.sale_of(db, id)) is not none)
    }
  }

  claim if succeeds {
    every row in result {
      book.project_of(db, row.id) is some(saved) and is_row_for(row, saved)
    }
  }

  var rows = List<ListedProject>()
  for id in access.project_ids(db, user) {
    row = projects.listed(db, user, id, access.project(db, user, id))
    if row.range is not none { rows.push(row) }
  }

  rows
}

fn total_of(counted: [ListedProject]) -> Range {
  claim is_total_of(result, counted)

  valuation.combined(counted.map(row => row.range))
}

fn awarded_among(open: [ListedProject]) -> Usd {
  proved require every row in open {
    if row.stage is :awarded { low_of(row) == high_of(row) }
  }

  claim is_total_of(Range { low: result, high: result }, open.filter(row => row.stage is :awarded))

  total_of(open.filter(row => row.stage is :awarded)).low
}

fn by_month(open: [ListedProject]) -> List<Month> {
  claim is_breakdown_of(result, open)
  claim result.sum(it => it.range.low.units) == open.sum(low_of)
  claim result.sum(it => it.range.high.units) == open.sum(high_of)

  groups = open.group_by(month_of).entry_list()
  var months = List<Month>()
  for done, group in groups {
    invariant months.size == done
    invariant every i, month in months { month.start == groups[i].key and is_month_of(month, open) }

    month = Month {
      start: group.key,
      project_count: group.value.size,
      range: total_of(group.value),
    }

    prove month.start is none or month.start?.day == 1
    prove identical(group.value, open.filter(it => month_of(it) == group.key))
    proof filter_same(open, it => is_expected_in(it, month), it => month_of(it) == group.key)
    months.push(month)
  }

  prove is_breakdown_of(months, open)
  proof forecast_rules.months_add_up(months, open)
  months.sorted_by(month => month.start.map(day => Int(day.day_number())) else Int.max_value())
}

fn month_of(row: ListedProject) -> time.Date? { row.order_expected?.with_day(1) }

fn orders_in(db: State, user: User) -> List<BookedOrder> {
  claim if succeeds {
    every id: Text {
      result.count(row => row.project_id == id)
        == Int(book.sale_of(db, id).outcome.order() is not none)
    }
  }

  claim if succeeds {
    every row in result {
      row.order == book.sale_of(db, row.project_id).outcome.order()
    }
  }

  var orders = List<BookedOrder>()
  for project_id in access.project_ids(db, user) {
    saved = access.project(db, user, project_id)
    :ordered(winner, order) = saved.sale.outcome else continue
    contractor = access.contractor_name(db, user, winner)
    orders.push(BookedOrder { project_id, project: saved.details.name, contractor, order })
  }

  orders
}
