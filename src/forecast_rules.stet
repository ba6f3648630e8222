// What the forecast's figures have to be. Only its claims use these, and they're written apart from
// its code, so that a slip there can't change them too.
import ./forecast { Month }
import ./project { Project }
import ./projects { ListedProject }
import ./valuation { Range }

// Whether a row has the facts about its project that the figures are worked out from.
pub spec fn is_row_for(row: ListedProject, saved: Project) -> Bool {
  row.range == valuation.range_of(saved.sale)
    and row.order_expected == saved.details.order_expected
    and (row.stage is :awarded) == (saved.sale.outcome is :awarded(_))
}

// The ends of one project's range, in cents.
pub spec fn low_of(row: ListedProject) -> Int { (row.range?.low else 0).units }
pub spec fn high_of(row: ListedProject) -> Int { (row.range?.high else 0).units }

pub spec fn is_total_of(total: Range, counted: [ListedProject]) -> Bool {
  total.low.units == counted.sum(low_of) and total.high.units == counted.sum(high_of)
}

// Whether each project falls in just one of the months, and each month adds up just its own.
pub spec fn is_breakdown_of(months: [Month], counted: [ListedProject]) -> Bool {
  (every row in counted {
    any month in months { is_expected_in(row, month) }
  })
    and (every i, a in months {
      every j, b in months { i == j or a.start != b.start }
    })
    and (every month in months { is_month_of(month, counted) })
}

pub spec fn is_month_of(month: Month, counted: [ListedProject]) -> Bool {
  own = counted.filter(row => is_expected_in(row, month))
  month.project_count == own.size
    and is_total_of(month.range, own)
    and (month.start is none or month.start?.day == 1)
}

pub spec fn is_expected_in(row: ListedProject, month: Month) -> Bool {
  match (row.order_expected, month.start) {
    (some(day), some(start)) => day.year == start.year and day.month == start.month
    (day, start) => day is none and start is none
  }
}

pub proof fn months_add_up(months: [Month], counted: [ListedProject]) {
  require is_breakdown_of(months, counted)
  claim months.sum(it => it.range.low.units) == counted.sum(low_of)
  claim months.sum(it => it.range.high.units) == counted.sum(high_of)

  // Take away the last month and its projects, and what's left is a breakdown too.
  last = months.last() else return
  earlier = months[..months.size - 1]
  rest = counted.filter(it => not is_expected_in(it, last))
  prove every month in earlier { is_month_of(month, rest) } by {
    filter_twice(counted, it => not is_expected_in(it, last), it => is_expected_in(it, month))
  }

  prove is_breakdown_of(earlier, rest)
  months_add_up(earlier, rest)
  filter_sum(counted, it => is_expected_in(it, last), low_of)
  filter_sum(counted, it => is_expected_in(it, last), high_of)
}

proof fn filter_twice(
  all: [ListedProject],
  wide: fn(ListedProject) -> Bool,
  narrow: fn(ListedProject) -> Bool,
) {
  require every row in all {
    if narrow(row) { wide(row) }
  }

  claim identical(all.filter(wide).filter(narrow), all.filter(narrow))

  if all.size > 0 { filter_twice(all[..all.size - 1], wide, narrow) }
}
