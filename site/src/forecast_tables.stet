// The forecast's three breakdowns.
import fields
import locale
import time
import extra/data_table { column }
import ../../share/pricing { Usd }
import ../../src/forecast { BookedOrder, Month }
import ../../src/projects { ListedProject }
import ./labels { dollars }
import ./today

// A project or a month. Only a project's row links anywhere.
data RangeRow {
  id: Text,
  title: Text,
  note: Text,
  warning: Text,
  low: Usd,
  high: Usd,
  is_project: Bool,
}

RangeRow is fields.Fields

pub view ProjectTable(open: List<ListedProject>, unequal_ids: List<Text>) {
  live rows =
    open.filter_map(it => project_row(it, unequal_ids.has(it.id))).sorted_by(row => -row.high.units)

  <RangeTable title="Project" rows={@rows}/>
}

fn project_row(listed: ListedProject, is_unequal: Bool) -> RangeRow? {
  range = try listed.range
  RangeRow {
    id: listed.id,
    title: listed.name,
    note: if listed.winner is some(name) {
      "Won by {name}"
    } else {
      listed.bidder_count.with_noun("bidder", "bidders")
    },
    warning: if is_unequal { "Unequal prices" } else { "" },
    low: range.low,
    high: range.high,
    is_project: true,
  }
}

pub view MonthTable(months: List<Month>) {
  <RangeTable title="Order expected" rows={months.map(month => month_row(month, today.date))}/>
}

fn month_row(month: Month, day: time.Date) -> RangeRow {
  title = month.start.map(start => locale.date(start, :month_and_year)) else "No date yet"
  is_past = month.start is some(start) and start < day.with_day(1)
  RangeRow {
    id: title,
    title,
    note: month.project_count.with_noun("project", "projects"),
    warning: if is_past { "Already past" } else { "" },
    low: month.range.low,
    high: month.range.high,
    is_project: false,
  }
}

view RangeTable(title: Str, rows: List<RangeRow>) {
  live columns = [
    column("title", title, sortable: false, cell_class: "wrap"),
    column("range", "Range", cell_class: "range-cell wide-only", has_data: false),
    column("low", "Lowest"),
    column("high", "Highest"),
  ]
  live table = data_table.table(rows, row => row.id, @columns)
  live scale = rows.map(row => row.high).max() else 0

  <data_table.Table table={@table} label="Forecast" empty="No project has an open quote.">
    view cell(row, field) {
      match field {
        "title" => <RowTitle row={row}/>
        "range" => <RangeBar low={percent(row.low, @scale)} high={percent(row.high, @scale)}/>
        "low" => "{dollars(row.low)}"
        else => "{dollars(row.high)}"
      }
    }
  </data_table.Table>
  if @table.page_count > 1 { <data_table.Footer table={@table}/> }
}

view RowTitle(row: RangeRow) {
  <div class="titled">
    if row.is_project {
      <a class="row-link" href="/projects/{row.id}">{row.title}</a>
    } else {
      <span>{row.title}</span>
    }
    <small>
      {row.note}
      if not row.warning.is_empty() { " · " <span class="danger">{row.warning}</span> }
    </small>
  </div>
}

fn percent(amount: Usd, scale: Usd) -> F64 {
  if scale == 0 { 0.0 } else { 100.0 * F64(amount.units) / F64(scale.units) }
}

// The bar is solid as far as the lowest value, and pale from there to the highest. The figures are
// beside it, so a screen reader can skip it.
view RangeBar(low: F64, high: F64) {
  <svg class="range-bar" aria-hidden="true">
    <rect class="high" width="{high.to_fixed(1)}%" height="100%" rx="3"/>
    <rect class="low" width="{low.to_fixed(1)}%" height="100%" rx="3"/>
  </svg>
}

data OrderRow {
  id: Text,
  project: Text,
  contractor: Text,
  po_number: Text,
  date: time.Date,
  amount: Usd,
}

OrderRow is fields.Fields

fn OrderRow.new(booked: BookedOrder) -> OrderRow {
  BookedOrder { project_id, project, contractor, order } = booked
  OrderRow {
    id: project_id,
    project,
    contractor,
    po_number: order.po_number,
    date: order.date,
    amount: order.amount,
  }
}

pub view OrderTable(orders: List<BookedOrder>) {
  live columns = [
    column("project", "Project", cell_class: "wrap"),
    column("contractor", "Contractor", cell_class: "wrap"),
    column("po_number", "PO number"),
    column("date", "Date"),
    column("amount", "Amount"),
  ]
  live table =
    data_table.table(orders.map(it => OrderRow(it)), row => row.id, @columns, default_sort: "-date")

  <data_table.DataTable table={@table} label="Orders" empty="No order has been recorded yet.">
    view cell(row, field) {
      match field {
        "project" => <a class="row-link" href="/projects/{row.id}">{row.project}</a>
        "date" => "{locale.date(row.date)}"
        "amount" => "{dollars(row.amount)}"
        else => "{@table.cell_text(row, field)}"
      }
    }
  </data_table.DataTable>
}
