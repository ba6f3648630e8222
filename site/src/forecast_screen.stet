// What the open projects may bring, and what has been ordered.
import widgets/tabs
import ../../share/pricing { Usd }
import ../../src/forecast { Forecast }
import ./forecast_tables { MonthTable, OrderTable, ProjectTable }
import ./labels { dollars }
import ./layout { Shell }
import ./today

table Breakdown | title: Str {
  projects      | "By project"
  months        | "By month"
  orders        | "Orders"
}

view ForecastScreen(edit show: Breakdown = :projects) at "/forecast" in Shell {
  live book = await Server.forecast.whole_book()

  <title>"Forecast"</title>
  <hgroup>
    <h1>"Forecast"</h1><p>"Each open project adds one quote to each end of the range."</p>
  </hgroup>
  <Headlines book={@book}/>
  if @book.quote_count > @book.projects.size {
    <p class="overcount">
      "Adding up all {@book.quote_count} open quotes would give "
      <s>{dollars(@book.quotes_added_up)}</s>
      ", but they can only bring {@book.projects.size.with_noun("order", "orders")}."
    </p>
  }
  <tabs.Tabs
    id="breakdown"
    aria-label="Breakdown"
    items={Breakdown.all}
    selected={@show}
    on.select={@show = value}
  >
    view label(tab) { {tab.title} }
  </tabs.Tabs>
  <tabs.Panel id="breakdown" class="stack">
    match @show {
      :projects => <ProjectTable open={@book.projects} unequal_ids={@book.unequal_ids}/>
      :months => <MonthTable months={@book.months}/>
      :orders => <OrderTable orders={@book.orders}/>
    }
  </tabs.Panel>
}

view Headlines(book: Forecast) {
  live this_year = book.orders.filter(it => it.order.date.year == today.date.year)
  live awarded_count = book.projects.count(it => it.stage is :awarded)

  <dl class="stats headlines">
    <Stat title="Lowest" amount={book.range.low} note="If the lowest quotes win"/>
    <Stat title="Highest" amount={book.range.high} note="If the highest quotes win"/>
    <Stat
      title="Of that, with a winner"
      amount={book.awarded}
      note={@awarded_count.with_noun("project", "projects")}
    />
    <Stat
      title="Ordered in {today.date.year}"
      amount={@this_year.sum(it => Usd(it.order.amount))}
      note={@this_year.size.with_noun("order", "orders")}
    />
  </dl>
}

view Stat(title: Str, amount: Usd, note: Str) {
  <div><dt>{title}</dt><dd>{dollars(amount)}</dd><dd>{note}</dd></div>
}
