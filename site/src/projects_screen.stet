// The book: one row for each project.
import fields
import icons { Icon }
import locale
import time
import extra/data_table { DataTable, FilterOption, Query }
import ../../share/pricing { Usd }
import ../../src/projects { ListedProject }
import ../../src/sale { Stage }
import ./labels { dollar_range, dollars, stage_label, StageBadge }
import ./layout { Shell }
import ./project_forms { NewProjectDialog }

data Row {
  id: Text,
  name: Text,
  location: Text,
  stage: Stage,
  bidders: Text,
  quotes: Text,
  bid_date: time.Date,
  highest: Usd?,
  worth: Text,
}

Row is fields.Fields

fn Row.new(listed: ListedProject) -> Row {
  Row {
    id: listed.id,
    name: listed.name,
    location: listed.location,
    stage: listed.stage,
    bidders: listed.winner else listed.bidder_count.with_noun("bidder", "bidders"),
    quotes: listed.quotes.join(" "),
    bid_date: listed.bid_date,
    highest: if listed.range is some(range) { range.high } else { listed.ordered },
    worth: if listed.range is some(range) {
      dollar_range(range)
    } else {
      listed.ordered.map(it => dollars(it)) else ""
    },
  }
}

fn columns() -> List<data_table.Column> {
  stages = Stage.all.map(stage => FilterOption { value: stage.name, label: stage_label(stage) })
  [
    data_table.column("name", "Project", cell_class: "wrap", also_shows: ["location"]),
    data_table.column("stage", "Stage", options: stages, cell_class: "card-top"),
    data_table.column("bidders", "Bidders or winner", cell_class: "wrap", also_shows: ["quotes"]),
    data_table.column("bid_date", "Bids due"),
    data_table.column("highest", "Worth"),
  ]
}

view ProjectsScreen(
  edit search: Text = "",
  edit filter: Text = "",
  edit sort: Text = "",
  edit page: Int = 1,
  edit page_size: Int = 25,
) at "/" in Shell {
  live listed = await Server.projects.list()
  live query = Query {
    search: @search,
    filter: @filter,
    sort: @sort,
    page: @page,
    page_size: @page_size,
  }

  live table = data_table.table(
    @listed.map(it => Row(it)),
    row => row.id,
    columns(),
    @query,
    default_sort: "stage,bid_date",
    on.query: (@search, @filter, @sort, @page, @page_size) = value.parts(),
  )
  var is_adding = false

  <title>"Projects"</title>
  <header>
    <hgroup>
      <h1>"Projects"</h1><p>"One row for each building, however many contractors ask."</p>
    </hgroup>
    <button class="primary" on.click={@is_adding = true}>
      <Icon name={icons.plus}/>"New project"
    </button>
  </header>
  <DataTable
    table={@table}
    label="Projects"
    empty="The book is empty. Add a project, and then a quote for each contractor who asks."
  >
    view cell(row, field) {
      match field {
        "name" => <div class="titled">
          <a class="row-link" href="/projects/{row.id}">{row.name}</a><small>{row.location}</small>
        </div>
        "stage" => <StageBadge stage={row.stage}/>
        "bid_date" => "{locale.date(row.bid_date)}"
        "highest" => "{row.worth}"
        else => "{@table.cell_text(row, field)}"
      }
    }
  </DataTable>
  if @is_adding { <NewProjectDialog on.close={@is_adding = false}/> }
}
