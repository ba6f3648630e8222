// Every part that rivals on an open project were given different prices for.
import fields
import extra/data_table
import ../../share/comparison { PartPrices }
import ../../src/price_check { UnequalProject }
import ./labels { dollars, StageBadge }
import ./layout { Shell }

view PriceCheckScreen() at "/price-check" in Shell {
  live found = await Server.price_check.list()

  <title>"Price check"</title>
  <hgroup>
    <h1>"Price check"</h1>
    <p>"Where rivals on an open project were given unequal prices for the same part."</p>
  </hgroup>
  if @found.is_empty() {
    <p class="empty">"Rivals have the same prices on every open project."</p>
  }
  for unequal in @found { <ProjectGaps unequal={unequal}/> }
}

data Row { part: Text, gap: Text }

Row is fields.Fields

// The gap is given as a share of the lowest price, unless that part was free.
fn describe_gap(part: PartPrices) -> Text {
  (lowest, gap) = (part.lowest(), part.highest() - part.lowest())
  if lowest == 0 { return dollars(gap) }
  percent = 100.0 * F64(gap.units) / F64(lowest.units)
  "{dollars(gap)} ({percent.to_fixed(1)}%)"
}

view ProjectGaps(unequal: UnequalProject) {
  live columns = [
    data_table.column("part", "Part", sortable: false, width: 240, cell_class: "wrap"),
    data_table.column("given", "Who was given what", cell_class: "wrap", has_data: false),
    data_table.column("gap", "Gap per unit", sortable: false, width: 170, numeric: true),
  ]
  live rows = unequal.parts.map(it => Row { part: it.part, gap: describe_gap(it) })
  live table = data_table.table(@rows, row => row.part, @columns)

  <section>
    <div class="row">
      <h2><a class="quiet" href="/projects/{unequal.id}">{unequal.name}</a></h2>
      <StageBadge stage={unequal.stage}/>
    </div>
    <data_table.Table table={@table} label="Unequal prices on {unequal.name}">
      view cell(row, field) {
        part = unequal.parts.first_where(it => it.part == row.part) else return
        match field {
          "part" => <div class="titled">
            <span>{part.part}</span><small>{part.description}</small>
          </div>
          "given" => <Levels part={part}/>
          else => <strong class="danger">{row.gap}</strong>
        }
      }
    </data_table.Table>
    if @table.page_count > 1 { <data_table.Footer table={@table}/> }
  </section>
}

view Levels(part: PartPrices) {
  <div class="levels">
    for i, (price, contractors) in part.levels() key i {
      <strong>{dollars(price)}</strong><span>{contractors.join(", ")}</span>
    }
  </div>
}
