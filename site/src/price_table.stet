// One project's unit prices, with a row for each part and a column for each bidder.
import fields
import locale
import extra/data_table
import ../../share/comparison { PartPrices }
import ../../src/bids { Bid }
import ./labels { dollars }

pub fn compare(rivals: [Bid]) -> List<PartPrices> {
  comparison.by_part(
    rivals
      .filter(bid => bid.status is not :withdrawn)
      .map(bid => (Text(bid.contractor.name), bid.offer.lines))
  )
}

data Row { part: Text, position: Int }

Row is fields.Fields

pub view PriceTable(bids: List<Bid>) {
  live rivals = bids.filter(bid => bid.status is not :withdrawn)
  live parts = compare(@rivals)
  live unequal_count = @parts.count(part => part.is_unequal())
  live rows = List.filled_by(@parts.size, position => Row { part: @parts[position].part, position })
  live columns = [data_table.column("part", "Part", sortable: false, cell_class: "wrap")]
    + @rivals.map(
      bid => data_table.column(
        bid.contractor_id,
        bid.contractor.name,
        numeric: true,
        has_data: false,
      )
    )
  live table = data_table.table(@rows, row => row.part, @columns)

  if @rivals.size < 2 { return }
  <section>
    <div class="row">
      <h2>"Unit prices"</h2>
      if @unequal_count == 0 {
        <span class="badge success">"The same for everyone"</span>
      } else {
        <span class="badge danger">"Unequal on {@unequal_count.with_noun("part", "parts")}"</span>
      }
    </div>
    <data_table.Table table={@table} label="Unit prices" cards={false} class="pin-first prices">
      view cell(row, field) {
        part = @parts.get(row.position) else return
        if @rivals.first_where(it => it.contractor_id == field) is some(bid) {
          <PriceCell part={part} contractor={bid.contractor.name}/>
        } else {
          <div class="titled"><span>{part.part}</span><small>{part.description}</small></div>
        }
      }
    </data_table.Table>
    if @table.page_count > 1 { <data_table.Footer table={@table}/> }
  </section>
}

view PriceCell(part: PartPrices, contractor: Str) {
  <div class="titled price">
    if part.given.first_where(it => it.contractor == contractor) is some(given) {
      extra = given.unit_price - part.lowest()
      <span class.danger={extra > 0}>{dollars(given.unit_price)}</span>
      <small>
        "× {locale.number(given.quantity)}"
        if extra > 0 { ", {dollars(extra)} higher" }
      </small>
    } else {
      <small>"Not quoted"</small>
    }
  </div>
}
