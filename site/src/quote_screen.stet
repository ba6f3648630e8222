// One quote, laid out to be printed for its contractor. So the sheet says nothing of their rivals.
import fields
import icons { Icon }
import locale
import extra/data_table
import ../../share/pricing { Line, Usd }
import ../../src/bids { Bid }
import ../../src/projects { ShownProject }
import ./labels { BidBadge, dollars }
import ./layout { Shell }

view QuoteScreen(
  id: Text,
  contractor_id: Text,
) at "/projects/{id}/quotes/{contractor_id}" in Shell {
  live shown = await Server.projects.one(id)

  if @shown.bids.first_where(it => it.contractor_id == contractor_id) is some(bid) {
    <title>"{bid.label} for {bid.contractor.name}"</title>
    <div class="row screen-only">
      <BackToProject shown={@shown}/>
      <BidBadge status={bid.status}/>
      <button class="primary end" on.click={Window.print()}>
        <Icon name={icons.printer}/>"Print"
      </button>
    </div>
    <Sheet shown={@shown} bid={bid}/>
  } else {
    <NoSuchQuote shown={@shown}/>
  }
}

pub view BackToProject(shown: ShownProject) {
  <a class="back" href="/projects/{shown.id}">
    <Icon name={icons.arrow_left}/>{shown.details.name}
  </a>
}

pub view NoSuchQuote(shown: ShownProject) {
  <BackToProject shown={shown}/>
  <p class="empty">"That contractor has no quote on this project."</p>
}

view Sheet(shown: ShownProject, bid: Bid) {
  <article class="card stack quote-sheet">
    <h1>"Quote {bid.label}"</h1>
    <dl>
      <div>
        <dt>"For"</dt>
        <dd class="titled">
          <span>{bid.contractor.name}</span><small>{bid.contractor.contact}</small>
        </dd>
      </div>
      <div>
        <dt>"Project"</dt>
        <dd class="titled">
          <span>{shown.details.name}</span><small>{shown.details.location}</small>
        </dd>
      </div>
      <div>
        <dt>"Priced"</dt>
        <dd class="titled">
          <span>{locale.moment_date(bid.priced_at)}</span><small>"by {bid.priced_by}"</small>
        </dd>
      </div>
    </dl>
    <Lines lines={bid.offer.lines}/>
    <p class="grand-total">"Total " <strong>{dollars(bid.total)}</strong></p>
    if not bid.offer.terms.is_blank() { <p class="note">{bid.offer.terms}</p> }
  </article>
}

data Row { part: Text, description: Text, quantity: Text, price: Text, amount: Text }

Row is fields.Fields

fn Row.new(line: Line) -> Row {
  Row {
    part: line.part,
    description: line.description,
    quantity: locale.number(line.quantity),
    price: dollars(line.unit_price),
    amount: dollars(line.amount()),
  }
}

view Lines(lines: List<Line>) {
  live columns = [
    data_table.column("part", "Part", sortable: false),
    data_table.column("description", "Description", sortable: false, cell_class: "wrap"),
    data_table.column("quantity", "Quantity", sortable: false, numeric: true),
    data_table.column("price", "Unit price", sortable: false, numeric: true),
    data_table.column("amount", "Amount", sortable: false, numeric: true),
  ]
  live table = data_table.table(
    lines.map(line => Row(line)),
    row => row.part,
    @columns,
    data_table.Query { page_size: pricing.max_lines },
  )

  <data_table.Table table={@table} label="Parts"/>
}
