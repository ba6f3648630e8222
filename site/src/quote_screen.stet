// One quote or an earlier revision of it, laid out to be printed for its contractor. So the sheet
// says nothing of their rivals.
import fields
import icons { Icon }
import locale
import extra/data_table
import ../../share/pricing { Line, Usd }
import ../../src/bids { Bid }
import ../../src/projects { ShownProject }
import ../../src/revisions { ListedRevision, ShownRevision }
import ./labels { BidBadge, dollars }
import ./layout { Shell }

view QuoteScreen(
  id: Text,
  contractor_id: Text,
) at "/projects/{id}/quotes/{contractor_id}" in Shell {
  live shown = await Server.projects.one(id)
  live earlier = await Server.revisions.list(id, contractor_id)

  if @shown.bids.first_where(it => it.contractor_id == contractor_id) is some(bid) {
    <title>"{bid.label} for {bid.contractor.name}"</title>
    <div class="row screen-only">
      <BackToProject shown={@shown}/>
      <BidBadge status={bid.status}/>
      <PrintButton/>
    </div>
    Bid { label, offer, total, priced_by, priced_at, .. } = bid
    <Sheet
      shown={@shown}
      bid={bid}
      told={ShownRevision { label, offer, total, priced_by, priced_at }}
    />
    <EarlierRevisions project_id={id} contractor_id={contractor_id} earlier={@earlier}/>
  } else {
    <NoSuchQuote shown={@shown}/>
  }
}

view RevisionScreen(
  id: Text,
  contractor_id: Text,
  revision: Int,
) at "/projects/{id}/quotes/{contractor_id}/revisions/{revision}" in Shell {
  live shown = await Server.projects.one(id)
  live told = await Server.revisions.one(id, contractor_id, revision)

  if @shown.bids.first_where(it => it.contractor_id == contractor_id) is some(bid) {
    <title>"{@told.label} for {bid.contractor.name} (superseded)"</title>
    <div class="row screen-only">
      <a class="back" href="/projects/{id}/quotes/{contractor_id}">
        <Icon name={icons.arrow_left}/>"The current quote, {bid.label}"
      </a>
      <PrintButton/>
    </div>
    <Sheet shown={@shown} bid={bid} told={@told} is_superseded={true}/>
  } else {
    <NoSuchQuote shown={@shown}/>
  }
}

view PrintButton() {
  <button class="primary end" on.click={Window.print()}><Icon name={icons.printer}/>"Print"</button>
}

view EarlierRevisions(project_id: Text, contractor_id: Text, earlier: List<ListedRevision>) {
  if earlier.is_empty() { return }
  <section class="screen-only">
    <h2>"Earlier revisions"</h2>
    <ul class="list revisions">
      for listed in earlier {
        <li>
          if listed.total is some(total) {
            <div>
              <a href="/projects/{project_id}/quotes/{contractor_id}/revisions/{listed.revision}">
                {listed.label}
              </a>
              <small>"Superseded"</small>
            </div>
            <span class="number">{dollars(total)}</span>
          } else {
            <div><span>{listed.label}</span><small>"Not kept"</small></div>
          }
        </li>
      }
    </ul>
  </section>
}

pub view BackToProject(shown: ShownProject) {
  <a class="back" href="/projects/{shown.id}">
    <Icon name={icons.arrow_left}/>{shown.details.name}
  </a>
}

pub view NoSuchQuote(shown: ShownProject) {
  <BackToProject shown={shown}/>
  <p class="empty">"That contractor has no quote on this project."</p>
}

view Sheet(shown: ShownProject, bid: Bid, told: ShownRevision, is_superseded: Bool = false) {
  <article class="card stack quote-sheet">
    <h1>"Quote {told.label}"</h1>
    if is_superseded {
      <p class="superseded"><strong>"Superseded"</strong>" A later revision replaces this one."</p>
    }
    <dl>
      <div>
        <dt>"For"</dt>
        <dd class="titled">
          <span>{bid.contractor.name}</span><small>{bid.contractor.contact}</small>
        </dd>
      </div>
      <div>
        <dt>"Project"</dt>
        <dd class="titled">
          <span>{shown.details.name}</span><small>{shown.details.location}</small>
        </dd>
      </div>
      <div>
        <dt>"Priced"</dt>
        <dd class="titled">
          <span>{locale.moment_date(told.priced_at)}</span><small>"by {told.priced_by}"</small>
        </dd>
      </div>
    </dl>
    <Lines lines={told.offer.lines}/>
    <p class="grand-total">"Total " <strong>{dollars(told.total)}</strong></p>
    if not told.offer.terms.is_blank() { <p class="note">{told.offer.terms}</p> }
  </article>
}

data Row { part: Text, description: Text, quantity: Text, price: Text, amount: Text }

Row is fields.Fields

fn Row.new(line: Line) -> Row {
  Row {
    part: line.part,
    description: line.description,
    quantity: locale.number(line.quantity),
    price: dollars(line.unit_price),
    amount: dollars(line.amount()),
  }
}

view Lines(lines: List<Line>) {
  live columns = [
    data_table.column("part", "Part", sortable: false),
    data_table.column("description", "Description", sortable: false, cell_class: "wrap"),
    data_table.column("quantity", "Quantity", sortable: false, numeric: true),
    data_table.column("price", "Unit price", sortable: false, numeric: true),
    data_table.column("amount", "Amount", sortable: false, numeric: true),
  ]
  live table = data_table.table(
    lines.map(line => Row(line)),
    row => row.part,
    @columns,
    data_table.Query { page_size: pricing.max_lines },
  )

  <data_table.Table table={@table} label="Parts"/>
}
