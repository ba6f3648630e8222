// What a user does to the book, from a screen that's up to date.
import calls { Edit, Seen }
import test_tabs { BrowserTab }
import server/scenarios { TestClient }
import ../addenda
import ../addendum { Change }
import ../contractor { ContractorDetails }
import ../contractors
import ../decisions
import ../project { ProjectDetails, Standing }
import ../projects
import ../quote { Offer }
import ../quotes { NewOffer }
import ../sale { OrderAmount }
import ../undoing
import ./values { addendum_of, march, order_for }

// ## Projects

pub fn add_project(client: TestClient, name: Str, bid_day: Int = 10) -> Text {
  client.send(Server.projects.add(ProjectDetails { name, bid_date: march(bid_day) }))
}

pub fn edit_details(client: TestClient, id: Str, details: ProjectDetails) {
  was = client.send(Server.projects.one(id)).details
  _ = client.send(Server.projects.update(id, Edit.of(was, details)))
}

// What a screen that's opened now would send with a decision.
pub fn seen_now(client: TestClient, project_id: Str) -> Seen<Standing> {
  Seen.of(client.send(Server.projects.one(project_id)).standing)
}

// ## Contractors

// Returns the id of the contractor with this name, who is added if they're new.
pub fn contractor_id(client: TestClient, name: Str) -> Text {
  known = client.send(Server.contractors.list())
  known.first_where(listed => listed.details.name == name)?.id
    else client.send(Server.contractors.add(ContractorDetails { name }))
}

pub fn rename(client: TestClient, id: Str, name: Str) {
  known = client.send(Server.contractors.list())
  was = known.first_where(listed => listed.id == id)?.details else panic("they're listed")
  _ = client.send(Server.contractors.update(id, Edit.of(was, ContractorDetails { ..was, name })))
}

// ## Quotes

// Quotes the contractor with this name, and returns their id.
pub fn add_quote(client: TestClient, project_id: Str, name: Str, offer: Offer) -> Text {
  id = contractor_id(client, name)
  client.send(Server.quotes.add(project_id, begun_now(client, project_id, offer), id))
  id
}

// What a form that's opened now would send for this offer.
pub fn begun_now(client: TestClient, project_id: Str, offer: Offer) -> NewOffer {
  known_addenda = client.send(Server.projects.one(project_id)).addenda
  NewOffer { lines: offer.lines, terms: offer.terms, known_addenda }
}

pub fn type_line(tab: BrowserTab, number: Int, part: Str, quantity: Str, price: Str) {
  tab.type("Part {number}", part)
  tab.type("Quantity {number}", quantity)
  tab.type("Unit price {number}", price)
}

pub fn revise(client: TestClient, project_id: Str, contractor_id: Str, offer: Offer) {
  shown = client.send(Server.projects.one(project_id)).bids
  was = shown.first_where(it => it.contractor_id == contractor_id)?.offer else panic("it's quoted")
  _ = client.send(Server.quotes.revise(project_id, contractor_id, Edit.of(was, offer)))
}

pub fn set_withdrawn(client: TestClient, project_id: Str, contractor_id: Str, is_withdrawn: Bool) {
  client.send(
    Server.quotes.set_withdrawn(seen_now(client, project_id), contractor_id, is_withdrawn)
  )
}

// ## Addenda

pub fn send_addendum(client: TestClient, project_id: Str, changes: List<Change>) {
  client.send(Server.addenda.issue(seen_now(client, project_id), addendum_of(changes)))
}

pub fn send_undo(client: TestClient, project_id: Str, number: Int) {
  client.send(Server.undoing.undo_addendum(seen_now(client, project_id), number, "The wrong part"))
}

// ## Decisions

pub fn award(client: TestClient, project_id: Str, contractor_id: Str) {
  client.send(Server.decisions.name_winner(seen_now(client, project_id), contractor_id, march(1)))
}

pub fn take_order(client: TestClient, project_id: Str, amount: OrderAmount) {
  client.send(Server.decisions.record_order(seen_now(client, project_id), order_for(amount)))
}

pub fn write_off(client: TestClient, project_id: Str) {
  client.send(Server.decisions.record_loss(seen_now(client, project_id), :canceled, ""))
}

pub fn take_back_decision(client: TestClient, project_id: Str) {
  client.send(Server.decisions.take_back(seen_now(client, project_id), "A slip"))
}
