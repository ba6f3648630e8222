// What a user would find in the book now.
import test_tabs { BrowserTab, css }
import server/scenarios { TestClient }
import ../../share/pricing { Usd }
import ../projects
import ../revisions

pub fn totals(client: TestClient, project_id: Str) -> List<Usd> {
  client.send(Server.projects.one(project_id)).bids.map(bid => bid.total)
}

pub fn labels(client: TestClient, project_id: Str) -> List<Text> {
  client.send(Server.projects.one(project_id)).bids.map(bid => bid.label)
}

pub fn quantities(client: TestClient, project_id: Str) -> List<Text> {
  client.send(Server.projects.one(project_id)).bids
    .map(bid => bid.offer.lines.map(it => Text("{it.quantity} {it.part}")).join(", "))
}

// The names of the contractors whose quotes show "Missed an addendum".
pub fn shown_marks(client: TestClient, project_id: Str) -> List<Text> {
  bids = client.send(Server.projects.one(project_id)).bids
  bids.filter(bid => bid.shows_mark).map(bid => Text(bid.contractor.name))
}

pub fn statuses(tab: BrowserTab) -> List<Text> { tab.texts(css(".bid .badge")) }

pub fn earlier_totals(client: TestClient, project_id: Str, contractor_id: Str) -> List<Usd?> {
  client.send(Server.revisions.list(project_id, contractor_id)).map(it => it.total)
}

// With the newest first.
pub fn addendum_numbers(client: TestClient, project_id: Str) -> List<Int> {
  client.send(Server.projects.history(project_id))
    .filter_map(it => if it.event.action is :issued_addendum(issued) {
      issued.number
    } else {
      none
    })
}

// Who made each entry in a project's history, with the newest first.
pub fn authors(client: TestClient, project_id: Str) -> List<Text> {
  client.send(Server.projects.history(project_id)).map(entry => entry.who)
}
