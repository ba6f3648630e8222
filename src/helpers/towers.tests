// The two projects that most scenes start with. Each is called Tower, and has three bidders.
import test_tabs { BrowserTab }
import server/scenarios { TestClient }
import ./actions { add_project, add_quote, contractor_id }
import ./users { joined }
import ./values { dampers_at, offer_of }

pub data OnePartTower { id: Text, acme: Text, birch: Text, crest: Text }

// Each bidder is quoted 100 FD-150, so Acme's comes to $5,000, Birch's $4,000 and Crest's $4,500.
pub fn add_one_part_tower(client: TestClient, bid_day: Int = 10) -> OnePartTower {
  id = add_project(client, "Tower", bid_day: bid_day)
  acme = add_quote(client, id, "Acme", dampers_at(50))
  birch = add_quote(client, id, "Birch", dampers_at(40))
  OnePartTower { id, acme, birch, crest: add_quote(client, id, "Crest", dampers_at(45)) }
}

pub data TwoPartTower { id: Text, apex: Text, brandt: Text, crest: Text }

// The bidders differ in their parts and quantities, as a test of addenda needs. Apex's quote comes
// to $1,200, Brandt's $1,520 and Crest's $720.
pub fn add_two_part_tower(client: TestClient) -> TwoPartTower {
  id = add_project(client, "Tower")
  TwoPartTower {
    id,
    apex: add_quote(client, id, "Apex", offer_of([("FD-1", 10, 100), ("LV-2", 4, 50)])),
    brandt: add_quote(client, id, "Brandt", offer_of([("FD-1", 12, 110), ("LV-2", 4, 50)])),
    crest: add_quote(client, id, "Crest", offer_of([("fd-1", 8, 90)])),
  }
}

// Ann has quoted Tower, and Bob has its screen open. Dunmore is yet to be quoted.
pub fn open_two_part_tower() -> (TestClient, TwoPartTower, BrowserTab) {
  (ann, bob) = (joined("ann"), joined("bob"))
  tower = add_two_part_tower(ann)
  _ = contractor_id(ann, "Dunmore")
  tab = bob.open_tab("/projects/{tower.id}")
  (ann, tower, tab)
}

// What the form for a copy of Brandt's quote says once that has missed an addendum.
pub const copy_warning =
  "The quote for Brandt missed an addendum, so check this copy's parts and prices."
