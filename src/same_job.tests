// A job that has its order never takes another, even under a second project.
import test_tabs { css }
import server/scenarios { TestClient }
import ./account { joined }
import ./decisions { award, take_order, undo, write_off }
import ./forecast
import ./main { play }
import ./people { invited }
import ./project { ProjectDetails }
import ./projects { days_ahead, edit_details }
import ./quotes { add_quote, dampers_at }
import ./sale { OrderAmount }

const has_its_order = "This job already has its order. New work needs its own name or bid date."

fn mill_school(bids_due_in: Int = 0) -> ProjectDetails {
  ProjectDetails {
    name: "Mill School",
    location: "40 Mill Road",
    bid_date: days_ahead(bids_due_in),
  }
}

// Returns the id of a new project that has Apex's order.
fn add_ordered(client: TestClient, details: ProjectDetails, amount: OrderAmount) -> Text {
  id = client.send(Server.projects.add(details))
  sell(client, id, amount)
  id
}

fn sell(client: TestClient, id: Str, amount: OrderAmount) {
  award(client, id, add_quote(client, id, "Apex", dampers_at(1)))
  take_order(client, id, amount)
}

test "an ordered job can only be entered again with another bid date" with scenarios, test_tabs {
  play(() => {
    (ann, (meg, _)) = (joined("ann"), invited("meg", :manager))
    first = add_ordered(ann, mill_school(), 100)
    tab = ann.open_tab("/")
    tab.click("New project")
    tab.type("Project name", "mill  school")
    tab.type("Address or town", "40 Mill Road")
    tab.type("Bids are due", "{days_ahead(0)}")
    tab.click("Add project")
    expect tab.is_visible(has_its_order)

    tab.type("Bids are due", "{days_ahead(90)}")
    expect tab.texts(css(".lookalikes a")) == ["Mill School"]
    tab.click("Add project")
    [_, second] = ann.send(Server.projects.list()) else panic("there should be two")
    expect edit_details(ann, second.id, ProjectDetails {
      ..mill_school(),
      name: second.name,
    }) fails e and e.message == has_its_order

    expect edit_details(ann, first, mill_school(bids_due_in: 90)) fails e
      and e.message == has_its_order

    sell(ann, second.id, 120)
    expect meg.send(Server.forecast.whole_book()).orders.map(it => it.order.amount) == [100, 120]
  })
}

test "a closed project isn't brought back beside its ordered twin" with scenarios {
  play(() => {
    (ann, (meg, _)) = (joined("ann"), invited("meg", :manager))
    first = ann.send(Server.projects.add(mill_school()))
    write_off(ann, first)
    _ = add_ordered(ann, mill_school(), 100)
    expect undo(meg, first) fails e and e.message == has_its_order
    expect meg.send(Server.projects.one(first)).stage is :lost
  })
}
