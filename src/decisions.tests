import test_tabs { css }
import server/scenarios { TestClient }
import ./account { joined }
import ./main { play }
import ./people { invited }
import ./projects { march }
import ./quotes { add_tower, seen_now, statuses }
import ./sale { order_for, OrderAmount }

pub fn award(client: TestClient, project_id: Str, contractor_id: Str) {
  client.send(Server.decisions.name_winner(seen_now(client, project_id), contractor_id, march(1)))
}

pub fn take_order(client: TestClient, project_id: Str, amount: OrderAmount) {
  client.send(Server.decisions.record_order(seen_now(client, project_id), order_for(amount)))
}

pub fn write_off(client: TestClient, project_id: Str) {
  client.send(Server.decisions.record_loss(seen_now(client, project_id), :canceled, ""))
}

pub fn undo(client: TestClient, project_id: Str) {
  client.send(Server.decisions.take_back(seen_now(client, project_id), "A slip"))
}

test "naming a winner closes the rivals, and an order follows" with scenarios, test_tabs {
  play(() => {
    ann = joined("ann")
    tab = ann.open_tab("/projects/{add_tower(ann).id}")
    tab.click("Mark Birch as the winner")
    expect tab.texts(css("dialog li div")) == ["Acme", "Crest"]
    tab.click("Name the winner")
    expect statuses(tab) == ["Closed", "Won the job", "Closed"]
    expect not tab.is_visible("Mark Acme as the winner") and not tab.is_visible("Add a quote")

    tab.click("Record the order")
    expect tab.value("Amount in dollars") == "4000.00"
    tab.type("PO number", "B-77")
    tab.type("Amount in dollars", "3950.50")
    tab.click("Save order")
    expect statuses(tab) == ["Closed", "Ordered", "Closed"]
    expect tab.texts(css(".outcome-text > *"))
      == ["Birch ordered $3,950.50", "Order B-77, dated Mar 1, 2027."]
    expect tab.count(css(".outcome button")) == 0
  })
}

test "the winner may buy from someone else" with scenarios, test_tabs {
  play(() => {
    ann = joined("ann")
    tower = add_tower(ann)
    award(ann, tower.id, tower.acme)
    tab = ann.open_tab("/projects/{tower.id}")
    tab.click("No order is coming")
    tab.type("Anything to add", "They were 4% cheaper.")
    tab.click("Close the project")
    expect statuses(tab) == ["Won, no order", "Closed", "Closed"]
    expect tab.is_visible("The order went to a competitor.")
      and tab.is_visible("They were 4% cheaper.")
  })
}

test "a manager mends a wrong winner, one decision at a time" with scenarios, test_tabs {
  play(() => {
    (ann, (mia, _)) = (joined("ann"), invited("mia", :manager))
    tower = add_tower(ann)
    award(ann, tower.id, tower.acme)
    take_order(ann, tower.id, 5000)
    tab = mia.open_tab("/projects/{tower.id}")
    for button in ["Cancel the order", "Reopen the bidding"] {
      tab.click(button)
      tab.type("Why", "Wrong contractor")
      tab.click("Take it back")
    }

    expect statuses(tab) == ["Bidding", "Bidding", "Bidding"]
    expect tab.texts(css(".history p"))[..4] == [
      "mia reopened the bidding",
      "mia canceled order PO-1 for $5,000.00",
      "ann recorded order PO-1 for $5,000.00",
      "ann named Acme the winner",
    ]
    award(ann, tower.id, tower.birch)
  })
}

test "an estimator can't take back a winner, an order or a loss" with scenarios {
  play(() => {
    ann = joined("ann")
    tower = add_tower(ann)
    award(ann, tower.id, tower.acme)
    stage: sale.Stage = each(:awarded, :ordered, :lost)
    if stage is :ordered { take_order(ann, tower.id, 5000) }
    if stage is :lost { write_off(ann, tower.id) }
    expect undo(ann, tower.id) fails e and e.message == "Only a sales manager can do that."
  })
}

test "a call can't be planned for the past, or an order dated in the future" with scenarios {
  play(() => {
    ann = joined("ann")
    tower = add_tower(ann)
    last_month = time.Date { year: 2027, month: 2, day: 1 }
    expect ann.send(
      Server.decisions.name_winner(seen_now(ann, tower.id), tower.acme, last_month)
    ) fails e and e.message == "That day has already passed."

    award(ann, tower.id, tower.acme)
    postdated = Order { ..order_for(5000), date: march(3) }
    expect ann.send(Server.decisions.record_order(seen_now(ann, tower.id), postdated)) fails e
      and e.message == "An order can't be dated in the future."
  })
}
