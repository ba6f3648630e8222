import calls { Edit }
import test_tabs { BrowserTab, css }
import server/scenarios { TestClient, becomes_true }
import ./decisions
import ./helpers/actions { add_project, add_quote, award, seen_now, take_order, write_off }
import ./helpers/towers { add_one_part_tower }
import ./helpers/users { invited, joined }
import ./helpers/values { dampers_at, order_for }
import ./main { play }
import ./project { ProjectDetails }
import ./projects

fn expect_order_on(client: TestClient, id: Str, day: Str) {
  was = client.send(Server.projects.one(id)).details
  dated = ProjectDetails { ..was, order_expected: time.Date.parse(day) }
  _ = client.send(Server.projects.update(id, Edit.of(was, dated)))
}

// Adds a project that Acme has won at $900, against Birch's $700.
fn add_awarded(client: TestClient, name: Str) -> Text {
  id = add_project(client, name)
  _ = add_quote(client, id, "Birch", dampers_at(7))
  award(client, id, add_quote(client, id, "Acme", dampers_at(9)))
  id
}

// Tower, School and Kiosk are open. Depot was ordered this year and Mill last year, Arena is lost,
// and Shed has no quotes.
fn fill_book(client: TestClient) {
  kiosk = add_project(client, "Kiosk")
  _ = add_quote(client, kiosk, "Acme", dampers_at(0.50))
  (school, tower) = (add_awarded(client, "School"), add_one_part_tower(client))
  expect_order_on(client, school, "2027-02-26")
  expect_order_on(client, tower.id, "2027-02-03")
  take_order(client, add_awarded(client, "Depot"), 850)
  last_year = Order { ..order_for(30), date: time.Date { year: 2026, month: 12, day: 31 } }
  client.send(
    Server.decisions.record_order(seen_now(client, add_awarded(client, "Mill")), last_year)
  )
  write_off(client, add_awarded(client, "Arena"))
  _ = add_project(client, "Shed")
}

fn headlines(tab: BrowserTab) -> List<Text> { tab.texts(css(".headlines dt + dd")) }

test "the forecast counts each open project once" with scenarios, test_tabs {
  play(() => {
    (mia, _) = invited("mia", :manager)
    fill_book(mia)
    tab = mia.open_tab("/forecast")
    expect headlines(tab) == ["$4,950.00", "$5,950.00", "$900.00", "$850.00"]
    expect tab.is_visible("1 project") and tab.is_visible("1 order")
    expect tab.is_visible(
      "Adding up all 5 open quotes would give $14,450.00, but they can only bring 3 orders."
    )
    expect tab.texts(css("tbody .titled > *")) == [
      "Tower",
      "3 bidders · Unequal prices",
      "School",
      "Won by Acme · Unequal prices",
      "Kiosk",
      "1 bidder",
    ]
    expect tab.texts(css("td:nth-child(3)")) == ["$4,000.00", "$900.00", "$50.00"]
    expect tab.texts(css("td:nth-child(4)")) == ["$5,000.00", "$900.00", "$50.00"]
    for bar in [
      `.low[width="80.0%"]`,
      `.high[width="100.0%"]`,
      `.low[width="18.0%"]`,
      `.high[width="1.0%"]`,
    ] {
      expect tab.attribute(css(bar), "height") == "100%"
    }
  })
}

test "the forecast breaks down by month, and lists the orders" with scenarios, test_tabs {
  play(() => {
    (mia, _) = invited("mia", :manager)
    fill_book(mia)
    tab = mia.open_tab("/forecast")
    tab.click("By month")
    expect tab.texts(css("tbody .titled > *, td:nth-child(3), td:nth-child(4)")) == [
      "February 2027",
      "2 projects · Already past",
      "$4,900.00",
      "$5,900.00",
      "No date yet",
      "1 project",
      "$50.00",
      "$50.00",
    ]
    tab.click("Orders")
    expect tab.texts(css("tbody td")) == [
      "Depot", "Acme", "PO-1", "Mar 1, 2027", "$850.00", "Mill", "Acme", "PO-1", "Dec 31, 2026",
      "$30.00",
    ]
  })
}

test "a manager's forecast follows an estimator's decisions" with scenarios, test_tabs {
  play(() => {
    (ann, (mia, _)) = (joined("ann"), invited("mia", :manager))
    tab = mia.open_tab("/forecast")
    expect headlines(tab) == ["$0.00", "$0.00", "$0.00", "$0.00"]
    tower = add_one_part_tower(ann)
    award(ann, tower.id, tower.crest)
    expect becomes_true(
      5s,
      () => headlines(tab) == ["$4,500.00", "$4,500.00", "$4,500.00", "$0.00"],
    )
    take_order(ann, tower.id, 4400)
    expect becomes_true(5s, () => headlines(tab) == ["$0.00", "$0.00", "$0.00", "$4,400.00"])
  })
}

test "an estimator isn't offered the forecast, and is refused it" with scenarios, test_tabs {
  play(() => {
    tab = joined("ann").open_tab("/")
    expect not tab.is_visible("Forecast")
    tab.visit("/forecast")
    expect tab.is_visible("Only a sales manager can see that report.")
  })
}
