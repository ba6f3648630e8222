import sim
import test_tabs { css }
import server/private_rows { Private }
import server/scenarios
import ./helpers/actions { add_project, add_quote, set_withdrawn }
import ./helpers/towers { add_one_part_tower, open_two_part_tower }
import ./helpers/users { joined }
import ./helpers/values { offer_of, order_for, quote_for }
import ./main { play }
import ./project { Project, ProjectDetails }
import ./quote { Offer, Quote }
import ./state { sales_team }

test "a part is suggested once, at the price that it was last quoted" with scenarios, test_tabs {
  play(() => {
    ann = joined("ann")
    _ = add_one_part_tower(ann)
    tab = ann.open_tab("/projects/{add_project(ann, "School")}/new-quote")
    tab.type("Part 1", "fd")
    tab.click(css("[role=option]"))
    expect tab.value("Part 1") == "FD-150" and tab.value("Unit price 1") == "45.00"
    expect ann.send(Server.parts.suggest("louver")).is_empty()
  })
}

test "a withdrawn quote's part is suggested for a quote, and not for an addendum"
    with scenarios, test_tabs {
  play(() => {
    (ann, tower, tab) = open_two_part_tower()
    dunmore = add_quote(ann, tower.id, "Dunmore", offer_of([("FD-9", 1, 70)]))
    set_withdrawn(ann, tower.id, dunmore, true)
    tab.click("Issue an addendum")
    tab.type("Part 1", "fd")
    expect tab.texts(css("[role=option] span")) == ["FD-1"]

    tab.visit("/projects/{tower.id}/quotes/{tower.apex}/revise")
    tab.type("Part 2", "fd-9")
    expect tab.texts(css("[role=option] :is(span, .muted)")) == ["FD-9", "last at $70.00"]
    tab.click(css("[role=option]"))
    expect tab.value("Part 2") == "FD-9" and tab.value("Unit price 2") == "50.00"
  })
}

test "a long search costs no more for there being many parts" {
  day = order_for(1).date
  var saved = Project {
    details: ProjectDetails { name: "Tower", bid_date: day },
    chaser_id: "ann",
    next_call: day,
  }

  lines = List.filled_by(200, id => Line { id, part: "P-{id}", quantity: 1, unit_price: 1 })
  saved.sale.add_quote("acme", Quote { ..quote_for(1), offer: Offer { lines } })
  var db = State {}
  db.projects.insert("tower", Private(sales_team, saved))

  (user, typed) = (backend.fake_user("ann"), "é".repeat(100_000))
  expect sim.bytes_allocated(() => { _ = suggest(user, db, typed) }) < 10 * typed.size
  expect suggest(user, db, " p-199 ").map(line => line.id) == [199]
}
