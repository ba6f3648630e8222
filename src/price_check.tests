import test_tabs { css }
import server/scenarios { TestClient }
import ./helpers/actions { add_project, add_quote, award, set_withdrawn, take_order }
import ./helpers/towers { add_one_part_tower }
import ./helpers/users { invited, joined }
import ./helpers/values { dampers_at, offer_of }
import ./main { play }

// Only the dampers differ among the rivals. The louvers differ in quantity, and in the price to a
// contractor who has withdrawn.
fn add_school(client: TestClient) -> Text {
  id = add_project(client, "School")
  _ = add_quote(client, id, "Acme", offer_of([("FD-150", 10, 44), ("LV-400", 2, 90)]))
  _ = add_quote(client, id, "Birch", offer_of([("LV-400", 3, 90), ("fd-150", 12, 40)]))
  _ = add_quote(client, id, "Crest", offer_of([("FD-150", 10, 44)]))
  delta = add_quote(client, id, "Delta", offer_of([("LV-400", 2, 70)]))
  set_withdrawn(client, id, delta, true)
  id
}

test "a project's table has each rival's price for each part" with scenarios, test_tabs {
  play(() => {
    ann = joined("ann")
    tab = ann.open_tab("/projects/{add_school(ann)}")
    expect tab.is_visible("Unequal on 1 part")
    expect tab.texts(css("thead th")) == ["Part", "Acme", "Birch", "Crest"]
    expect tab.texts(css(".price > span")) == ["$44.00", "$40.00", "$44.00", "$90.00", "$90.00"]
    expect tab.texts(css(".price > small"))
      == ["× 10, $4.00 higher", "× 12", "× 10, $4.00 higher", "× 2", "× 3", "Not quoted"]
  })
}

test "a manager sees unequal prices within a project, and not between projects"
    with scenarios, test_tabs {
  play(() => {
    (mia, _) = invited("mia", :manager)
    _ = add_school(mia)
    depot = add_project(mia, "Depot")
    for name in ["Acme", "Birch"] { _ = add_quote(mia, depot, name, dampers_at(10)) }
    arena = add_project(mia, "Arena", bid_day: 2)
    _ = (
      add_quote(mia, arena, "Acme", dampers_at(0)),
      add_quote(mia, arena, "Birch", dampers_at(0.01)),
    )

    tab = mia.open_tab("/price-check")
    expect tab.texts(css("main h2")) == ["Arena", "School"]
    expect tab.texts(css(".levels > *"))
      == ["$0.00", "Acme", "$0.01", "Birch", "$40.00", "Birch", "$44.00", "Acme, Crest"]
    expect tab.texts(css("td .danger")) == ["$0.01", "$4.00 (10.0%)"]
  })
}

test "a project is checked until it's over, and only for a manager" with scenarios {
  play(() => {
    (ann, (mia, _)) = (joined("ann"), invited("mia", :manager))
    tower = add_one_part_tower(ann)
    award(ann, tower.id, tower.acme)
    expect ann.send(Server.price_check.list()) fails e and e.kind is :forbidden
    expect mia.send(Server.price_check.list()).size == 1
    take_order(ann, tower.id, 5000)
    expect mia.send(Server.price_check.list()).is_empty()
  })
}

test "the editor warns of a price that a rival wasn't given" with scenarios, test_tabs {
  play(() => {
    ann = joined("ann")
    tower = add_one_part_tower(ann)
    tab = ann.open_tab("/projects/{tower.id}/quotes/{tower.acme}/revise")
    expect tab.texts(css(".line-warning"))
      == ["Rivals were given $40.00 (Birch) and $45.00 (Crest)."]
    tab.type("Unit price 1", "45")
    expect tab.texts(css(".line-warning")) == ["Rivals were given $40.00 (Birch)."]
  })
}

test "projects that are still out to bid come first, and then the soonest" with scenarios {
  play(() => {
    (mia, _) = invited("mia", :manager)
    for (name, day) in [("Won", 1), ("Later", 9), ("Sooner", 5)] {
      id = add_project(mia, name, bid_day: day)
      _ = add_quote(mia, id, "Acme", dampers_at(1))
      birch = add_quote(mia, id, "Birch", dampers_at(2))
      if name == "Won" { award(mia, id, birch) }
    }

    expect mia.send(Server.price_check.list()).map(it => it.name) == ["Sooner", "Later", "Won"]
  })
}

test "a part number that was pasted with an unseen difference is still compared"
    with scenarios, test_tabs {
  play(() => {
    (mia, _) = invited("mia", :manager)
    id = add_project(mia, "School")
    pasted = each("FD-150\u{a0}SS", "FD-150  SS", "FD-150 SS\u{200b}", "FD\u{2011}150 SS")
    _ = add_quote(mia, id, "Acme", offer_of([("FD-150 SS", 1, 10)]))
    _ = add_quote(mia, id, "Birch", offer_of([(pasted, 1, 20)]))
    expect mia.open_tab("/projects/{id}").is_visible("Unequal on 1 part")
    expect mia.send(Server.price_check.list()).map(it => it.id) == [id]
  })
}
