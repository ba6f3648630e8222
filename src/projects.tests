import test_tabs { css }
import server/scenarios { move_clock }
import ./helpers/actions { add_project, add_quote, award, edit_details, set_withdrawn, take_order }
import ./helpers/towers { add_one_part_tower }
import ./helpers/users { joined, signed_in }
import ./helpers/values { dampers_at, days_ahead, march }
import ./main { play }

test "an estimator adds a project, and a colleague corrects it" with scenarios, test_tabs {
  play(() => {
    ann = joined("ann").open_tab("/")
    expect ann.has_text(css("main"), "The book is empty.")
    ann.click("New project")
    ann.type("Project name", "Riverside Hospital")
    ann.type("Bids are due", "2027-03-10")
    ann.click("Add project")
    expect ann.texts(css(".facts > span")) == ["Out to bid", "Bids due Mar 10, 2027"]

    bo = joined("bo").open_tab("/")
    bo.click("Riverside Hospital")
    bo.click("Edit")
    bo.type("Address or town", "Dayton")
    bo.type("Order expected (optional)", "2027-05-03")
    bo.click("Save")
    expect bo.texts(css(".facts > span"))
      == ["Out to bid", "Dayton", "Bids due Mar 10, 2027", "Order expected May 3, 2027"]
    expect bo.texts(css(".history p")) == ["bo edited the details", "ann added the project"]
  })
}

test "the same project can't be entered twice, by adding or by renaming" with scenarios {
  play(() => {
    ann = joined("ann")
    (_, school) = (add_project(ann, "Tower"), add_project(ann, "School"))
    expect add_project(ann, " tower") fails e and e.message.contains("already in the book")

    was = ann.send(Server.projects.one(school)).details
    renamed = ProjectDetails { ..was, name: "TOWER" }
    expect ann.send(Server.projects.update(school, Edit.of(was, renamed))) fails e
      and e.message.contains("already in the book")
    _ = ann.send(Server.projects.add(ProjectDetails { ..renamed, location: "Another town" }))
  })
}

test "an edit from an old screen doesn't undo a colleague's" with scenarios {
  play(() => {
    (ann, bo) = (joined("ann"), joined("bo"))
    tower = add_project(ann, "Tower")
    was = ann.send(Server.projects.one(tower)).details
    _ = bo.send(Server.projects.update(tower, Edit.of(was, ProjectDetails {
      ..was,
      bid_date: march(20),
    })))

    expect ann.send(Server.projects.update(tower, Edit.of(was, ProjectDetails {
      ..was,
      name: "Spire",
    }))) fails e and e.code == "changed_elsewhere"
  })
}

test "the book shows what each project is worth, and finds one by a quote"
    with scenarios, test_tabs {
  play(() => {
    ann = joined("ann")
    (tower, school) = (add_one_part_tower(ann), add_project(ann, "School", bid_day: 2))
    set_withdrawn(ann, tower.id, tower.birch, true)
    award(ann, school, add_quote(ann, school, "Delta", dampers_at(7)))
    take_order(ann, school, 650)
    tab = ann.open_tab("/")
    expect tab.texts(css("tbody td")) == [
      "Tower", "Out to bid", "2 bidders", "Mar 10, 2027", "$4,500.00 – $5,000.00",
      "School", "Ordered", "Delta", "Mar 2, 2027", "$650.00",
    ]

    tab.type("Search", each("Q-1003", "crest"))
    test_tabs.wait(1s)
    expect tab.texts(css("tbody a")) == ["Tower"]
    tab.click("Tower")
    expect tab.is_visible("Worth $4,500.00 – $5,000.00")
  })
}

test "bids can't be due more than 730 days ahead, and can be due in the past"
    with scenarios, test_tabs {
  play(() => {
    ann = joined("ann")
    for (name, days) in [("Tower", 730), ("School", -30)] {
      _ = ann.send(Server.projects.add(ProjectDetails { name, bid_date: days_ahead(days) }))
    }

    tab = ann.open_tab("/")
    tab.click("New project")
    tab.type("Project name", "Depot")
    tab.type("Bids are due", "{days_ahead(733)}")
    tab.click("Add project")
    expect tab.is_visible("Choose a day within the next 730 days.")
    expect tab.attribute("Bids are due", "aria-invalid") == "true"
    expect ann.send(Server.projects.list()).size == 2
  })
}

test "a mistyped year in an edit leaves the bid date and the call as they were" with scenarios {
  play(() => {
    ann = joined("ann")
    tower = add_one_part_tower(ann)
    mistyped = ProjectDetails {
      name: "Tower",
      bid_date: time.Date { year: 2072, month: 3, day: 10 },
    }

    expect edit_details(ann, tower.id, mistyped) fails e and e.field == "bid_date"
    shown = ann.send(Server.projects.one(tower.id))
    expect shown.details.bid_date == march(10) and shown.follow_up?.plan.next_call == march(10)
  })
}

test "a project that's saved with a far bid date can be edited, and corrected" with scenarios {
  play(() => {
    // Setting the clock back leaves what an earlier release could have saved.
    far = ProjectDetails { name: "Tower", bid_date: days_ahead(730) }
    id = joined("ann").send(Server.projects.add(far))
    move_clock(-24h * 100)
    ann = signed_in("ann")
    _ = add_quote(ann, id, "Acme", dampers_at(1))
    edit_details(ann, id, ProjectDetails { ..far, name: "Spire", notes: "Check the year." })
    expect edit_details(ann, id, ProjectDetails { ..far, bid_date: days_ahead(729) }) fails e
      and e.field == "bid_date"
    edit_details(ann, id, ProjectDetails { ..far, bid_date: march(10) })
    expect ann.send(Server.follow_ups.list())[0].plan.next_call == march(10)
  })
}
