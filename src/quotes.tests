import test_tabs { css }
import server/scenarios
import ./helpers/actions { add_project, add_quote, begun_now, contractor_id, type_line }
import ./helpers/readings { statuses }
import ./helpers/towers { add_one_part_tower, OnePartTower }
import ./helpers/users { joined }
import ./helpers/values { dampers_at, offer_of }
import ./main { play }
import ./projects

test "a project shows each bidder's quote, which can be withdrawn and restored"
    with scenarios, test_tabs {
  play(() => {
    ann = joined("ann")
    tab = ann.open_tab("/projects/{add_one_part_tower(ann).id}")
    expect tab.texts(css(".bid h3")) == ["Acme", "Birch", "Crest"]
    expect tab.texts(css(".bid-total")) == ["$5,000.00", "$4,000.00", "$4,500.00"]
    expect tab.texts(css(".bid-label")) == ["Q-1001 by ann", "Q-1002 by ann", "Q-1003 by ann"]
    tab.click("More for Birch")
    tab.click("Withdraw")
    expect statuses(tab) == ["Bidding", "Withdrawn", "Bidding"]
    expect tab.texts(css(".bid-end, .bid h3")) == ["Highest", "Acme", "Birch", "Lowest", "Crest"]
    tab.click("More for Birch")
    tab.click("Restore")
    expect statuses(tab) == ["Bidding", "Bidding", "Bidding"]
    expect tab.texts(css(".history p"))[..3] == [
      "ann restored the quote for Birch",
      "ann withdrew the quote for Birch",
      "ann quoted Crest $4,500.00",
    ]
  })
}

test "a quote's sheet adds up, and says nothing of the rivals" with scenarios, test_tabs {
  play(() => {
    ann = joined("ann")
    tower = add_one_part_tower(ann)
    _ = add_quote(ann, tower.id, "Delta", offer_of([("FD-150", 1200, 41.25), ("LV-400", 3, 0.10)]))
    tab = ann.open_tab("/projects/{tower.id}")
    tab.click("Q-1004")
    expect tab.texts(css("tbody td")).filter(it => it != "")
      == ["FD-150", "1,200", "$41.25", "$49,500.00", "LV-400", "3", "$0.10", "$0.30"]
    expect tab.is_visible("Total $49,500.30") and tab.is_visible("Delta")
    expect not tab.screen().contains("Acme")
  })
}

test "a revision is numbered, and can't undo a colleague's" with scenarios {
  play(() => {
    (ann, bo) = (joined("ann"), joined("bo"))
    OnePartTower { id, acme, .. } = add_one_part_tower(ann)
    _ = ann.send(Server.quotes.revise(id, acme, Edit.of(dampers_at(50), dampers_at(50))))
    _ = bo.send(Server.quotes.revise(id, acme, Edit.of(dampers_at(50), dampers_at(48))))
    late = Edit.of(dampers_at(50), dampers_at(60))
    expect ann.send(Server.quotes.revise(id, acme, late)) fails e and e.code == "changed_elsewhere"
    bid = copy ann.send(Server.projects.one(id)).bids[0]
    expect bid.label == "Q-1001 rev 1" and bid.total == 4800 and bid.priced_by == "bo"
  })
}

test "the server refuses an empty quote, a second one, and one for a stranger" with scenarios {
  play(() => {
    ann = joined("ann")
    OnePartTower { id, acme, .. } = add_one_part_tower(ann)
    expect add_quote(ann, id, "Delta", offer_of([])) fails e and e.message.contains("at least one")
    emptied = Edit.of(dampers_at(50), offer_of([]))
    expect ann.send(Server.quotes.revise(id, acme, emptied)) fails e
      and e.message.contains("at least one")
    expect add_quote(ann, id, "Acme", dampers_at(1)) fails e
      and e.message.contains("already has a quote")
    expect ann.send(Server.quotes.add(id, begun_now(ann, id, dampers_at(1)), "nobody")) fails e
      and e.kind is :not_found
  })
}

// ## The editor

test "an estimator quotes a new contractor, and mends a mistake on the way"
    with scenarios, test_tabs {
  play(() => {
    ann = joined("ann")
    tab = ann.open_tab("/projects/{add_project(ann, "Tower")}")
    tab.click("Add a quote")
    tab.click("New contractor")
    tab.type("Company name", "Acme")
    tab.click("Add contractor")
    expect tab.value("Contractor") == "Acme"

    type_line(tab, 1, "FD-150", "12", "41.25")
    tab.click("Add a part")
    type_line(tab, 2, "fd-150", "3", "100")
    expect tab.texts(css(".line-amount")) == ["$495.00", "$300.00"]
    expect tab.is_visible("Total $795.00")
    tab.click("Save quote")
    expect tab.is_visible("That part is already on this quote.")

    tab.type("Part 2", "LV-400")
    tab.click("Save quote")
    expect tab.texts(css(".bid h3, .bid-total, .bid-label")) == ["Acme", "$795.00", "Q-1001 by ann"]
  })
}

test "a rival's quote starts as a copy, and survives a reload" with scenarios, test_tabs {
  play(() => {
    ann = joined("ann")
    _ = contractor_id(ann, "Delta")
    tab = ann.open_tab("/projects/{add_one_part_tower(ann).id}")
    tab.click("Add a quote")
    expect tab.value("Unit price 1") == "50.00"
    tab.click("Cancel")
    tab.click("More for Birch")
    tab.click("Copy for a rival")
    tab.type("Quantity 1", "110")
    tab.reload()
    tab.type("Contractor", "Delta")
    tab.click("Save quote")
    expect tab.texts(css(".bid-total")) == ["$5,000.00", "$4,000.00", "$4,500.00", "$4,400.00"]
  })
}

test "an estimator revises a quote by replacing a part" with scenarios, test_tabs {
  play(() => {
    ann = joined("ann")
    tab = ann.open_tab("/projects/{add_one_part_tower(ann).id}")
    tab.click("More for Birch")
    tab.click("Revise")
    tab.click("Add a part")
    type_line(tab, 2, "FD-200", "10", "60")
    tab.click("Remove line 1")
    tab.click("Save revision")
    expect tab.texts(css(".bid-total")) == ["$5,000.00", "$600.00", "$4,500.00"]
    expect tab.texts(css(".history p"))[0] == "ann revised the quote for Birch to $600.00"
  })
}
