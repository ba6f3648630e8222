import test_tabs { BrowserTab, css }
import server/scenarios { wait }
import ./helpers/actions { add_quote, award, send_addendum, take_order }
import ./helpers/readings { labels, totals }
import ./helpers/towers { add_two_part_tower, TwoPartTower }
import ./helpers/users { joined }
import ./helpers/values { adding, offer_of, removing }
import ./main { play }
import ./projects

fn type_repricing(tab: BrowserTab, part: Str, price: Str) {
  tab.click("Issue an addendum")
  tab.type("Reason", "The mill's new price")
  tab.type("Part 1", part)
  tab.type("Unit price 1", price)
}

test "the totals are shown before an addendum is saved, and the original can still be printed"
    with scenarios, test_tabs {
  play(() => {
    ann = joined("ann")
    id = add_two_part_tower(ann).id
    tab = ann.open_tab("/projects/{id}")
    type_repricing(tab, "FD-1", "90")
    expect not tab.is_visible("Save addendum")
    tab.click("Show the totals")
    expect tab.texts(css("tbody td")) == [
      "Apex", "$1,200.00", "$1,100.00", "New revision",
      "Brandt", "$1,520.00", "$1,280.00", "New revision",
      "Crest", "$720.00", "$720.00", "Unchanged",
    ]
    expect tab.texts(css(".ranges dd")) == ["$720.00 – $1,520.00", "$720.00 – $1,280.00"]
    expect totals(ann, id) == [1200, 1520, 720]

    tab.click("Save addendum")
    expect tab.texts(css(".bid-total")) == ["$1,100.00", "$1,280.00", "$720.00"]
    expect tab.texts(css(".history > li:first-child :is(p, .note, li)")) == [
      "ann issued addendum 1",
      "The mill's new price",
      "Repriced FD-1 to $90.00",
      "New totals: Apex $1,100.00, Brandt $1,280.00, Crest $720.00",
    ]

    for link in ["Q-1001 rev 1", "Q-1001"] {
      tab.click(link)
      tab.set_printing(true)
      expect ["Brandt", "Crest", "mill's"].all(secret => not tab.screen().contains(secret))
      expect tab.screen().contains("Superseded") == (link == "Q-1001")
      tab.set_printing(false)
    }

    expect tab.texts(css(".quote-sheet strong")) == ["Superseded", "$1,200.00"]
    expect tab.texts(css("tbody td")).filter(it => it != "")[..3] == ["FD-1", "10", "$100.00"]
    tab.visit("/projects/{id}/addendum")
    expect tab.value("Reason") == "" and tab.value("Part 1") == ""
  })
}

test "each kind of change can be typed, survives a reload, and is only saved as it was shown"
    with scenarios, test_tabs {
  play(() => {
    ann = joined("ann")
    id = add_two_part_tower(ann).id
    tab = ann.open_tab("/projects/{id}/addendum")
    for _ in 0..2 { tab.click("Add a change") }
    for (field, text) in [
      ("Reason", "New drawings"),
      ("Kind 1", "Substitute"), ("Part 1", "FD-1"), ("New part 1", "FD-9"),
      ("Description 1", "Damper"), ("Unit price 1", "120"),
      ("Kind 2", "Remove"), ("Part 2", "LV-2"),
      ("Kind 3", "Add"), ("Part 3", "GR-4"), ("Quantity 3", "50"), ("Unit price 3", "20"),
    ] {
      tab.type(field, text)
    }

    tab.reload()
    tab.click("Show the totals")
    tab.type("Quantity 3", "5")
    expect not tab.is_visible("Save addendum") and tab.count(css("tbody td")) == 0

    // Enter never saves.
    for _ in 0..2 { tab.press_in("Quantity 3", "enter") }
    tab.click("Save addendum")
    expect totals(ann, id) == [1300, 1540, 1060]
    expect ann.send(Server.projects.one(id)).bids[0].offer.lines[0].description == "Damper"
  })
}

test "a refusal says what's wrong, and what was typed stays" with scenarios, test_tabs {
  play(() => {
    ann = joined("ann")
    id = add_two_part_tower(ann).id
    tab = ann.open_tab("/projects/{id}")
    type_repricing(tab, "ZZ-9", "95")
    tab.click("Show the totals")
    expect tab.is_visible("ZZ-9 isn't on any open quote.")
    expect tab.attribute("Part 1", "aria-invalid") == "true"

    tab.type("Part 1", "FD-1")
    tab.type("Kind 1", "Substitute")
    tab.type("New part 1", "fd-1")
    tab.type("Unit price 1", "95")
    tab.click("Show the totals")
    expect tab.is_visible("That part is already named in this addendum.")
    expect tab.attribute("New part 1", "aria-invalid") == "true"

    tab.type("Kind 1", "Remove")
    tab.click("Show the totals")
    expect tab.has_text(css("form"), "The quote for Crest can't take this addendum.")

    tab.type("Kind 1", "Reprice")
    tab.click("Show the totals")
    tab.type("Reason", " ")
    tab.click("Save addendum")
    expect tab.is_visible("Say why, in up to 1,000 characters.")
    expect totals(ann, id) == [1200, 1520, 720] and ann.send(Server.projects.history(id)).size == 4
  })
}

test "a colleague's quote stops the save, and their open revision doesn't undo the addendum"
    with scenarios, test_tabs {
  set_time_limit(2m)
  play(() => {
    (ann, bob) = (joined("ann"), joined("bob"))
    TwoPartTower { id, apex, .. } = add_two_part_tower(ann)
    tab = ann.open_tab("/projects/{id}")
    type_repricing(tab, "FD-1", "95")
    tab.click("Show the totals")
    _ = add_quote(bob, id, "Dunmore", offer_of([("FD-1", 10, 100)]))
    bobs = bob.open_tab("/projects/{id}/quotes/{apex}/revise")
    bobs.type("Terms", "Net 30.")
    wait(2s)

    tab.click("Save addendum")
    expect tab.has_text(css("form"), "This project's quotes have changed since you saw them.")
    expect tab.value("Part 1") == "FD-1" and tab.value("Reason") == "The mill's new price"
    expect totals(ann, id) == [1200, 1520, 720, 1000]
    expect tab.texts(css("tbody td:nth-child(3)"))
      == ["$1,150.00", "$1,340.00", "$760.00", "$950.00"]

    // Bob presses either before his page has heard of the addendum, or after.
    is_late = each(false, true)
    if is_late {
      bobs.set_network(:late_request(2s))
      bobs.click("Save revision")
    }

    tab.click("Save addendum")
    wait(10s)
    bobs.set_network(:ok)
    if not is_late { bobs.click("Save revision") }
    expect labels(ann, id)[0] == "Q-1001 rev 1"
    bobs.click("Save revision")
    expect totals(ann, id) == [1150, 1340, 760, 950]
    expect ann.send(Server.projects.one(id)).bids[0].offer.terms == "Net 30."
  })
}

test "a colleague's open revision keeps an addendum's new line, and doesn't bring back an old one"
    with scenarios, test_tabs {
  play(() => {
    (ann, bob) = (joined("ann"), joined("bob"))
    TwoPartTower { id, apex, .. } = add_two_part_tower(ann)
    tab = bob.open_tab("/projects/{id}/quotes/{apex}/revise")
    tab.type("Quantity 1", "11")
    send_addendum(ann, id, [removing("LV-2"), adding(5, "GR-4", 20)])
    wait(2s)
    for _ in 0..2 { tab.click("Save revision") }
    lines = ann.send(Server.projects.one(id)).bids[0].offer.lines
    expect lines.map(it => Text("{it.quantity} {it.part}")) == ["11 FD-1", "5 GR-4"]
  })
}

test "an order that comes first stops the save, and the project then offers no addendum"
    with scenarios, test_tabs {
  play(() => {
    (ann, bob) = (joined("ann"), joined("bob"))
    TwoPartTower { id, apex, .. } = add_two_part_tower(ann)
    award(bob, id, apex)
    tab = ann.open_tab("/projects/{id}")
    type_repricing(tab, "FD-1", "95")
    tab.click("Show the totals")
    take_order(bob, id, 1200)
    tab.click("Save addendum")
    expect tab.has_text(css("form"), "This project has no open quote")
      and tab.value("Part 1") == "FD-1"
    tab.click("Cancel")
    expect tab.texts(css(".bid-total"))[0] == "$1,200.00"
      and not tab.is_visible("Issue an addendum")
  })
}
