// A quote that's withdrawn or closed stays as it is, and is marked if it misses an addendum.
import test_tabs { css }
import server/scenarios
import ./duplicates
import ./helpers/actions {
  add_project, add_quote, award, contractor_id, revise, seen_now, send_addendum, set_withdrawn,
  take_back_decision,
}
import ./helpers/readings { earlier_totals, labels, shown_marks, totals }
import ./helpers/towers { add_two_part_tower, copy_warning, TwoPartTower }
import ./helpers/users { invited, joined }
import ./helpers/values { adding, offer_of, removing, replacing, repricing }
import ./main { play }
import ./price_check
import ./projects
import ./quotes

test "a restored quote is marked until someone confirms that they've checked it"
    with scenarios, test_tabs {
  play(() => {
    (ann, bob, (meg, _)) = (joined("ann"), joined("bob"), invited("meg", :manager))
    TwoPartTower { id, brandt, .. } = add_two_part_tower(ann)
    set_withdrawn(ann, id, brandt, true)
    send_addendum(ann, id, [repricing("FD-1", 95)])
    expect totals(ann, id) == [1150, 1520, 760] and shown_marks(ann, id).is_empty()

    tab = bob.open_tab("/projects/{id}")
    tab.click("More for Brandt")
    tab.click("Restore")
    expect tab.texts(css(".bid h3, .bid-missed strong"))
      == ["Apex", "Brandt", "Missed an addendum", "Crest"]
    expect tab.is_visible("Worth $760.00 – $1,520.00")
    expect meg.send(Server.price_check.list()).map(it => it.id) == [id]

    entries = ann.send(Server.projects.history(id))
    tab.click("I've checked it for Brandt")
    expect not tab.is_visible("Missed an addendum")
    expect tab.texts(css(".history p"))[0]
      == "bob checked the quote for Brandt, which had missed an addendum"
    expect ann.send(Server.projects.history(id))[1..] == entries
    expect labels(ann, id)[1] == "Q-1002" and earlier_totals(ann, id, brandt).is_empty()
  })
}

test "a reopened rival is marked if it would have changed, until it's revised by hand"
    with scenarios, test_tabs {
  play(() => {
    (ann, (meg, _)) = (joined("ann"), invited("meg", :manager))
    TwoPartTower { id, apex, brandt, .. } = add_two_part_tower(ann)
    award(ann, id, apex)
    send_addendum(ann, id, [repricing("LV-2", 40)])
    expect totals(ann, id) == [1160, 1520, 720] and shown_marks(ann, id).is_empty()
    take_back_decision(meg, id)
    expect shown_marks(ann, id) == ["Brandt"]

    tab = ann.open_tab("/projects/{id}")
    tab.click("Revise it")
    expect tab.is_visible("This quote missed an addendum. Saving a revision clears that mark.")
    tab.type("Unit price 2", "40")
    tab.click("Save revision")
    expect shown_marks(ann, id).is_empty()

    depot = add_project(ann, "Depot")
    ann.send(Server.duplicates.move_quote(seen_now(ann, id), brandt, depot))
    tab.visit("/projects/{depot}")
    expect tab.texts(css(".bid-total")) == ["$1,480.00"]
    tab.click("Q-1002 rev 1")
    tab.click("Q-1002")
    expect tab.texts(css(".quote-sheet strong")) == ["Superseded", "$1,520.00"]
  })
}

test "the mark outlasts a move, a merge, another addendum and a save that changes nothing"
    with scenarios {
  play(() => {
    ann = joined("ann")
    TwoPartTower { id, brandt, .. } = add_two_part_tower(ann)
    (depot, school) = (add_project(ann, "Depot"), add_project(ann, "School"))
    set_withdrawn(ann, id, brandt, true)
    send_addendum(ann, id, [removing("LV-2")])
    ann.send(Server.duplicates.move_quote(seen_now(ann, id), brandt, depot))
    ann.send(Server.duplicates.merge(seen_now(ann, depot), school))
    set_withdrawn(ann, school, brandt, false)
    revise(ann, school, brandt, ann.send(Server.projects.one(school)).bids[0].offer)
    send_addendum(ann, school, [repricing("FD-1", 100)])
    award(ann, school, brandt)
    expect shown_marks(ann, school) == ["Brandt"] and totals(ann, school) == [1400]
  })
}

test "a withdrawn quote that couldn't take an addendum is marked, and doesn't stop it"
    with scenarios {
  play(() => {
    ann = joined("ann")
    id = add_two_part_tower(ann).id
    (change, offer) = each(
      (removing("LV-2"), offer_of([("LV-2", 1, 50)])),
      (replacing("LV-2", "GR-4", 1), offer_of([("LV-2", 1, 1), ("GR-4", 1_000_000, 1)])),
    )

    dunmore = add_quote(ann, id, "Dunmore", offer)
    set_withdrawn(ann, id, dunmore, true)
    send_addendum(ann, id, [change])
    set_withdrawn(ann, id, dunmore, false)
    expect shown_marks(ann, id) == ["Dunmore"]
      and ann.send(Server.projects.one(id)).bids[3].offer == offer
  })
}

test "a mark is only cleared on an open quote, from a screen that has seen every addendum"
    with scenarios {
  play(() => {
    ann = joined("ann")
    TwoPartTower { id, apex, brandt, .. } = add_two_part_tower(ann)
    set_withdrawn(ann, id, brandt, true)
    send_addendum(ann, id, [repricing("FD-1", 95)])
    for (contractor_id, message) in [
      (brandt, "That quote has been withdrawn."),
      (apex, "That has already been done."),
    ] {
      expect ann.send(Server.quotes.confirm_checked(seen_now(ann, id), contractor_id)) fails e
        and e.message == message
    }

    set_withdrawn(ann, id, brandt, false)
    old_screen = seen_now(ann, id)
    set_withdrawn(ann, id, brandt, true)
    send_addendum(ann, id, [adding(1, "GR-4", 20)])
    set_withdrawn(ann, id, brandt, false)
    expect ann.send(Server.quotes.confirm_checked(old_screen, brandt)) fails e
      and e.code == "changed_elsewhere"
    expect shown_marks(ann, id) == ["Brandt"]
  })
}

test "a copy of a marked quote gets a warning, and isn't marked itself" with scenarios, test_tabs {
  play(() => {
    (ann, bob) = (joined("ann"), joined("bob"))
    TwoPartTower { id, apex, brandt, .. } = add_two_part_tower(ann)
    _ = contractor_id(ann, "Dunmore")
    set_withdrawn(ann, id, brandt, true)
    send_addendum(ann, id, [repricing("FD-1", 95)])

    // A withdrawn quote doesn't show its mark, but it can be copied.
    tab = bob.open_tab("/projects/{id}/new-quote?like={brandt}")
    expect tab.texts(css(".alert")) == [copy_warning]
    tab.click("Cancel")
    set_withdrawn(ann, id, brandt, false)
    tab.visit("/projects/{id}/new-quote?like={apex}")
    expect tab.value("Unit price 1") == "95.00" and tab.count(css(".alert")) == 0
    tab.click("Cancel")

    tab.click("More for Brandt")
    tab.click("Copy for a rival")
    expect tab.texts(css(".alert")) == [copy_warning]
    tab.type("Contractor", "Dunmore")
    tab.click(css("[role=option]", text: "Dunmore"))
    tab.click("Save quote")
    expect totals(ann, id) == [1150, 1520, 760, 1520] and shown_marks(ann, id) == ["Brandt"]
  })
}

test "a quote that's moved or merged in isn't marked for an earlier addendum" with scenarios {
  play(() => {
    ann = joined("ann")
    (id, depot) = (add_two_part_tower(ann).id, add_project(ann, "Depot"))
    dunmore = add_quote(ann, depot, "Dunmore", offer_of([("FD-1", 1, 100)]))
    send_addendum(ann, id, [repricing("FD-1", 95)])
    if each(true, false) {
      ann.send(Server.duplicates.move_quote(seen_now(ann, depot), dunmore, id))
    } else {
      ann.send(Server.duplicates.merge(seen_now(ann, depot), id))
    }

    expect totals(ann, id) == [1150, 1340, 760, 100] and shown_marks(ann, id).is_empty()
  })
}
