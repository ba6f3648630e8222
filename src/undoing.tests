import calls { Edit }
import tasks
import test_tabs { css }
import server/backend
import server/saved_state
import server/scenarios { TestClient, becomes_true, kill, start, wait }
import ./book
import ./duplicates
import ./forecast
import ./helpers/actions {
  add_project, add_quote, award, revise, seen_now, send_addendum, send_undo, set_withdrawn,
  take_back_decision, take_order, write_off,
}
import ./helpers/readings {
  addendum_numbers, earlier_totals, labels, quantities, shown_marks, totals,
}
import ./helpers/towers { add_two_part_tower, TwoPartTower }
import ./helpers/users { invited, joined }
import ./helpers/values { adding, march, march_first, offer_of, removing, replacing, repricing }
import ./main { play }
import ./price_check
import ./project { ProjectDetails }
import ./projects
import ./quotes
import ./revisions
import ./valuation { Range }

// Expects the undo to be refused with this message, and to change nothing.
fn expect_refusal(client: TestClient, id: Str, number: Int, message: Str) {
  (before, entries) =
    (client.send(Server.projects.one(id)), client.send(Server.projects.history(id)))
  expect send_undo(client, id, number) fails e and e.message == message
  expect client.send(Server.projects.one(id)) == before
  expect client.send(Server.projects.history(id)) == entries
}

test "an undo takes apart the quantities that a substitution added up" with scenarios, test_tabs {
  play(() => {
    (ann, bob, (meg, _)) = (joined("ann"), joined("bob"), invited("meg", :manager))
    TwoPartTower { id, apex, .. } = add_two_part_tower(ann)
    before = ann.send(Server.projects.one(id))
    send_addendum(ann, id, [replacing("FD-1", "LV-2", 70)])
    expect totals(ann, id) == [980, 1120, 560]
    entries = ann.send(Server.projects.history(id))

    wait(1h)
    send_undo(bob, id, 1)
    after = ann.send(Server.projects.one(id))
    expect totals(ann, id) == [1200, 1520, 720]
    expect labels(ann, id) == ["Q-1001 rev 2", "Q-1002 rev 2", "Q-1003 rev 2"]
    expect after.bids.all(it => it.priced_by == "bob" and it.priced_at >= entries[0].at + 1h)
    expect quantities(ann, id) == ["10 FD-1, 4 LV-2", "12 FD-1, 4 LV-2", "8 fd-1"]
    expect after.bids.map(it => it.offer) == before.bids.map(it => it.offer)
    expect after.follow_up?.plan == before.follow_up?.plan
    expect ann.send(Server.revisions.one(id, apex, 1)).total == 980
    expect meg.send(Server.forecast.whole_book()).range == Range { low: 720, high: 1520 }
    expect ann.send(Server.projects.history(id))[1..] == entries
    expect meg.open_tab("/projects/{id}").texts(css(".history > li:first-child :is(p, .note)")) == [
      "bob undid addendum 1",
      "The wrong part",
      "New totals: Apex $1,200.00, Brandt $1,520.00, Crest $720.00",
    ]
  })
}

test "an undo revises just what the addendum did, once, and doesn't free its number"
    with scenarios {
  play(() => {
    (ann, (meg, _)) = (joined("ann"), invited("meg", :manager))
    id = add_two_part_tower(ann).id
    expect_refusal(ann, id, 0, "This project has no addendum 0.")
    send_addendum(ann, id, [repricing("FD-1", 90)])
    expect meg.send(Server.price_check.list()).is_empty()
    expect_refusal(ann, id, 2, "This project has no addendum 2.")
    send_undo(ann, id, 1)
    expect totals(ann, id) == [1200, 1520, 720]
    expect labels(ann, id) == ["Q-1001 rev 2", "Q-1002 rev 2", "Q-1003"]
    expect meg.send(Server.price_check.list()).map(it => it.id) == [id]
    expect_refusal(ann, id, 1, "Addendum 1 has already been undone.")

    send_addendum(ann, id, [removing("LV-2")])
    expect addendum_numbers(ann, id) == [2, 1]
    send_undo(ann, id, 2)
    expect quantities(ann, id) == ["10 FD-1, 4 LV-2", "12 FD-1, 4 LV-2", "8 fd-1"]
  })
}

test "only the highest-numbered addendum can be undone" with scenarios {
  play(() => {
    ann = joined("ann")
    id = add_two_part_tower(ann).id
    send_addendum(ann, id, [repricing("FD-1", 95)])
    send_addendum(ann, id, [adding(5, "GR-4", 20)])
    expect totals(ann, id) == [1250, 1440, 860]
    too_old = "Addendum 1 can't be undone. Addendum 2 has been issued since."
    expect_refusal(ann, id, 1, too_old)
    send_undo(ann, id, 2)
    expect totals(ann, id) == [1150, 1340, 760]
    expect labels(ann, id) == ["Q-1001 rev 3", "Q-1002 rev 3", "Q-1003 rev 3"]
    expect_refusal(ann, id, 1, too_old)
  })
}

test "an undo is refused once a quote that the addendum changed is revised by hand" with scenarios {
  play(() => {
    (ann, bob) = (joined("ann"), joined("bob"))
    TwoPartTower { id, apex, brandt, .. } = add_two_part_tower(ann)
    send_addendum(ann, id, [repricing("LV-2", 40)])
    offer = ann.send(Server.projects.one(id)).bids[1].offer
    revise(bob, id, brandt, Offer { ..offer, terms: "Freight allowed" })
    message = "Addendum 1 can't be undone. The quote for Brandt has been revised since."
    expect_refusal(ann, id, 1, message)
    expect totals(ann, id) == [1160, 1480, 720]

    // Putting the terms back doesn't help, and nor would restoring Apex.
    revise(bob, id, brandt, offer)
    set_withdrawn(bob, id, apex, true)
    expect_refusal(ann, id, 1, message)
  })
}

test "an undo needs a reason, and leaves the other quotes as they are" with scenarios {
  play(() => {
    (ann, bob) = (joined("ann"), joined("bob"))
    TwoPartTower { id, crest, .. } = add_two_part_tower(ann)
    send_addendum(ann, id, [repricing("LV-2", 40)])
    old_screen = seen_now(ann, id)
    revise(bob, id, crest, offer_of([("fd-1", 9, 90)]))
    _ = add_quote(bob, id, "Dunmore", offer_of([("LV-2", 4, 40)]))
    before = ann.send(Server.projects.one(id))
    expect ann.send(Server.undoing.undo_addendum(old_screen, 1, "A slip")) fails e
      and e.code == "changed_elsewhere"
    standing: Text = `{"project_id": "` + id + `", "revision": 6}`
    blank = ann.with_header("idempotency-key", "blank").post(
      "/_calls/undoing/undo_addendum",
      `{"seen": ` + standing + `, "number": 1, "reason": " "}`,
    )
    expect blank.status() == 400 and blank.body.contains("Say why")
    expect ann.send(Server.projects.one(id)) == before

    send_undo(ann, id, 1)
    expect totals(ann, id) == [1200, 1520, 810, 160]
    expect labels(ann, id) == ["Q-1001 rev 2", "Q-1002 rev 2", "Q-1003 rev 1", "Q-1004"]
    expect ann.send(Server.projects.one(id)).bids[2..] == before.bids[2..]
  })
}

test "an undo keeps the terms and the marks, and doesn't wait for a quote that it won't revise"
    with scenarios {
  play(() => {
    ann = joined("ann")
    TwoPartTower { id, apex, brandt, crest } = add_two_part_tower(ann)
    with_terms = Offer { ..ann.send(Server.projects.one(id)).bids[0].offer, terms: "Net 30" }
    revise(ann, id, apex, with_terms)

    // Brandt misses the first addendum and takes the second, and Crest does the opposite.
    set_withdrawn(ann, id, brandt, true)
    send_addendum(ann, id, [repricing("LV-2", 40)])
    set_withdrawn(ann, id, brandt, false)
    set_withdrawn(ann, id, crest, true)
    before = ann.send(Server.projects.one(id)).bids
    send_addendum(ann, id, [replacing("FD-1", "FD-9", 1)])
    send_undo(ann, id, 2)
    expect ann.send(Server.projects.history(id))[0].event.action is :undid_addendum(undone)
      and undone.totals.map(it => Text("{it.contractor} {it.total}"))
        == ["Apex 1160.00", "Brandt 1520.00"]

    set_withdrawn(ann, id, crest, false)
    after = ann.send(Server.projects.one(id)).bids
    expect after.map(it => it.offer) == before.map(it => it.offer)
    expect after[0].offer.terms == "Net 30" and shown_marks(ann, id) == ["Brandt", "Crest"]
  })
}

test "an undo waits while a quote that the addendum changed is withdrawn, closed or elsewhere"
    with scenarios {
  play(() => {
    (ann, (meg, _)) = (joined("ann"), invited("meg", :manager))
    TwoPartTower { id, apex, brandt, .. } = add_two_part_tower(ann)
    depot = add_project(ann, "Depot")
    send_addendum(ann, id, [removing("LV-2")])
    refused = "Addendum 1 can't be undone. It changed the quote for"

    set_withdrawn(ann, id, brandt, true)
    expect_refusal(ann, id, 1, "{refused} Brandt, which has been withdrawn.")
    set_withdrawn(ann, id, brandt, false)

    ann.send(Server.duplicates.move_quote(seen_now(ann, id), brandt, depot))
    expect_refusal(ann, id, 1, "{refused} Brandt, which has moved to another project.")
    expect_refusal(ann, depot, 1, "This project has no addendum 1.")
    ann.send(Server.duplicates.move_quote(seen_now(ann, depot), brandt, id))

    award(ann, id, apex)
    expect_refusal(ann, id, 1, "{refused} Brandt, which closed when a rival won.")
    if each(true, false) { take_order(ann, id, 1000) } else { write_off(ann, id) }
    expect_refusal(ann, id, 1, "{refused} Apex, which is closed now that the project is over.")
    for _ in 0..2 { take_back_decision(meg, id) }

    send_undo(ann, id, 1)
    expect totals(ann, id) == [1200, 720, 1520]
  })
}

test "an addendum that changed only the winner's quote can be undone" with scenarios {
  play(() => {
    ann = joined("ann")
    TwoPartTower { id, apex, .. } = add_two_part_tower(ann)
    award(ann, id, apex)
    send_addendum(ann, id, [removing("FD-1")])
    send_undo(ann, id, 1)
    expect totals(ann, id) == [1200, 1520, 720]
    expect labels(ann, id) == ["Q-1001 rev 2", "Q-1002", "Q-1003"]
  })
}

test "an undo isn't fooled by a new quote in a moved one's place, or by another project's addendum"
    with scenarios {
  play(() => {
    ann = joined("ann")
    TwoPartTower { id, crest, .. } = add_two_part_tower(ann)
    depot = add_project(ann, "Depot")
    send_addendum(ann, id, [repricing("FD-1", 95)])
    ann.send(Server.duplicates.move_quote(seen_now(ann, id), crest, depot))
    refused = "Addendum 1 can't be undone."
    if each(true, false) {
      // This one is at rev 1 too.
      _ = add_quote(ann, id, "Crest", offer_of([("GR-4", 1, 20)]))
      revise(ann, id, crest, offer_of([("GR-4", 2, 20)]))
      moved = "It changed the quote for Crest, which has moved to another project."
      expect_refusal(ann, id, 1, "{refused} {moved}")
    } else {
      send_addendum(ann, depot, [adding(1, "GR-4", 20)])
      ann.send(Server.duplicates.move_quote(seen_now(ann, depot), crest, id))
      expect_refusal(ann, id, 1, "{refused} The quote for Crest has been revised since.")
    }
  })
}

test "after a merge, an undo is of the addendum on the project that stays" with scenarios {
  play(() => {
    ann = joined("ann")
    (id, depot) = (add_two_part_tower(ann).id, add_project(ann, "Depot"))
    _ = add_quote(ann, depot, "Dunmore", offer_of([("FD-1", 1, 100)]))
    for project_id in [id, depot] { send_addendum(ann, project_id, [repricing("FD-1", 95)]) }
    ann.send(Server.duplicates.merge(seen_now(ann, depot), id))
    moved = "It changed the quote for Dunmore, which has moved to another project."
    expect_refusal(ann, depot, 1, "Addendum 1 can't be undone. {moved}")
    send_undo(ann, id, 1)
    expect totals(ann, id) == [1200, 1520, 720, 95]
  })
}

// Only an earlier release could save this, so the export is called on a book made by hand.
test "an addendum that an earlier release issued is refused" {
  var db = State {}, tx = saved_state.fake_tx("ann", march_first)
  details = ProjectDetails { name: "Tower", bid_date: march(10) }
  amended = Project { details, chaser_id: "ann", next_call: march(10), addendum_count: 1 }
  seen = Seen.of(Standing { project_id: book.add(edit db, edit tx, amended), version: 0 })
  expect undo_addendum(
    backend.fake_user("ann"),
    edit db,
    edit tx,
    seen,
    1,
    "A slip",
  ) fails calls.CallError(e)
    and e.message == "Addendum 1 can't be undone. It was issued before the book could undo addenda."
}

test "an addendum is undone from the project's screen, and its reason isn't printed"
    with scenarios, test_tabs {
  play(() => {
    (ann, bob) = (joined("ann"), joined("bob"))
    id = add_two_part_tower(ann).id
    tab = bob.open_tab("/projects/{id}")
    expect not tab.is_visible("Undo an addendum")
    send_addendum(ann, id, [replacing("FD-1", "LV-2", 70)])
    expect becomes_true(10s, () => tab.is_visible("Undo an addendum"))
    tab.click("Undo an addendum")
    expect tab.texts(css("dialog :is(h2, .alert)")) == ["Undo addendum 1"]
    tab.type("Reason", " ")
    tab.click("Undo it")
    expect tab.is_visible("Say why, in up to 1,000 characters.")
    expect totals(ann, id) == [980, 1120, 560]

    tab.type("Reason", "Louvers were never meant")
    tab.set_network(each(:ok, :lost_reply(1)))
    tab.click("Undo it")
    expect becomes_true(1m, () => tab.count(css("dialog")) == 0)
    expect tab.texts(css(".bid-total")) == ["$1,200.00", "$1,520.00", "$720.00"]
    expect tab.texts(css(".bid-label"))
      == ["Q-1001 rev 2 by bob", "Q-1002 rev 2 by bob", "Q-1003 rev 2 by bob"]
    expect tab.texts(css(".history .note"))[0] == "Louvers were never meant"

    tab.click("Undo an addendum")
    expect tab.is_visible("Addendum 1 has already been undone.") and tab.is_disabled("Undo it")
    tab.click("Cancel")
    tab.click("Q-1001 rev 2")
    expect not tab.screen().contains("never meant")
    tab.click("Q-1001 rev 1")
    expect tab.texts(css(".quote-sheet strong")) == ["Superseded", "$980.00"]
  })
}

test "the dialog says why an undo can't be done, and doesn't pass to a newer addendum"
    with scenarios, test_tabs {
  play(() => {
    (ann, bob) = (joined("ann"), joined("bob"))
    TwoPartTower { id, brandt, .. } = add_two_part_tower(ann)
    send_addendum(ann, id, [repricing("LV-2", 40)])
    tab = ann.open_tab("/projects/{id}")
    tab.click("Undo an addendum")
    tab.type("Reason", "The wrong price")
    why = each("The quote for Brandt has been revised since.", "Addendum 2 has been issued since.")
    if why.contains("Brandt") {
      revise(bob, id, brandt, offer_of([("LV-2", 5, 40)]))
    } else {
      send_addendum(bob, id, [repricing("FD-1", 95)])
    }

    expect becomes_true(10s, () => tab.is_visible("Addendum 1 can't be undone. {why}"))
    expect tab.is_disabled("Undo it")
  })
}

test "of two undos and a revision at once, one is saved whole" with scenarios {
  set_time_limit(2m)
  play(() => {
    team = ["ann", "bob", "cy"].map(name => joined(name))
    TwoPartTower { id, apex, brandt, .. } = add_two_part_tower(team[0])
    send_addendum(team[0], id, [repricing("FD-1", 95)])
    undoing = Server.undoing.undo_addendum(seen_now(team[0], id), 1, "A slip")
    was = team[0].send(Server.projects.one(id)).bids[0].offer
    revising = Server.quotes.revise(id, apex, Edit.of(was, offer_of([("FD-1", 1, 100)])))
    simulate(only: [], () => {
      (first, second, revised) = tasks.all(
        () => team[0].post_call(undoing),
        () => team[1].post_call(undoing),
        () => team[2].post_call(revising),
      )

      saved = [first, second, revised].map(reply => reply.status() == 200)
      expect saved.count(it => it) == 1
      expect totals(team[0], id) == if saved[2] { [100, 1340, 760] } else { [1200, 1520, 720] }
      expect earlier_totals(team[0], id, apex) == [1150, 1200]
      expect earlier_totals(team[0], id, brandt).size == if saved[2] { 1 } else { 2 }
    })
  })
}

test "an undo is saved once, for all or for none, even if the server crashes or its disk fails"
    with scenarios {
  set_time_limit(2m)
  play(() => {
    ann = joined("ann")
    TwoPartTower { id, crest, .. } = add_two_part_tower(ann)
    send_addendum(ann, id, [repricing("FD-1", 95)])
    entry_count = ann.send(Server.projects.history(id)).size
    undoing = Server.undoing.undo_addendum(seen_now(ann, id), 1, "A slip")
    same_call = ann.with_header("idempotency-key", "undoing")
    _ = simulate(() => same_call.post_call(undoing))
    is_saved = ann.send(Server.projects.history(id)).size > entry_count
    expect totals(ann, id) == if is_saved { [1200, 1520, 720] } else { [1150, 1340, 760] }
    expect earlier_totals(ann, id, crest).size == 1 + Int(is_saved)

    same_call.send(undoing)
    kill()
    start([])
    expect totals(ann, id) == [1200, 1520, 720] and earlier_totals(ann, id, crest) == [760, 720]
    expect ann.send(Server.projects.history(id)).size == entry_count + 1
    expect_refusal(ann, id, 1, "Addendum 1 has already been undone.")
  })
}
