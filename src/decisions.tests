import calls { Edit }
import tasks
import test_tabs { BrowserTab, css }
import server/scenarios { TestClient, becomes_true, kill, start, wait }
import ./helpers/actions {
  add_quote, award, seen_now, set_withdrawn, take_back_decision, take_order, write_off,
}
import ./helpers/readings { statuses }
import ./helpers/towers { add_one_part_tower }
import ./helpers/users { invited, joined }
import ./helpers/values { dampers_at, march, order_for }
import ./main { play }
import ./projects
import ./quotes
import ./sale { Outcome }

test "naming a winner closes the rivals, and an order follows" with scenarios, test_tabs {
  play(() => {
    ann = joined("ann")
    tab = ann.open_tab("/projects/{add_one_part_tower(ann).id}")
    tab.click("Mark Birch as the winner")
    expect tab.texts(css("dialog li div")) == ["Acme", "Crest"]
    tab.click("Name the winner")
    expect statuses(tab) == ["Closed", "Won the job", "Closed"]
    expect not tab.is_visible("Mark Acme as the winner") and not tab.is_visible("Add a quote")

    expect tab.is_visible("Only their quote, for $4,000.00, is counted and chased.")
    tab.click("Record the order")
    expect tab.is_visible("We quoted $4,000.00 on Q-1002.")
    expect tab.value("Amount in dollars") == "4000.00"
    tab.type("PO number", "B-77")
    tab.type("Amount in dollars", "3950.50")
    tab.click("Save order")
    expect statuses(tab) == ["Closed", "Ordered", "Closed"]
    expect tab.texts(css(".outcome-text > *"))
      == ["Birch ordered $3,950.50", "Order B-77, dated Mar 1, 2027."]
    expect tab.count(css(".outcome button")) == 0
  })
}

test "the winner may buy from someone else" with scenarios, test_tabs {
  play(() => {
    ann = joined("ann")
    tower = add_one_part_tower(ann)
    award(ann, tower.id, tower.acme)
    tab = ann.open_tab("/projects/{tower.id}")
    tab.click("No order is coming")
    tab.type("Anything to add", "They were 4% cheaper.")
    tab.click("Close the project")
    expect statuses(tab) == ["Won, no order", "Closed", "Closed"]
    expect tab.is_visible("The order went to a competitor.")
      and tab.is_visible("They were 4% cheaper.")
  })
}

test "a manager mends a wrong winner, one decision at a time" with scenarios, test_tabs {
  play(() => {
    (ann, (mia, _)) = (joined("ann"), invited("mia", :manager))
    tower = add_one_part_tower(ann)
    award(ann, tower.id, tower.acme)
    take_order(ann, tower.id, 5000)
    tab = mia.open_tab("/projects/{tower.id}")
    for button in ["Cancel the order", "Reopen the bidding"] {
      tab.click(button)
      tab.type("Why", "Wrong contractor")
      tab.click("Take it back")
    }

    expect statuses(tab) == ["Bidding", "Bidding", "Bidding"]
    expect tab.texts(css(".history p"))[..4] == [
      "mia reopened the bidding",
      "mia canceled order PO-1 for $5,000.00",
      "ann recorded order PO-1 for $5,000.00",
      "ann named Acme the winner",
    ]
    award(ann, tower.id, tower.birch)
  })
}

test "an estimator can't take back a winner, an order or a loss" with scenarios {
  play(() => {
    ann = joined("ann")
    tower = add_one_part_tower(ann)
    award(ann, tower.id, tower.acme)
    stage: sale.Stage = each(:awarded, :ordered, :lost)
    if stage is :ordered { take_order(ann, tower.id, 5000) }
    if stage is :lost { write_off(ann, tower.id) }
    expect take_back_decision(ann, tower.id) fails e
      and e.message == "Only a sales manager can do that."
  })
}

test "a call can't be planned for the past, or an order dated in the future" with scenarios {
  play(() => {
    ann = joined("ann")
    tower = add_one_part_tower(ann)
    last_month = time.Date { year: 2027, month: 2, day: 1 }
    expect ann.send(
      Server.decisions.name_winner(seen_now(ann, tower.id), tower.acme, last_month)
    ) fails e and e.message == "That day has already passed."

    award(ann, tower.id, tower.acme)
    postdated = Order { ..order_for(5000), date: march(3) }
    expect ann.send(Server.decisions.record_order(seen_now(ann, tower.id), postdated)) fails e
      and e.message == "An order can't be dated in the future."
  })
}

// ## Between colleagues

const already_named = "A winner has already been named, which closed the rival quotes."

test "a colleague's old screen can't mark a rival won" with scenarios, test_tabs {
  play(() => {
    (ann, bo) = (joined("ann"), joined("bo"))
    tower = add_one_part_tower(ann)
    tab = bo.open_tab("/projects/{tower.id}")
    tab.click("Mark Birch as the winner")

    // Bo's page would follow Ann's change at once. So he presses first, on a slow connection.
    tab.set_network(:late_request(2s))
    tab.click("Name the winner")
    award(ann, tower.id, tower.acme)
    expect becomes_true(10s, () => tab.is_visible(already_named))
    tab.set_network(:ok)
    tab.click("Cancel")
    expect becomes_true(10s, () => statuses(tab) == ["Won the job", "Closed", "Closed"])
  })
}

test "nor can a dialog that was left open, however often it's pressed" with scenarios, test_tabs {
  play(() => {
    (ann, bo) = (joined("ann"), joined("bo"))
    tower = add_one_part_tower(ann)
    tab = bo.open_tab("/projects/{tower.id}")
    tab.click("Mark Birch as the winner")
    award(ann, tower.id, tower.acme)
    wait(2s)
    expect tab.has_text(css("dialog"), "This quote is no longer out to bid.")
    for _ in 0..2 {
      tab.click("Name the winner")
      wait(2s)
    }

    expect tab.is_visible(already_named)
    expect ann.send(Server.projects.one(tower.id)).outcome == :awarded(tower.acme)
  })
}

test "once there's a winner, the server refuses all that the page hides" with scenarios {
  play(() => {
    (mia, _) = invited("mia", :manager)
    tower = add_one_part_tower(mia)
    award(mia, tower.id, tower.acme)
    expect award(mia, tower.id, tower.birch) fails e and e.message == already_named
    expect add_quote(mia, tower.id, "Delta", dampers_at(1)) fails e and e.message == already_named
    undercut = Edit.of(dampers_at(40), dampers_at(each(1, 40)))
    expect mia.send(Server.quotes.revise(tower.id, tower.birch, undercut)) fails e
      and e.message == already_named
    for id in [tower.acme, tower.birch] {
      expect set_withdrawn(mia, tower.id, id, true) fails e and e.message == already_named
    }

    // The winner may still haggle, until they order.
    _ = mia.send(
      Server.quotes.revise(tower.id, tower.acme, Edit.of(dampers_at(50), dampers_at(48)))
    )
    take_order(mia, tower.id, 4800)
    expect mia.send(
      Server.quotes.revise(tower.id, tower.acme, Edit.of(dampers_at(48), dampers_at(1)))
    ) fails e and e.message == "This project already has its order."
  })
}

test "an old screen is refused even if the bidding has been reopened since" with scenarios {
  play(() => {
    (ann, (mia, _)) = (joined("ann"), invited("mia", :manager))
    tower = add_one_part_tower(ann)
    before_award = seen_now(ann, tower.id)
    award(mia, tower.id, tower.acme)
    while_acme_won = seen_now(ann, tower.id)
    take_back_decision(mia, tower.id)
    expect ann.send(Server.decisions.name_winner(before_award, tower.crest, march(1))) fails e
      and e.code == "changed_elsewhere"

    // Acme's order mustn't be put down to Birch.
    award(mia, tower.id, tower.birch)
    expect ann.send(Server.decisions.record_order(while_acme_won, order_for(5000))) fails e
      and e.code == "changed_elsewhere"
    expect mia.send(Server.decisions.take_back(while_acme_won, "Again")) fails e
      and e.code == "changed_elsewhere"
  })
}

test "an order that's being typed for one winner can't be saved for the next"
    with scenarios, test_tabs {
  play(() => {
    (ann, (mia, _)) = (joined("ann"), invited("mia", :manager))
    tower = add_one_part_tower(ann)
    award(ann, tower.id, tower.acme)
    tab = ann.open_tab("/projects/{tower.id}")
    tab.click("Record the order")
    take_back_decision(mia, tower.id)
    award(mia, tower.id, tower.birch)
    wait(2s)
    expect tab.is_visible("Order from Acme") and tab.is_disabled("Save order")
    expect tab.has_text(css("dialog"), "no longer waiting for an order")
  })
}

test "a dialog for reopening the bidding can't cancel an order that has come since"
    with scenarios, test_tabs {
  play(() => {
    (ann, (mia, _)) = (joined("ann"), invited("mia", :manager))
    tower = add_one_part_tower(ann)
    award(ann, tower.id, tower.acme)
    tab = mia.open_tab("/projects/{tower.id}")
    tab.click("Reopen the bidding")
    tab.type("Why", "I heard that Birch won.")
    take_order(ann, tower.id, 5000)
    keep_pressing(tab, "Take it back")
    expect ann.send(Server.projects.one(tower.id)).stage is :ordered
    expect tab.texts(css("dialog h2")) == ["Reopen the bidding"]
    expect tab.has_text(css("dialog"), "Someone has made another decision")
  })
}

// Goes back to the bidding, and from there to `outcome`.
fn bring_to(manager: TestClient, project_id: Str, outcome: Outcome) {
  while manager.send(Server.projects.one(project_id)).stage is not :bidding {
    take_back_decision(manager, project_id)
  }

  if outcome.winner() is some(winner) { award(manager, project_id, winner) }
  if outcome.order() is some(order) { take_order(manager, project_id, order.amount) }
  if outcome is :lost(_, _) { write_off(manager, project_id) }
}

// Each row is the button that opens a dialog, a field that it needs, and the button that saves it.
fn dialogs_at(outcome: Outcome) -> List<(Text, Text?, Text)> {
  match outcome {
    :bidding => [
      ("Mark Acme as the winner", none, "Name the winner"),
      ("No order is coming", none, "Close the project"),
    ]
    :awarded(_) => [
      ("Record the order", "PO number", "Save order"),
      ("No order is coming", none, "Close the project"),
      ("Reopen the bidding", "Why", "Take it back"),
    ]
    :ordered(_, _) => [("Cancel the order", "Why", "Take it back")]
    :lost(_, _) => [("Reopen the project", "Why", "Take it back")]
  }
}

test "no dialog decides anything about an outcome that it wasn't opened for"
    with scenarios, test_tabs {
  set_time_limit(5m)
  play(() => {
    (ann, (mia, _)) = (invited("ann", :manager).0, invited("mia", :manager))
    tower = add_one_part_tower(ann)
    outcomes: List<Outcome> = [
      :bidding,
      :awarded(tower.acme),
      :awarded(tower.birch),
      :ordered(tower.acme, order_for(5000)),
      :ordered(tower.acme, order_for(4000)),
      :lost(none, :canceled),
      :lost(tower.acme, :canceled),
    ]
    shown = outcomes[each(0..7)]
    bring_to(ann, tower.id, shown)
    (opener, field, saver) = each(dialogs_at(shown))
    tab = mia.open_tab("/projects/{tower.id}")
    tab.click(opener)
    if field is some(label) { tab.type(label, "A-1") }
    for latest in outcomes.filter(it => it != shown) {
      bring_to(ann, tower.id, latest)
      keep_pressing(tab, saver)
      expect ann.send(Server.projects.one(tower.id)).outcome == latest
    }

    // It does still work for the one that it was opened for.
    bring_to(ann, tower.id, shown)
    keep_pressing(tab, saver)
    expect ann.send(Server.projects.one(tower.id)).outcome != shown
  })
}

// The page stops the first press after a colleague's change, and asks for another.
fn keep_pressing(tab: BrowserTab, button: Str) {
  wait(2s)
  for _ in 0..2 {
    if tab.is_visible(button) and not tab.is_disabled(button) { tab.click(button) }
    wait(2s)
  }
}

test "of three colleagues at once, one names the winner and one records the order" with scenarios {
  set_time_limit(2m)
  play(() => {
    team = ["ann", "bo", "cy"].map(name => joined(name))
    tower = add_one_part_tower(team[0])
    picks = [tower.acme, tower.birch, tower.crest]
    simulate(only: [], () => {
      bidding = seen_now(team[0], tower.id)
      named = tasks.map_index(
        3,
        i => team[i].post_call(Server.decisions.name_winner(bidding, picks[i], march(1))).status()
          == 200,
      )
      awarded = seen_now(team[0], tower.id)
      orders = [order_for(1), order_for(2), order_for(3)]
      ordered = tasks.map_index(
        3,
        i => team[i].post_call(Server.decisions.record_order(awarded, orders[i])).status() == 200,
      )

      expect named.count(it => it) == 1 and ordered.count(it => it) == 1
      expect team[0].send(Server.projects.one(tower.id)).outcome
        == :ordered(picks[named.find(true) else never], orders[ordered.find(true) else never])
    })
  })
}

test "an order is recorded once, whatever the network does, and outlasts a restart"
    with scenarios, test_tabs {
  play(() => {
    ann = joined("ann")
    tower = add_one_part_tower(ann)
    award(ann, tower.id, tower.acme)
    tab = ann.open_tab("/projects/{tower.id}")
    tab.click("Record the order")
    tab.type("PO number", "A-1")
    tab.set_network(each(:lost_request(1), :lost_reply(1), :repeat(5s)))
    tab.click("Save order")
    wait(45s)
    expect tab.is_visible("Acme ordered $5,000.00") and not tab.is_visible("Save order")

    kill()
    start([])
    entries = ann.send(Server.projects.history(tower.id))
    expect entries.count(entry => entry.event.action is :recorded_order) == 1
  })
}

test "the rivals close together, even if the server crashes or its disk fails" with scenarios {
  set_time_limit(2m)
  play(() => {
    ann = joined("ann")
    tower = add_one_part_tower(ann)
    naming = Server.decisions.name_winner(seen_now(ann, tower.id), tower.birch, march(1))
    same_call = ann.with_header("idempotency-key", "naming")
    _ = simulate(() => same_call.post_call(naming))
    open = ann.send(Server.projects.one(tower.id)).bids.map(bid => bid.is_open)
    expect open == [true, true, true] or open == [false, true, false]

    same_call.send(naming)
    expect ann.send(Server.projects.one(tower.id)).outcome == :awarded(tower.birch)
  })
}
