import test_tabs { css, open_blank_tab }
import server/scenarios { becomes_true, wait }
import ./helpers/actions {
  add_project, add_quote, award, edit_details, set_withdrawn, take_back_decision, take_order,
  write_off,
}
import ./helpers/towers { add_one_part_tower }
import ./helpers/users { invited, joined, sign_in_by_form, signed_in }
import ./helpers/values { dampers_at, march }
import ./main { play }
import ./people
import ./project { ProjectDetails }
import ./projects

test "the list narrows to the winner, and empties when they order" with scenarios, test_tabs {
  play(() => {
    (ann, bo) = (joined("ann"), joined("bo"))
    tower = add_one_part_tower(ann)
    set_withdrawn(ann, tower.id, tower.crest, true)
    _ = add_project(ann, "Unquoted")
    tab = ann.open_tab("/follow-ups")
    expect tab.texts(css(".follow-up h3, .contact strong")) == ["Tower", "Acme", "Birch"]
    expect tab.is_visible("ann to ask who won, on Mar 10, 2027")

    award(bo, tower.id, tower.birch)
    expect becomes_true(
      5s,
      () => tab.texts(css(".contact strong, .quoted > *")) == ["Birch", "$4,000.00", "Q-1002"],
    )
    expect tab.is_visible("ann to ask for the order, today")

    if each(true, false) { take_order(bo, tower.id, 4000) } else { write_off(bo, tower.id) }
    expect becomes_true(5s, () => tab.is_visible("There's nobody to call."))
  })
}

test "calls are grouped by the reader's own date, and the menu counts those that are due"
    with scenarios, test_tabs {
  play(() => {
    (ann, bo) = (joined("ann"), joined("bo"))
    for (name, day) in [("Clinic", 3), ("Depot", 1), ("School", 2)] {
      _ = add_quote(ann, add_project(ann, name, bid_day: day), "Acme", dampers_at(1))
    }

    _ = add_quote(bo, add_project(bo, "Arena", bid_day: 1), "Acme", dampers_at(1))
    wait(3h)
    tab = open_blank_tab()

    // It's noon on March 1 in UTC, and already March 2 there.
    tab.set_time_zone("Pacific/Auckland")
    tab.visit("/follow-ups")
    sign_in_by_form(tab, "ann", "a-password")
    expect tab.texts(css("main h2, main h3"))
      == ["Overdue", "Depot", "Today", "School", "Coming up", "Clinic"]
    expect tab.is_visible("1 day overdue") and tab.texts(css("nav .badge")) == ["2"]
    expect tab.is_visible("Mine (3)")
    tab.click("Everyone's (4)")
    expect tab.texts(css("main h3")) == ["Depot", "Arena", "School", "Clinic"]
  })
}

test "logging a call puts the whole project off for a week" with scenarios, test_tabs {
  play(() => {
    ann = joined("ann")
    tower = add_one_part_tower(ann)
    ann.send(Server.follow_ups.log_call(tower.id, tower.acme, "An older call", march(1)))
    tab = ann.open_tab("/follow-ups")
    tab.click("Log a call about Tower")
    tab.type("Who you called", "Birch")
    tab.type("What they said", "They're low so far.")
    tab.click("Save call")
    expect tab.is_visible("ann to ask who won, on Mar 8, 2027")
    expect tab.has_text(css(".last-call"), "ann called Birch")
      and tab.has_text(css(".last-call"), "They're low so far.")
  })
}

test "a call to a rival that's logged late doesn't put off the winner's" with scenarios, test_tabs {
  play(() => {
    (ann, bo) = (joined("ann"), joined("bo"))
    tower = add_one_part_tower(ann)
    tab = ann.open_tab("/projects/{tower.id}")
    tab.click("Log a call about Tower")
    award(bo, tower.id, tower.birch)
    wait(2s)
    tab.click("Save call")
    expect tab.has_text(css("dialog"), "A winner has already been named")
    expect ann.send(Server.follow_ups.list())[0].plan.next_call == march(1)
  })
}

test "a project that's handed over moves to the colleague's list" with scenarios, test_tabs {
  play(() => {
    (ann, bo) = (joined("ann"), joined("bo"))
    _ = add_one_part_tower(ann)
    tab = ann.open_tab("/follow-ups")
    tab.click("Reschedule or hand over Tower")
    tab.type("Who calls", "bo")
    tab.type("Next call", "2027-03-04")
    tab.click("Save")
    expect tab.is_visible("There's nobody to call.")
    expect bo.open_tab("/follow-ups").is_visible("bo to ask who won, on Mar 4, 2027")
  })
}

test "a call can't be left to someone who has gone, or to a day that has" with scenarios {
  play(() => {
    (ann, (_, bo_id)) = (joined("ann"), invited("bo"))
    _ = signed_in("admin").send(Server.people.set_disabled(bo_id, true))
    tower = add_one_part_tower(ann)
    plan = copy ann.send(Server.follow_ups.list())[0].plan
    expect ann.send(Server.follow_ups.colleagues()).map(it => it.name) == ["Admin", "ann"]
    to_bo = Edit.of(plan, Plan { ..plan, chaser_id: bo_id })
    expect ann.send(Server.follow_ups.replan(tower.id, to_bo)) fails e
      and e.message == "Choose someone who can sign in."

    past = time.Date { year: 2027, month: 2, day: 20 }
    backdated = Edit.of(plan, Plan { ..plan, next_call: past })
    expect ann.send(Server.follow_ups.replan(tower.id, backdated)) fails e
      and e.message == "That day has already passed."
    expect ann.send(Server.follow_ups.log_call(tower.id, tower.acme, "", past)) fails e
      and e.message == "That day has already passed."
  })
}

test "a call that was planned for bid day moves with it, and any other stays" with scenarios {
  play(() => {
    ann = joined("ann")
    tower = add_one_part_tower(ann)
    (planned, expected) = each((10, 17), (5, 5))
    ann.send(Server.follow_ups.log_call(tower.id, tower.acme, "", march(planned)))
    was = ann.send(Server.projects.one(tower.id)).details
    postponed = Edit.of(was, ProjectDetails { ..was, bid_date: march(17) })
    _ = ann.send(Server.projects.update(tower.id, postponed))
    expect ann.send(Server.follow_ups.list())[0].plan.next_call == march(expected)
  })
}

test "the first call moves with bid day while the project is closed, and a later one stays"
    with scenarios, test_tabs {
  play(() => {
    (ann, (meg, _)) = (joined("ann"), invited("meg", :manager))
    tower = add_one_part_tower(ann, bid_day: 31)
    has_called = each(false, true)
    if has_called {
      ann.send(Server.follow_ups.log_call(tower.id, tower.acme, "", march(21)))
    }

    write_off(ann, tower.id)
    edit_details(ann, tower.id, ProjectDetails { name: "Tower", bid_date: march(1) })
    take_back_decision(meg, tower.id)

    tab = ann.open_tab("/follow-ups")
    if has_called {
      expect tab.is_visible("ann to ask who won, on Mar 21, 2027")
    } else {
      expect tab.is_visible("ann to ask who won, today") and tab.texts(css("nav .badge")) == ["1"]
    }
  })
}
