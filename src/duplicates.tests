import calls { Edit }
import tasks
import test_tabs { css }
import server/scenarios { TestClient }
import ./follow_ups
import ./forecast
import ./helpers/actions {
  add_project, add_quote, award, seen_now, set_withdrawn, take_back_decision, take_order, write_off,
}
import ./helpers/towers { add_one_part_tower, open_two_part_tower }
import ./helpers/users { invited, joined }
import ./helpers/values { dampers_at, march }
import ./main { play }
import ./project { ProjectDetails, ProjectName }
import ./projects

test "someone who begins a second entry for a building is shown the first"
    with scenarios, test_tabs {
  play(() => {
    ann = joined("ann")
    ids = ["Riverside Garage", "Riverside Medical Center", "Depot"].map(it => add_project(ann, it))
    tab = joined("bo").open_tab("/")
    tab.click("New project")
    tab.type("Project name", "Medical tower at Riverside")
    expect tab.texts(css(".lookalikes a")) == ["Riverside Medical Center", "Riverside Garage"]
    tab.click(css(".lookalikes a", text: "Riverside Medical Center"))
    expect tab.address() == "/projects/{ids[1]}"
  })
}

test "a late request for a building that has its order is pointed to it" with scenarios, test_tabs {
  play(() => {
    ann = joined("ann")
    tower = add_one_part_tower(ann)
    award(ann, tower.id, tower.acme)
    take_order(ann, tower.id, 5000)
    tab = ann.open_tab("/")
    tab.click("New project")
    tab.type("Project name", "Tower")
    expect tab.texts(css(".lookalikes a, .lookalikes small"))
      == ["Tower", "Ordered · bids due Mar 10, 2027"]
  })
}

test "the newest four that are under way are pointed out, and then the newest two that are over"
    with scenarios, test_tabs {
  play(() => {
    (ann, _, tab) = open_two_part_tower()
    ids = List.filled_by(8, i => add_project(ann, "Riverside {i + 1}"))
    for id in ids[..3] { write_off(ann, id) }
    tab.visit("/")
    tab.click("New project")
    tab.type("Project name", "Riverside")
    expect tab.texts(css(".lookalikes a")) == [8, 7, 6, 5, 3, 2].map(n => Text("Riverside {n}"))
  })
}

type Fate = bidding | awarded | ordered | lost | merged

// The others all have its name in theirs, and so compete with it for a place in the list.
test "a project is pointed out by its own name, whatever has become of it and of its namesakes" (
  name: ProjectName,
  fate: Fate,
  others: [Fate; 6],
) with scenarios {
  set_time_limit(2m)
  play(() => {
    ann = joined("ann")
    elsewhere = ProjectDetails { name: "Depot", location: "Dayton", bid_date: march(1) }
    survivor = ann.send(Server.projects.add(elsewhere))
    namesakes = List.filled_by(6, i => Text("{name.first_bytes(80)} wing {i}"))
    for i in 0..3 { _ = add_with_fate(ann, namesakes[i], others[i], survivor) }
    id = add_with_fate(ann, name, fate, survivor)
    for i in 3..6 { _ = add_with_fate(ann, namesakes[i], others[i], survivor) }
    expect ann.send(Server.duplicates.lookalikes(name, "")).any(it => it.id == id)
  })
}

fn add_with_fate(client: TestClient, name: Str, fate: Fate, survivor: Str) -> Text {
  id = add_project(client, name)
  acme = add_quote(client, id, "Acme", dampers_at(1))
  if fate is :awarded | :ordered { award(client, id, acme) }
  if fate is :ordered { take_order(client, id, 100) }
  if fate is :lost { write_off(client, id) }
  if fate is :merged {
    client.send(Server.duplicates.merge(seen_now(client, id), survivor))
  }

  id
}

test "merging a duplicate has the building counted and chased once" with scenarios, test_tabs {
  play(() => {
    (ann, (mia, _)) = (joined("ann"), invited("mia", :manager))
    (tower, spire) = (add_one_part_tower(ann), add_project(ann, "Spire", bid_day: 4))
    _ = add_quote(ann, spire, "Acme", dampers_at(1))
    _ = add_quote(ann, spire, "Delta", dampers_at(60))
    expect mia.send(Server.forecast.whole_book()).range.high == 11_000

    tab = ann.open_tab("/projects/{spire}")
    tab.click("It's a duplicate")
    tab.type("The other project", "Tower")
    tab.click(css("[role=option]"))
    tab.click("Merge into it")
    expect tab.address() == "/projects/{tower.id}"
    expect tab.texts(css(".bid-total")) == ["$5,000.00", "$4,000.00", "$4,500.00", "$6,000.00"]
    expect mia.send(Server.forecast.whole_book()).range.high == 6_000
    expect ann.send(Server.follow_ups.list()).map(it => it.plan.next_call) == [march(4)]

    expect ann.send(Server.projects.one(spire)).bids.map(bid => bid.label) == ["Q-1004"]
    expect add_quote(ann, spire, "Echo", dampers_at(1)) fails e and e.message.contains("duplicate")
  })
}

test "a merge counts each contractor's quote once, and puts the duplicate's notes in the history"
    with scenarios, test_tabs {
  play(() => {
    (ann, tower, tab) = open_two_part_tower()
    details = ProjectDetails { name: "Spire", bid_date: march(10), notes: "Ask for Rosa" }
    spire = ann.send(Server.projects.add(details))
    for name in ["Apex", "Dunmore"] { _ = add_quote(ann, spire, name, dampers_at(1)) }
    names_and_counts = css("tbody td:is(:nth-child(1), :nth-child(5))")
    tab.visit("/contractors")
    expect tab.texts(names_and_counts) == ["Apex", "2", "Brandt", "1", "Crest", "1", "Dunmore", "1"]

    ann.send(Server.duplicates.merge(seen_now(ann, spire), tower.id))
    tab.reload()
    expect tab.texts(names_and_counts) == ["Apex", "1", "Brandt", "1", "Crest", "1", "Dunmore", "1"]
    tab.visit("/projects/{tower.id}")
    expect tab.texts(css(".history > li:first-child :is(p, .note)"))
      == ["ann merged Spire into this project", "Ask for Rosa"]
  })
}

test "closing a duplicate moves no quotes, nor does reopening one, and each says so"
    with scenarios, test_tabs {
  play(() => {
    (mia, _) = invited("mia", :manager)
    (tower, spire) = (add_one_part_tower(mia), add_project(mia, "Spire"))
    _ = add_quote(mia, spire, "Delta", dampers_at(60))
    tab = mia.open_tab("/projects/{spire}")
    tab.click("No order is coming")
    expect tab.has_text(css("dialog"), "merge it instead, so that its bidders are kept")
    tab.click("Cancel")

    mia.send(Server.duplicates.merge(seen_now(mia, spire), tower.id))
    tab.reload()
    tab.click("Reopen the project")
    expect tab.has_text(css("dialog"), "Any quotes that a merge moved stay on the other project")
    tab.type("Why", "It's another building.")
    tab.click("Take it back")
    expect tab.is_visible("No contractor has been quoted on this project.")
  })
}

test "a merge doesn't drop a contractor who has only withdrawn from the project that stays"
    with scenarios {
  play(() => {
    ann = joined("ann")
    (tower, spire) = (add_one_part_tower(ann), add_project(ann, "Spire"))
    _ = add_quote(ann, spire, "Acme", dampers_at(60))
    set_withdrawn(ann, tower.id, tower.acme, true)
    merging = Server.duplicates.merge(seen_now(ann, spire), tower.id)
    expect ann.send(merging) fails e
      and e.message.starts_with("Acme is bidding here, but has withdrawn from Tower.")

    // Once someone has said which it is, the merge goes ahead.
    is_bidding = each(true, false)
    set_withdrawn(ann, if is_bidding { tower.id } else { spire }, tower.acme, not is_bidding)
    ann.send(Server.duplicates.merge(seen_now(ann, spire), tower.id))
    to_call = ann.send(Server.follow_ups.list()).flat_map(it => it.contacts)
    expect to_call.count(it => it.contractor_id == tower.acme) == Int(is_bidding)
  })
}

test "a quote on the wrong project is moved, and keeps its number" with scenarios, test_tabs {
  play(() => {
    ann = joined("ann")
    (tower, school) = (add_one_part_tower(ann), add_project(ann, "School"))
    tab = ann.open_tab("/projects/{tower.id}")
    tab.click("More for Birch")
    tab.click("Move to another project")
    tab.type("The other project", "School")
    tab.click(css("[role=option]"))
    tab.click("Move the quote")
    expect tab.texts(css(".bid h3")) == ["Acme", "Crest"]
    expect ann.send(Server.projects.one(school)).bids.map(bid => bid.label) == ["Q-1002"]
  })
}

test "no quote moves into or out of a project that has a winner, or onto itself" with scenarios {
  play(() => {
    ann = joined("ann")
    (tower, school) = (add_one_part_tower(ann), add_project(ann, "School"))
    delta = add_quote(ann, school, "Delta", dampers_at(1))
    award(ann, tower.id, tower.acme)
    for (from, contractor_id, to, reason) in [
      (tower.id, tower.birch, school, "already been named"),
      (school, delta, tower.id, "Tower is no longer out to bid"),
      (school, delta, school, "a different project"),
    ] {
      seen = seen_now(ann, from)
      expect ann.send(Server.duplicates.merge(seen, to)) fails e and e.message.contains(reason)
      expect ann.send(Server.duplicates.move_quote(seen, contractor_id, to)) fails e
        and e.message.contains(reason)
    }
  })
}

test "a project isn't brought back while its building is in the book again" with scenarios {
  play(() => {
    (mia, _) = invited("mia", :manager)
    first = add_one_part_tower(mia)
    award(mia, first.id, first.acme)
    if each(true, false) { write_off(mia, first.id) } else { take_order(mia, first.id, 5000) }
    second = add_one_part_tower(mia, bid_day: 20)
    expect take_back_decision(mia, first.id) fails e
      and e.message.contains("has been entered again")
    expect mia.send(Server.forecast.whole_book()).projects.map(it => it.id) == [second.id]

    // The manager can say that it's different work, by renaming it.
    was = mia.send(Server.projects.one(second.id)).details
    _ = mia.send(Server.projects.update(second.id, Edit.of(was, ProjectDetails {
      ..was,
      name: "Tower, phase 2",
    })))

    take_back_decision(mia, first.id)
    take_back_decision(mia, first.id)
    expect mia.send(Server.forecast.whole_book()).range.high == 10_000
  })
}

test "colleagues who merge two projects into each other at once leave one, with every quote"
    with scenarios {
  set_time_limit(2m)
  play(() => {
    team = [joined("ann"), joined("bo")]
    ids = [add_one_part_tower(team[0]).id, add_project(team[0], "Spire")]
    _ = add_quote(team[0], ids[1], "Delta", dampers_at(60))
    merges = [0, 1].map(i => Server.duplicates.merge(seen_now(team[i], ids[i]), ids[1 - i]))
    simulate(only: [], () => {
      merged = tasks.map_index(2, i => team[i].post_call(merges[i]).status() == 200)
      expect merged.count(it => it) == 1
      to_call = team[0].send(Server.follow_ups.list())
      expect to_call.map(it => it.project_id) == [ids[merged.find(false) else never]]
      expect to_call[0].contacts.map(it => it.label).sorted()
        == ["Q-1001", "Q-1002", "Q-1003", "Q-1004"]
    })
  })
}
