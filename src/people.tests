import calls { Edit }
import tasks
import test_tabs { css }
import time
import server/scenarios { TestClient, anonymous, checkpoint }
import ./decisions
import ./follow_ups { Plan }
import ./helpers/actions { add_project, add_quote, award, seen_now, take_back_decision, take_order }
import ./helpers/readings { authors }
import ./helpers/towers { add_one_part_tower }
import ./helpers/users { id_of, invited, joined, mailed_code, signed_in }
import ./helpers/values { dampers_at, march }
import ./main { play }
import ./people
import ./project { ProjectDetails }
import ./projects
import ./reset

test "an admin invites a sales manager, demotes them, and disables them" with scenarios, test_tabs {
  play(() => {
    (office, since) = (signed_in("admin").open_tab("/account"), checkpoint())
    office.click("People")
    office.click("Invite someone")
    office.type("Their name", "ann")
    office.type("Their email", "ann@example.com")
    office.type("Their role", "Sales manager")
    office.click("Invite")
    anonymous().send(Server.reset.set_password(mailed_code("ann", since), "a-password"))

    ann = signed_in("ann")
    expect ann.send(Server.people.list()).size == 2
    office.click("Change ann@example.com")
    office.click("Make estimator")
    expect ann.send(Server.people.list()) fails e and e.kind is :forbidden
    office.click("Change ann@example.com")
    office.click("Disable")
    expect ann.send(Server.people.list()) fails e and e.kind is :signed_out
  })
}

test "a manager can't give a role, or change their equals or an admin" with scenarios {
  play(() => {
    ((ann, _), _) = (invited("ann", :manager), invited("bo", :manager))
    inviting = Server.people.invite("cy", "cy@example.com", :manager)
    expect ann.send(inviting) fails e and e.kind is :forbidden
    for person in ann.send(Server.people.list()) {
      expect ann.send(Server.people.set_disabled(person.id, true)) fails e and e.kind is :forbidden
    }
  })
}

test "an admin can disable another, even the first, but not themselves" with scenarios {
  play(() => {
    ((ann, ann_id), first) = (invited("ann", :admin), signed_in("admin"))
    _ = ann.send(Server.people.set_disabled(id_of(ann, "admin"), true))
    expect first.send(Server.people.list()) fails e and e.kind is :signed_out
    expect ann.send(Server.people.set_disabled(ann_id, true)) fails e and e.kind is :forbidden
  })
}

// ## A leaver's projects

// The name and the next call of each project on someone's own list.
fn own_calls(client: TestClient) -> List<(Text, time.Date)> {
  client.send(Server.follow_ups.list())
    .filter(due => due.is_mine)
    .map(due => (due.project_name, due.plan.next_call))
}

test "a leaver's projects that are under way pass to whoever disables them"
    with scenarios, test_tabs {
  play(() => {
    (ann, bob, (meg, _)) = (joined("ann"), joined("bob"), invited("meg", :manager))
    ids = ["Tower", "School", "Depot"].map(name => add_project(ann, name, bid_day: 1))
    apex = ids.map(id => add_quote(ann, id, "Apex", dampers_at(1)))[0]
    ann.send(Server.decisions.name_winner(seen_now(ann, ids[1]), apex, march(6)))
    award(ann, ids[2], apex)
    take_order(ann, ids[2], 100)
    bobs_screen = seen_now(bob, ids[0])

    tab = meg.open_tab("/people")
    tab.click("Change ann@example.com")
    tab.click("Disable")
    expect own_calls(meg) == [("Tower", march(1)), ("School", march(6))]
    expect tab.is_visible("ann is disabled, and 2 projects passed to you.")
    expect tab.texts(css("nav .badge")) == ["1"]
    expect ids.map(id => authors(meg, id).join(" "))
      == ["meg ann ann", "meg ann ann ann", "ann ann ann ann"]
    expect meg.open_tab("/projects/{ids[0]}").texts(css(".history p"))[0]
      == "meg took over the project from ann, whose account was disabled"
    bob.send(Server.decisions.name_winner(bobs_screen, apex, march(1)))

    tab.click("Change ann@example.com")
    tab.click("Enable")
    expect own_calls(meg) == [("Tower", march(1)), ("School", march(6))]
    expect own_calls(signed_in("ann")).is_empty()
  })
}

test "a leaver's project that's over passes to the manager who brings it back" with scenarios {
  play(() => {
    ((ann, ann_id), (meg, _)) = (invited("ann"), invited("meg", :manager))
    tower = add_one_part_tower(ann)
    award(ann, tower.id, tower.acme)
    take_order(ann, tower.id, 5000)
    _ = signed_in("admin").send(Server.people.set_disabled(ann_id, true))
    take_back_decision(meg, tower.id)
    expect own_calls(meg) == [("Tower", march(1))]
    expect authors(meg, tower.id)[..3] == ["meg", "meg", "ann"]
  })
}

test "a project that comes to someone as they're being disabled isn't left with them"
    with scenarios {
  set_time_limit(2m)
  play(() => {
    ((ann, ann_id), (meg, _), bob) = (invited("ann"), invited("meg", :manager), joined("bob"))
    tower = add_one_part_tower(bob)
    plan = copy bob.send(Server.follow_ups.list())[0].plan
    to_ann = Server.follow_ups.replan(tower.id, Edit.of(plan, Plan { ..plan, chaser_id: ann_id }))
    adding = Server.projects.add(ProjectDetails { name: "School", bid_date: march(1) })
    simulate(only: [], () => {
      (handed, added, passed) = tasks.all(
        () => bob.post_call(to_ann).status(),
        () => ann.post_call(adding).status(),
        () => meg.send(Server.people.set_disabled(ann_id, true)),
      )

      expect handed is 200 | 400 and added is 200 | 401
      expect passed == Int(handed == 200) + Int(added == 200)
    })
  })
}

test "of two admins who disable each other at once, one stays and has every project"
    with scenarios {
  set_time_limit(2m)
  play(() => {
    admins = ["ann", "bob"].map(name => invited(name, :admin))
    for i, name in ["Tower", "School"] {
      _ = add_quote(admins[i].0, add_project(admins[i].0, name), "Apex", dampers_at(1))
    }

    simulate(only: [], () => {
      statuses = tasks.map_index(
        2,
        i => admins[i].0.post_call(Server.people.set_disabled(admins[1 - i].1, true)).status(),
      )
      expect statuses.sorted() == [200, 401]
      expect own_calls(admins[statuses.find(200) else never].0).size == 2
    })
  })
}

test "a leaver's projects pass all together, even if the server crashes or its disk fails"
    with scenarios {
  set_time_limit(2m)
  play(() => {
    ((ann, ann_id), (meg, _)) = (invited("ann"), invited("meg", :manager))
    for name in ["Tower", "School"] {
      _ = add_quote(ann, add_project(ann, name), "Apex", dampers_at(1))
    }

    disabling = Server.people.set_disabled(ann_id, true)
    same_call = meg.with_header("idempotency-key", "disabling")
    _ = simulate(() => same_call.post_call(disabling))
    has_left = meg.send(Server.people.list()).any(it => it.is_disabled)
    expect own_calls(meg).size == if has_left { 2 } else { 0 }
    expect same_call.send(disabling) == 2
  })
}
