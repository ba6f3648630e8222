// A job that has its order never takes another, even under a second project.
import calls { Edit, Seen }
import tasks
import test_tabs { BrowserTab, css }
import server/backend
import server/saved_state
import server/scenarios { TestClient }
import ./access
import ./decisions
import ./duplicates
import ./forecast
import ./helpers/actions {
  add_project, add_quote, award, edit_details, seen_now, take_back_decision, take_order, write_off,
}
import ./helpers/forcing { force, project_with }
import ./helpers/towers { open_two_part_tower }
import ./helpers/users { invited, joined }
import ./helpers/values { dampers_at, days_ahead, march, march_first, order_for, sale_at }
import ./main { play }
import ./project { ProjectDetails, Standing }
import ./projects
import ./roles { Role }
import ./sale { OrderAmount, Outcome, Stage }
import ./state { State }

const has_its_order = "This job already has its order. New work needs its own name or bid date."

fn mill_school(bids_due_in: Int = 0) -> ProjectDetails {
  ProjectDetails {
    name: "Mill School",
    location: "40 Mill Road",
    bid_date: days_ahead(bids_due_in),
  }
}

// Returns the id of a new project that has Apex's order.
fn add_ordered(client: TestClient, details: ProjectDetails, amount: OrderAmount) -> Text {
  id = client.send(Server.projects.add(details))
  sell(client, id, amount)
  id
}

fn sell(client: TestClient, id: Str, amount: OrderAmount) {
  award(client, id, add_quote(client, id, "Apex", dampers_at(1)))
  take_order(client, id, amount)
}

test "an ordered job can only be entered again with another bid date" with scenarios, test_tabs {
  play(() => {
    (ann, (meg, _)) = (joined("ann"), invited("meg", :manager))
    first = add_ordered(ann, mill_school(), 100)
    tab = ann.open_tab("/")
    tab.click("New project")
    tab.type("Project name", "mill  school")
    tab.type("Address or town", "40 Mill Road")
    tab.type("Bids are due", "{days_ahead(0)}")
    tab.click("Add project")
    expect tab.is_visible(has_its_order)

    tab.type("Bids are due", "{days_ahead(90)}")
    expect tab.texts(css(".lookalikes a")) == ["Mill School"]
    tab.click("Add project")
    [_, second] = ann.send(Server.projects.list()) else panic("there should be two")
    expect edit_details(ann, second.id, ProjectDetails {
      ..mill_school(),
      name: second.name,
    }) fails e and e.message == has_its_order

    expect edit_details(meg, first, mill_school(bids_due_in: 90)) fails e
      and e.message == has_its_order

    sell(ann, second.id, 120)
    expect meg.send(Server.forecast.whole_book()).orders.map(it => it.order.amount) == [100, 120]
  })
}

test "an ordered project's name and bid date are free at another address" with scenarios {
  play(() => {
    (ann, (meg, _)) = (joined("ann"), invited("meg", :manager))
    _ = add_ordered(ann, mill_school(), 100)
    other = add_ordered(ann, ProjectDetails { ..mill_school(), location: "9 Oak Street" }, 120)
    moved = ProjectDetails { ..mill_school(), location: "40  MILL\u{a0}ROAD" }
    expect edit_details(meg, other, moved) fails e and e.message == has_its_order
  })
}

const takes_a_manager =
  "This project has its order, so only a sales manager can change its name, address or bid date."

test "an estimator can't turn an ordered project into another job" with scenarios {
  play(() => {
    ann = joined("ann")
    id = add_ordered(ann, mill_school(), 100)
    for edited in [
      ProjectDetails { ..mill_school(), name: "Oak School" },
      ProjectDetails { ..mill_school(), name: "MILL SCHOOL" },
      ProjectDetails { ..mill_school(), location: "", notes: "It has moved." },
      mill_school(bids_due_in: 1),
    ] {
      expect edit_details(ann, id, edited) fails e
        and e.kind is :forbidden
        and e.message == takes_a_manager
    }

    expect ann.send(Server.projects.one(id)).details == mill_school()
  })
}

test "anyone edits an ordered project's notes, and a manager's new bid date records the old"
    with scenarios, test_tabs {
  play(() => {
    (ann, (meg, _)) = (joined("ann"), invited("meg", :manager))
    id = add_ordered(ann, mill_school(), 100)
    tab = ann.open_tab("/projects/{id}")
    tab.click("Edit")
    tab.type("Bids are due", "{days_ahead(5)}")
    tab.type("Notes", "Ships in May.")
    tab.click("Save")
    expect tab.is_visible(takes_a_manager)
    tab.type("Bids are due", "{days_ahead(0)}")
    tab.click("Save")
    expect tab.texts(css("p.note")) == ["Ships in May."]

    megs = meg.open_tab("/projects/{id}")
    megs.click("Edit")
    megs.type("Bids are due", "{days_ahead(5)}")
    megs.click("Save")
    expect megs.is_visible("Bids due Mar 6, 2027")
    expect megs.texts(css(".history p"))[..3] == [
      "meg edited the ordered job, which was Mill School, at 40 Mill Road, with bids due Mar 1, 2027",
      "ann edited the details",
      "ann recorded order PO-1 for $100.00",
    ]
  })
}

test "a closed project isn't brought back beside its ordered twin" with scenarios {
  play(() => {
    (ann, (meg, _)) = (joined("ann"), invited("meg", :manager))
    first = ann.send(Server.projects.add(mill_school()))
    write_off(ann, first)
    _ = add_ordered(ann, mill_school(), 100)
    expect take_back_decision(meg, first) fails e and e.message == has_its_order
    expect meg.send(Server.projects.one(first)).stage is :lost
  })
}

test "an edit is refused for its editor, its date, its job and its building, in that order"
    with scenarios, test_tabs {
  play(() => {
    ((ann, _, _), (meg, _)) = (open_two_part_tower(), invited("meg", :manager))
    add_ordered_and_rebid(ann)
    oak = add_ordered(ann, ProjectDetails { name: "Oak School", bid_date: march(1) }, 100)
    expect edit_details(ann, oak, mill_school(bids_due_in: 800)) fails e
      and e.message == takes_a_manager
    expect edit_details(meg, oak, mill_school(bids_due_in: 800)) fails e
      and e.message == "Choose a day within the next 730 days."
    expect edit_details(meg, oak, mill_school(bids_due_in: -2)) fails e
      and e.message == has_its_order
    expect edit_details(meg, oak, mill_school(bids_due_in: -1)) fails e
      and e.message.starts_with("That project is already in the book.")
    expect meg.send(Server.projects.one(oak)).details.name == "Oak School"
  })
}

test "a reopening is refused for its job, and then for its building" with scenarios, test_tabs {
  play(() => {
    ((ann, _, _), (meg, _)) = (open_two_part_tower(), invited("meg", :manager))
    closed = ann.send(Server.projects.add(mill_school(bids_due_in: -2)))
    write_off(ann, closed)
    add_ordered_and_rebid(ann)
    expect take_back_decision(meg, closed) fails e and e.message == has_its_order
    edit_details(ann, closed, mill_school(bids_due_in: -1))
    expect ann.send(Server.projects.one(closed)).details == mill_school(bids_due_in: -1)
    expect take_back_decision(meg, closed) fails e
      and e.message.starts_with("This project has been entered again")
  })
}

// One Mill School, with bids due on Feb 27, has its order. Another is out to bid until Apr 30.
fn add_ordered_and_rebid(client: TestClient) {
  _ = add_ordered(client, mill_school(bids_due_in: -2), 100)
  _ = client.send(Server.projects.add(mill_school(bids_due_in: 60)))
}

test "of two colleagues at once, one reopens a job or the other moves an order onto it"
    with scenarios {
  set_time_limit(2m)
  play(() => {
    ((ann, _), (meg, _)) = (invited("ann", :manager), invited("meg", :manager))
    closed = ann.send(Server.projects.add(mill_school()))
    write_off(ann, closed)
    ordered = add_ordered(ann, mill_school(bids_due_in: 90), 100)
    moving = Server.projects.update(ordered, Edit.of(mill_school(bids_due_in: 90), mill_school()))
    reopening = Server.decisions.take_back(seen_now(meg, closed), "A slip")
    simulate(only: [], () => {
      (moved, reopened) = tasks.all(() => ann.post_call(moving), () => meg.post_call(reopening))
      expect (moved.status() == 200) != (reopened.status() == 200)
      expect moved.contains(has_its_order) or reopened.contains(has_its_order)
    })
  })
}

// Only an earlier release could save these, so the mutations are called on a book made by hand.
test "a pair that's already saved can be corrected, and takes no more orders until it is" {
  (awarded, ordered) = (Outcome.awarded("acme"), Outcome.ordered("acme", order_for(1)))
  var db = State {}
  var tx = saved_state.fake_tx("ann", march_first, Role.manager.rank())
  ann = backend.fake_user("ann")
  has_two_orders = each(false, true)
  second = sale_at(if has_two_orders { ordered } else { awarded })
  force(edit db, project_with(sale_at(ordered)), id: "first")
  force(edit db, project_with(second, name: "tower"), id: "second")
  if has_two_orders {
    decisions.take_back(ann, edit db, edit tx, seen_in(db, "second"), "Twice")
  }

  expect decisions.record_order(
    ann,
    edit db,
    edit tx,
    seen_in(db, "second"),
    order_for(2),
  ) fails calls.CallError(e) and e.message == has_its_order

  id = each("first", "second")
  was = access.project(db, ann, id).details
  noted = ProjectDetails { ..was, name: "TOWER", notes: "Entered twice?" }
  _ = projects.update(ann, edit db, edit tx, id, Edit.of(was, noted))
  corrected = each(
    ProjectDetails { ..noted, name: "Tower annex" },
    ProjectDetails { ..noted, bid_date: days_ahead(1) },
  )
  _ = projects.update(ann, edit db, edit tx, id, Edit.of(noted, corrected))
  decisions.record_order(ann, edit db, edit tx, seen_in(db, "second"), order_for(2))
}

fn seen_in(db: State, project_id: Str) -> Seen<Standing> {
  Seen.of(Standing {
    project_id,
    version: access.project(db, backend.fake_user("ann"), project_id).version,
  })
}

// ## The same building, with another bid date

// The name and the bid date of each project that the open dialog warns has its order.
fn warned_of(tab: BrowserTab) -> List<Text> { tab.texts(css("dialog .ordered-twins li")) }

test "an edit warns that the building has its order, and can still be saved"
    with scenarios, test_tabs {
  play(() => {
    ann = joined("ann")
    ordered = add_ordered(ann, mill_school(bids_due_in: -2), 100)
    tab = ann.open_tab("/projects/{ordered}")
    tab.click("Edit")
    expect warned_of(tab) == []
    tab.click("Cancel")

    tab.visit("/projects/{add_project(ann, "Tower")}")
    tab.click("Edit")
    tab.type("Project name", "Mill School")
    expect warned_of(tab) == []
    tab.type("Address or town", "40 Mill Road")
    expect warned_of(tab) == ["Mill School, with bids due Feb 27, 2027"]
    tab.click("Save")
    expect tab.texts(css("h1")) == ["Mill School"] and tab.count(css("dialog")) == 0
  })
}

test "reopening a project warns that its building has its order, and can still be done"
    with scenarios, test_tabs {
  play(() => {
    (ann, (meg, _)) = (joined("ann"), invited("meg", :manager))
    closed = ann.send(Server.projects.add(mill_school(bids_due_in: -9)))
    write_off(ann, closed)
    _ = add_ordered(ann, mill_school(bids_due_in: -2), 100)
    tab = meg.open_tab("/projects/{closed}")
    tab.click("Reopen the project")
    expect warned_of(tab) == ["Mill School, with bids due Feb 27, 2027"]
    tab.type("Why", "It's back")
    tab.click("Take it back")
    expect meg.send(Server.projects.one(closed)).stage is :bidding
  })
}

test "closed entries of a building don't hide its order from someone who adds it again"
    with scenarios, test_tabs {
  play(() => {
    ann = joined("ann")
    _ = add_ordered(ann, mill_school(bids_due_in: -2), 100)
    for days in 1..=2 {
      write_off(ann, ann.send(Server.projects.add(mill_school(bids_due_in: days))))
    }

    tab = ann.open_tab("/")
    tab.click("New project")
    tab.type("Project name", "Mill School")
    tab.type("Address or town", "40 Mill Road")
    expect tab.texts(css(".lookalikes small")).has("Ordered · 40 Mill Road · bids due Feb 27, 2027")
  })
}

table Namesake | title: Str        | location: Str         | is_mill_school: Bool {
  same         | "Mill School"     | "40 Mill Road"        | true
  respelled    | "MILL school"     | " 40  mill\u{a0}road" | true
  elsewhere    | "Mill School"     | "9 Oak Street"        | false
  next_door    | "Mill School Gym" | "40 Mill Road"        | false
}

// Each of the others is ordered or else closed, and has its own bid date. The oldest is always an
// order for the building, so that every run has something to warn of.
test "adding, editing and taking back each point out every other order for the building" (
  newer: [(Namesake, Bool); 4],
) with scenarios, test_tabs {
  set_time_limit(5m)
  play(() => {
    (meg, _) = invited("meg", :manager)
    var others: List<(Namesake, Bool)> = [(:respelled, true)]
    others.extend(newer)
    var ordered_ids = List<Text>(), warnings = List<Text>()
    for i, (other, is_ordered) in others {
      details = ProjectDetails {
        name: other.title,
        location: other.location,
        bid_date: march(2 + i),
      }

      id = meg.send(Server.projects.add(details))
      if is_ordered { sell(meg, id, 100) } else { write_off(meg, id) }
      if is_ordered and other.is_mill_school {
        ordered_ids.push(id)
        warnings.push("{other.title}, with bids due Mar {2 + i}, 2027")
      }
    }

    pointed_out = meg.send(Server.duplicates.lookalikes("Mill School", "40 Mill Road"))
    expect ordered_ids.all(id => pointed_out.any(it => it.id == id))

    id = meg.send(Server.projects.add(mill_school()))
    tab = meg.open_tab("/projects/{id}")
    for stage in Stage.all {
      match stage {
        :bidding => {}
        :awarded => award(meg, id, add_quote(meg, id, "Apex", dampers_at(1)))
        :ordered => take_order(meg, id, 100)
        :lost => {
          take_back_decision(meg, id)
          write_off(meg, id)
        }
      }

      tab.reload()
      if stage is not :bidding {
        tab.click(css(".outcome button:first-of-type"))
        expect tab.is_visible("Take it back") and warned_of(tab) == warnings
        tab.click("Cancel")
      }

      tab.click("Edit")
      expect warned_of(tab) == warnings
      tab.type("Project name", "Oak")
      expect warned_of(tab) == []
      tab.click("Cancel")
    }
  })
}
