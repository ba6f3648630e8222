import tasks
import test_tabs { css, open_tab }
import server/scenarios { wait }
import ./decisions
import ./helpers/actions {
  add_project, add_quote, award, contractor_id, rename, seen_now, take_order,
}
import ./helpers/readings { authors }
import ./helpers/towers { add_one_part_tower }
import ./helpers/users { invited, joined, sign_in_by_form }
import ./helpers/values { dampers_at, march }
import ./main { play }
import ./projects

test "an estimator adds a contractor and corrects their number" with scenarios, test_tabs {
  play(() => {
    tab = joined("ann").open_tab("/contractors")
    expect tab.is_visible("There are no contractors yet.")
    tab.click("New contractor")
    tab.type("Company name", "Acme Mechanical")
    tab.type("Who to ask for", "Rosa Diaz")
    tab.type("Email address", "rosa@acme.example")
    tab.click("Add contractor")
    tab.click("Edit Acme Mechanical")
    tab.type("Phone number", "555-0101")
    tab.click("Save")
    expect tab.texts(css("tbody td"))[..4]
      == ["Acme Mechanical", "Rosa Diaz", "555-0101", "rosa@acme.example"]
  })
}

test "a contractor can't be listed twice, by adding or by renaming" with scenarios, test_tabs {
  play(() => {
    ann = joined("ann")
    (_, birch) = (contractor_id(ann, "Acme"), contractor_id(ann, "Birch"))
    tab = ann.open_tab("/contractors")
    tab.click("New contractor")
    tab.type("Company name", " ACME ")
    tab.click("Add contractor")
    expect tab.is_visible("Acme is already in the book.")

    renaming = Edit.of(ContractorDetails { name: "Birch" }, ContractorDetails { name: "acme" })
    expect ann.send(Server.contractors.update(birch, renaming)) fails e
      and e.message == "Acme is already in the book."
  })
}

test "a sign-out clears every tab" with scenarios, test_tabs {
  play(() => {
    _ = contractor_id(joined("bo"), "Acme")
    tab = open_tab("/contractors")
    _ = joined("ann")
    sign_in_by_form(tab, "ann", "a-password")
    expect tab.is_visible("Acme")
    open_tab("/contractors").click("Sign out")
    expect tab.is_visible("Sign in") and not tab.is_visible("Acme")
  })
}

test "the list says how often each contractor was quoted, won and ordered"
    with scenarios, test_tabs {
  play(() => {
    ann = joined("ann")
    (tower, school, _) =
      (add_one_part_tower(ann), add_project(ann, "School"), contractor_id(ann, "Delta"))
    award(ann, school, add_quote(ann, school, "Birch", dampers_at(1)))
    award(ann, tower.id, tower.acme)
    take_order(ann, tower.id, 5000)
    tab = ann.open_tab("/contractors")
    expect tab.texts(css("td:nth-child(1)")) == ["Acme", "Birch", "Crest", "Delta"]
    expect tab.texts(css("td:nth-child(5)")) == ["1", "2", "1", "0"]
    expect tab.texts(css("td:nth-child(6)")) == ["1", "1", "0", "0"]
    expect tab.texts(css("td:nth-child(7)")) == ["1", "0", "0", "0"]
  })
}

// ## Changing a name

test "only a manager renames a winner, and anyone edits their other details"
    with scenarios, test_tabs {
  play(() => {
    (ann, (meg, _)) = (joined("ann"), invited("meg", :manager))
    tower = add_project(ann, "Tower")
    ids = ["Xeno", "York"].map(name => add_quote(ann, tower, name, dampers_at(1)))
    award(ann, tower, ids[0])
    earlier = authors(ann, tower)

    tab = ann.open_tab("/contractors")
    tab.click("Edit Xeno")
    tab.type("Company name", "Xeno Air")
    tab.click("Save")
    expect tab.is_visible("Xeno has won a project, so only a sales manager can change their name.")
    tab.type("Company name", "Xeno")
    tab.type("Phone number", "555-0101")
    tab.click("Save")
    expect tab.texts(css("tbody td"))[..3] == ["Xeno", "", "555-0101"]
    expect authors(ann, tower) == earlier

    rename(meg, ids[0], "Xeno Air")
    expect authors(ann, tower) == ["meg"] + earlier
    tab.visit("/projects/{tower}")
    expect tab.texts(css(".history p"))[0] == "meg renamed Xeno to Xeno Air"
  })
}

test "a new name is in the history of each project where they have a quote"
    with scenarios, test_tabs {
  play(() => {
    (ann, bob) = (joined("ann"), joined("bob"))
    ids = ["Tower", "Depot", "Clinic"].map(name => add_project(bob, name))
    york = ids[..2].map(id => add_quote(bob, id, "York", dampers_at(1)))[0]
    _ = add_quote(bob, ids[2], "Xeno", dampers_at(1))
    bobs_screen = bob.open_tab("/projects/{ids[0]}")
    bobs_screen.click("Mark York as the winner")
    rename(ann, york, "York Mechanical")
    expect ids.map(id => authors(bob, id).join(" ")) == ["ann bob bob", "ann bob bob", "bob bob"]
    for id in ids[..2] {
      expect bob.open_tab("/projects/{id}").texts(css(".history p"))[0]
        == "ann renamed York to York Mechanical"
    }

    wait(2s)
    bobs_screen.click("Name the winner")
    expect bob.send(Server.projects.one(ids[0])).outcome == :awarded(york)
  })
}

test "an estimator's new name for a contractor comes before their win, or not at all"
    with scenarios {
  set_time_limit(2m)
  play(() => {
    (ann, bob) = (joined("ann"), joined("bob"))
    tower = add_one_part_tower(ann)
    change = Edit.of(ContractorDetails { name: "Acme" }, ContractorDetails { name: "Apex" })
    naming = Server.decisions.name_winner(seen_now(bob, tower.id), tower.acme, march(1))
    simulate(only: [], () => {
      (renamed, _) = tasks.all(
        () => ann.post_call(Server.contractors.update(tower.acme, change)).status(),
        () => bob.send(naming),
      )

      expect renamed is 200 | 403
      name: Text = if renamed == 200 { "Apex" } else { "Acme" }
      expect ann.send(Server.projects.list())[0].winner == name
      expect ann.send(Server.projects.history(tower.id))[0].event
        == Event { action: :named_winner, subject: name }
    })
  })
}
