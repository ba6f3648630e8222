import test_tabs { css, open_tab }
import server/scenarios { TestClient }
import ./account { join_by_form, joined }
import ./decisions { award, take_order }
import ./main { play }
import ./projects { add_project }
import ./quotes { add_quote, add_tower, dampers_at }

// Returns the id of the contractor with this name, who is added if they're new.
pub fn contractor_id(client: TestClient, name: Str) -> Text {
  known = client.send(Server.contractors.list())
  known.first_where(listed => listed.details.name == name)?.id
    else client.send(Server.contractors.add(ContractorDetails { name }))
}

test "an estimator adds a contractor and corrects their number" with scenarios, test_tabs {
  play(() => {
    tab = joined("ann").open_tab("/contractors")
    expect tab.is_visible("There are no contractors yet.")
    tab.click("New contractor")
    tab.type("Company name", "Acme Mechanical")
    tab.type("Who to ask for", "Rosa Diaz")
    tab.type("Email address", "rosa@acme.example")
    tab.click("Add contractor")
    tab.click("Edit Acme Mechanical")
    tab.type("Phone number", "555-0101")
    tab.click("Save")
    expect tab.texts(css("tbody td"))[..4]
      == ["Acme Mechanical", "Rosa Diaz", "555-0101", "rosa@acme.example"]
  })
}

test "a contractor can't be listed twice, by adding or by renaming" with scenarios, test_tabs {
  play(() => {
    ann = joined("ann")
    (_, birch) = (contractor_id(ann, "Acme"), contractor_id(ann, "Birch"))
    tab = ann.open_tab("/contractors")
    tab.click("New contractor")
    tab.type("Company name", " ACME ")
    tab.click("Add contractor")
    expect tab.is_visible("Acme is already in the book.")

    renaming = Edit.of(ContractorDetails { name: "Birch" }, ContractorDetails { name: "acme" })
    expect ann.send(Server.contractors.update(birch, renaming)) fails e
      and e.message == "Acme is already in the book."
  })
}

test "a sign-out clears every tab" with scenarios, test_tabs {
  play(() => {
    _ = contractor_id(joined("bo"), "Acme")
    tab = open_tab("/contractors")
    join_by_form(tab, "ann")
    expect tab.is_visible("Acme")
    open_tab("/contractors").click("Sign out")
    expect tab.is_visible("Sign in") and not tab.is_visible("Acme")
  })
}

test "the list says how often each contractor was quoted, won and ordered"
    with scenarios, test_tabs {
  play(() => {
    ann = joined("ann")
    (tower, school, _) = (add_tower(ann), add_project(ann, "School"), contractor_id(ann, "Delta"))
    award(ann, school, add_quote(ann, school, "Birch", dampers_at(1)))
    award(ann, tower.id, tower.acme)
    take_order(ann, tower.id, 5000)
    tab = ann.open_tab("/contractors")
    expect tab.texts(css("td:nth-child(1)")) == ["Acme", "Birch", "Crest", "Delta"]
    expect tab.texts(css("td:nth-child(5)")) == ["1", "2", "1", "0"]
    expect tab.texts(css("td:nth-child(6)")) == ["1", "1", "0", "0"]
    expect tab.texts(css("td:nth-child(7)")) == ["1", "0", "0", "0"]
  })
}
