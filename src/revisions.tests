import calls { Edit }
import test_tabs { css }
import server/backend
import server/saved_state
import server/scenarios { kill, start, wait }
import ./book
import ./contractor { Contractor, ContractorDetails }
import ./duplicates
import ./helpers/actions { add_project, begun_now, revise, seen_now }
import ./helpers/readings { earlier_totals }
import ./helpers/towers { add_one_part_tower }
import ./helpers/users { joined }
import ./helpers/values { dampers_at, march, march_first, quote_for }
import ./main { play }
import ./project { Project, ProjectDetails }
import ./projects
import ./quote { Quote }
import ./quotes
import ./sale { Sale }

test "a revision keeps the lines, terms, author and time of the one that it replaces"
    with scenarios {
  play(() => {
    (ann, bob) = (joined("ann"), joined("bob"))
    tower = add_one_part_tower(ann)
    original = copy ann.send(Server.projects.one(tower.id)).bids[0]
    expect earlier_totals(bob, tower.id, tower.acme).is_empty()
    wait(1h)
    bobs = Offer { ..dampers_at(48), terms: "Net 30." }
    revise(bob, tower.id, tower.acme, bobs)
    revise(bob, tower.id, tower.acme, bobs)
    revise(ann, tower.id, tower.acme, dampers_at(47))
    kill()
    start([])

    expect bob.send(Server.revisions.list(tower.id, tower.acme)).map(it => it.label)
      == ["Q-1001 rev 1", "Q-1001"]
    expect bob.send(Server.revisions.one(tower.id, tower.acme, 0)) == ShownRevision {
      label: "Q-1001",
      offer: dampers_at(50),
      total: 5000,
      priced_by: "ann",
      priced_at: original.priced_at,
    }

    second = bob.send(Server.revisions.one(tower.id, tower.acme, 1))
    expect second.offer == bobs and second.priced_by == "bob"
    expect second.priced_at >= original.priced_at + 1h
    for (contractor_id, revision) in [(tower.acme, 2), (tower.acme, -1), (tower.birch, 0)] {
      expect bob.send(Server.revisions.one(tower.id, contractor_id, revision)) fails e
        and e.kind is :not_found
    }
  })
}

test "an earlier revision is opened from its quote, and is marked as superseded"
    with scenarios, test_tabs {
  play(() => {
    (ann, bob) = (joined("ann"), joined("bob"))
    tower = add_one_part_tower(ann)
    tab = bob.open_tab("/projects/{tower.id}/quotes/{tower.acme}")
    expect not tab.is_visible("Earlier revisions")
    revise(bob, tower.id, tower.acme, Offer { ..dampers_at(48), terms: "Net 30." })
    revise(ann, tower.id, tower.acme, Offer { ..dampers_at(47), terms: "Net 60." })
    tab.reload()
    expect tab.texts(css(".revisions :is(a, small, .number)"))
      == ["Q-1001 rev 1", "Superseded", "$4,800.00", "Q-1001", "Superseded", "$5,000.00"]
    expect not tab.has_text(css(".quote-sheet"), "Superseded")

    tab.click("Q-1001 rev 1")
    expect tab.texts(css(".quote-sheet :is(h1, strong, .note)"))
      == ["Quote Q-1001 rev 1", "Superseded", "$4,800.00", "Net 30."]
    expect tab.texts(css("tbody td")).filter(it => it != "")
      == ["FD-150", "100", "$48.00", "$4,800.00"]
    expect tab.is_visible("by bob") and tab.is_visible("Print")
    expect not tab.screen().contains("Birch")
    tab.click("The current quote, Q-1001 rev 2")
    expect tab.is_visible("Total $4,700.00")
    tab.visit("/projects/{tower.id}/quotes/nobody")
    expect tab.is_visible("That contractor has no quote on this project.")
      and tab.is_visible("Tower")
  })
}

test "earlier revisions go with a quote that's moved or merged" with scenarios {
  play(() => {
    ann = joined("ann")
    (tower, depot) = (add_one_part_tower(ann), add_project(ann, "Depot"))
    revise(ann, tower.id, tower.acme, dampers_at(48))
    revise(ann, tower.id, tower.birch, dampers_at(38))
    ann.send(Server.duplicates.move_quote(seen_now(ann, tower.id), tower.acme, depot))

    // Acme's new quote on the first project has none of the old one's past.
    ann.send(Server.quotes.add(tower.id, begun_now(ann, tower.id, dampers_at(1)), tower.acme))
    ann.send(Server.duplicates.merge(seen_now(ann, tower.id), depot))
    expect earlier_totals(ann, depot, tower.acme) == [5000]
    expect earlier_totals(ann, depot, tower.birch) == [4000]
    expect earlier_totals(ann, tower.id, tower.acme).is_empty()
  })
}

// Only an earlier release could save this, so the exports are called on a book made by hand.
test "revisions that were already lost are listed as not kept" {
  var db = State {}, tx = saved_state.fake_tx("ann", march_first), sale = Sale {}
  ann = backend.fake_user("ann")
  sale.add_quote("acme", Quote { ..quote_for(200), revision: 2 })
  db.contractors.insert("acme", Contractor { details: ContractorDetails { name: "Acme" } })
  details = ProjectDetails { name: "Tower", bid_date: march(10) }
  id = book.add(edit db, edit tx, Project { details, sale, chaser_id: "ann", next_call: march(10) })
  change = Edit.of(quote_for(200).offer, dampers_at(1))
  _ = quotes.revise(ann, edit db, edit tx, id, "acme", change)
  expect list(ann, db, id, "acme") == [
    ListedRevision { revision: 2, label: "Q-1001 rev 2", total: 200 },
    ListedRevision { revision: 1, label: "Q-1001 rev 1", total: none },
    ListedRevision { revision: 0, label: "Q-1001", total: none },
  ]
}
