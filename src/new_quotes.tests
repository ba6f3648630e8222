// The form for a new quote may be open, or wait as a draft, while the project changes.
import tasks
import test_tabs { BrowserTab, css }
import server/scenarios { TestClient, wait }
import ../share/pricing { Usd }
import ./addenda
import ./duplicates
import ./follow_ups
import ./helpers/actions {
  add_project, add_quote, begun_now, contractor_id, rename, revise, seen_now, send_addendum,
  send_undo, set_withdrawn, type_line,
}
import ./helpers/readings { quantities, shown_marks, totals }
import ./helpers/towers { add_two_part_tower, copy_warning, open_two_part_tower, TwoPartTower }
import ./helpers/users { joined }
import ./helpers/values {
  addendum_of, adding, dampers_at, march, offer_of, removing, replacing, repricing,
}
import ./main { play }
import ./quotes

fn pick_dunmore(tab: BrowserTab) {
  tab.type("Contractor", "Dunmore")
  tab.press("tab")
}

// `news` is such as "Addendum 1 was issued".
fn expect_stopped(tab: BrowserTab, news: Str) {
  tab.click("Save quote")
  expect tab.is_visible(
    "{news} after you began this quote, so nothing was saved. Check the parts and prices, and then save it again."
  )
}

fn swap_louvers_for_grilles(client: TestClient, project_id: Str) {
  send_addendum(client, project_id, [removing("LV-2"), adding(5, "GR-4", 20)])
}

// ## Addenda that come meanwhile

test "an addendum stops a new quote once, and the form keeps what was typed"
    with scenarios, test_tabs {
  play(() => {
    (ann, tower, tab) = open_two_part_tower()
    tab.click("Add a quote")
    pick_dunmore(tab)
    swap_louvers_for_grilles(ann, tower.id)

    // The page may or may not have heard of it yet.
    wait(each(0s, 5s))
    expect_stopped(tab, "Addendum 1 was issued")
    expect totals(ann, tower.id) == [1100, 1420, 820]
    expect ["Contractor", "Quantity 1", "Part 1", "Quantity 2", "Part 2"].map(it => tab.value(it))
      == ["Dunmore", "10", "FD-1", "4", "LV-2"]

    type_line(tab, 2, "GR-4", "5", "20")
    tab.click("Save quote")
    expect totals(ann, tower.id) == [1100, 1420, 820, 1100]
      and shown_marks(ann, tower.id).is_empty()
  })
}

test "a repeated part is refused before an addendum is told of" with scenarios, test_tabs {
  play(() => {
    (ann, tower, tab) = open_two_part_tower()
    tab.click("Add a quote")
    pick_dunmore(tab)
    tab.type("Part 2", "fd-1")
    send_addendum(ann, tower.id, [repricing("FD-1", 95)])
    tab.click("Save quote")
    expect tab.is_visible("That part is already on this quote.")
    expect not tab.screen().lower_ascii().contains("addendum")

    tab.type("Part 2", "LV-2")
    expect_stopped(tab, "Addendum 1 was issued")
    expect totals(ann, tower.id) == [1150, 1340, 760]
    tab.click("Save quote")
    expect tab.texts(css(".bid h3, .bid-total"))[6..] == ["Dunmore", "$1,200.00"]
  })
}

test "an undo stops a new quote, and so does the next addendum" with scenarios, test_tabs {
  play(() => {
    (ann, tower, tab) = open_two_part_tower()
    send_addendum(ann, tower.id, [replacing("FD-1", "LV-2", 70)])
    tab.click("Add a quote")
    pick_dunmore(tab)
    send_undo(ann, tower.id, 1)
    expect_stopped(tab, "Addendum 1 was undone")
    send_addendum(ann, tower.id, [repricing("FD-1", 95)])
    expect_stopped(tab, "Addendum 2 was issued")
    expect totals(ann, tower.id) == [1150, 1340, 760]

    tab.click("Save quote")
    expect totals(ann, tower.id) == [1150, 1340, 760, 980] and shown_marks(ann, tower.id).is_empty()
    expect quantities(ann, tower.id)[3] == "14 LV-2"
  })
}

test "a draft is stopped by an addendum that came while it waited, and not by a revision"
    with scenarios, test_tabs {
  play(() => {
    (ann, tower, tab) = open_two_part_tower()
    tab.click("Add a quote")
    tab.type("Quantity 1", "13")
    tab.click("Tower")
    is_addendum = each(true, false)
    if is_addendum {
      swap_louvers_for_grilles(ann, tower.id)
    } else {
      revise(ann, tower.id, tower.crest, offer_of([("fd-1", 9, 90)]))
    }

    tab.reload()
    tab.click("Add a quote")
    if is_addendum { tab.click("Continue here") }
    pick_dunmore(tab)
    if is_addendum {
      expect_stopped(tab, "Addendum 1 was issued")
      expect totals(ann, tower.id).size == 3
    }

    tab.click("Save quote")
    expect totals(ann, tower.id)[3..] == [1500]
  })
}

test "a blank form is stopped too, and a double click doesn't get past that"
    with scenarios, test_tabs {
  play(() => {
    ann = joined("ann")
    (id, _) = (add_project(ann, "Depot"), contractor_id(ann, "Dunmore"))
    tab = joined("bob").open_tab("/projects/{id}/new-quote")
    type_line(tab, 1, "FD-150", "2", "50")
    pick_dunmore(tab)
    _ = add_quote(ann, id, "Apex", dampers_at(50))
    send_addendum(ann, id, [repricing("FD-150", 45)])
    send_addendum(ann, id, [repricing("FD-150", 40)])
    tab.double_click("Save quote")
    expect totals(ann, id) == [4000] and tab.has_text(css("form"), "Addendum 2 was issued")
    tab.click("Save quote")
    expect totals(ann, id) == [4000, 100]
  })
}

// How Bob comes back to his draft.
type Route = reload | back | add_a_quote | copy_crest | another_tab

// `meanwhile` happens while he's away. This returns the tab that has his form now.
fn come_back(
  take tab: BrowserTab,
  tower: TwoPartTower,
  route: Route,
  meanwhile: fn(),
) -> BrowserTab {
  if route is not :reload { tab.click("Tower") }
  meanwhile()
  match route {
    :reload => tab.reload()
    :back => tab.back()
    :add_a_quote => tab.click("Add a quote")
    :copy_crest => tab.visit("/projects/{tower.id}/new-quote?like={tower.crest}")
    :another_tab => {
      tab.close()
      tab = test_tabs.open_tab("/projects/{tower.id}/new-quote", browser: "bob")
    }
  }

  if tab.is_visible("Continue here") { tab.click("Continue here") }
  tab
}

type Meanwhile = addendum | undo | revision | new_quote | call | pause | come_back(Route)

// Each round ends with a press. The first two things happen before the form is begun.
test "a press is stopped just if there's an addendum or an undo that Bob hasn't been told of" (
  before: [Meanwhile; 2],
  rounds: [[Meanwhile; 3]; 3],
) with scenarios, test_tabs {
  set_time_limit(5m)
  play(() => {
    (ann, tower, first_tab) = open_two_part_tower()
    var tab = first_tab, colleague = Colleague { client: ann, tower }
    for event in before { _ = colleague.act(event) }
    tab.click("Add a quote")
    tab.type("Quantity 1", "13")
    for events in rounds {
      var untold: Text? = none
      for event in events {
        if event is :come_back(route) {
          tab = come_back(tab, tower, route, () => {})
        }

        if colleague.act(event) is some(news) { untold = news }
      }

      pick_dunmore(tab)
      news = untold else break
      saved = totals(ann, tower.id)
      expect_stopped(tab, news)
      expect totals(ann, tower.id) == saved
    }

    tab.click("Save quote")
    expect quantities(ann, tower.id).last()?.starts_with("13 FD-1, 4 LV-2") == true
    expect shown_marks(ann, tower.id).is_empty()
  })
}

data Colleague {
  client: TestClient,
  tower: TwoPartTower,
  steps_taken: Int = 0,
  addenda: Int = 0,
  can_undo: Bool = false,
}

// Returns what a form that was begun before this has to be told, if anything.
fn Colleague.act(edit self, event: Meanwhile) -> Text? {
  @steps_taken += 1
  price = Usd.units(@steps_taken)
  match event {
    :addendum => {
      send_addendum(@client, @tower.id, [repricing("LV-2", price)])
      @addenda += 1
      @can_undo = true
      return "Addendum {@addenda} was issued"
    }
    :undo if @can_undo => {
      send_undo(@client, @tower.id, @addenda)
      @can_undo = false
      return "Addendum {@addenda} was undone"
    }

    // Crest has no LV-2, so revising theirs never stands in the way of an undo.
    :revision => revise(@client, @tower.id, @tower.crest, dampers_at(price))
    :new_quote => _ = add_quote(@client, @tower.id, "Rival {@steps_taken}", dampers_at(price))
    :call => @client.send(Server.follow_ups.log_call(@tower.id, @tower.apex, "", march(5)))
    :pause => wait(5s)
    :undo | :come_back(_) => {}
  }

  none
}

test "of a new quote and an addendum at once, whichever comes second is stopped" with scenarios {
  set_time_limit(2m)
  play(() => {
    (ann, bob) = (joined("ann"), joined("bob"))
    (id, dunmore) = (add_two_part_tower(ann).id, contractor_id(ann, "Dunmore"))
    quoting = Server.quotes.add(id, begun_now(bob, id, offer_of([("FD-1", 1, 100)])), dunmore)
    issuing = Server.addenda.issue(seen_now(ann, id), addendum_of([repricing("FD-1", 95)]))
    simulate(only: [], () => {
      (quoted, issued) = tasks.all(() => bob.post_call(quoting), () => ann.post_call(issuing))
      if issued.status() == 200 {
        expect quoted.contains("Addendum 1 was issued") and totals(ann, id) == [1150, 1340, 760]
      } else {
        expect issued.contains("changed_elsewhere") and totals(ann, id) == [1200, 1520, 720, 100]
      }
    })
  })
}

test "a refusal that's lost on the way still has to be read" with scenarios, test_tabs {
  play(() => {
    (ann, tower, tab) = open_two_part_tower()
    tab.click("Add a quote")
    tab.type("Quantity 1", "13")
    pick_dunmore(tab)
    swap_louvers_for_grilles(ann, tower.id)
    tab.set_network(:lost_reply(1))
    tab.click("Save quote")
    tab.reload()
    wait(1m)
    if tab.is_visible("Continue here") { tab.click("Continue here") }
    pick_dunmore(tab)
    expect_stopped(tab, "Addendum 1 was issued")
    expect totals(ann, tower.id).size == 3
  })
}

// ## The quote that it copies

fn copy_for_a_rival(tab: BrowserTab, name: Str) {
  tab.click("More for {name}")
  tab.click("Copy for a rival")
}

// What the form says of the quote that it copies.
fn notices(tab: BrowserTab) -> List<Text> { tab.texts(css("form > .muted, form > .warning")) }

const copies_brandt = "The parts, prices and terms start as a copy of the quote for Brandt."

test "a new quote starts as a copy of the first one that's open" with scenarios, test_tabs {
  play(() => {
    (ann, tower, tab) = open_two_part_tower()
    set_withdrawn(ann, tower.id, tower.apex, true)
    tab.click("Add a quote")
    expect tab.value("Quantity 1") == "12" and tab.value("Part 1") == "FD-1"
    expect notices(tab) == [copies_brandt]
  })
}

test "a resumed draft names the quote that it copied, and keeps its warning"
    with scenarios, test_tabs {
  play(() => {
    (ann, tower, tab) = open_two_part_tower()
    set_withdrawn(ann, tower.id, tower.brandt, true)
    send_addendum(ann, tower.id, [adding(5, "GR-4", 20)])
    set_withdrawn(ann, tower.id, tower.brandt, false)
    copy_for_a_rival(tab, "Brandt")
    tab.type("Quantity 1", "13")
    tab.click("Tower")
    tab.click("Add a quote")
    tab.click("Continue here")
    expect notices(tab) == [copies_brandt, copy_warning]

    pick_dunmore(tab)
    tab.click("Save quote")
    expect totals(ann, tower.id) == [1300, 1520, 820, 1630]
      and shown_marks(ann, tower.id) == ["Brandt"]
  })
}

test "an open form warns as soon as the quote that it copied misses an addendum"
    with scenarios, test_tabs {
  play(() => {
    (ann, tower, tab) = open_two_part_tower()
    set_withdrawn(ann, tower.id, tower.brandt, true)
    copy_for_a_rival(tab, "Brandt")
    expect notices(tab) == [copies_brandt]
    send_addendum(ann, tower.id, [adding(5, "GR-4", 20)])
    wait(2s)
    expect notices(tab) == [copies_brandt, copy_warning]
  })
}

test "a draft that began blank names no quote" with scenarios, test_tabs {
  play(() => {
    ann = joined("ann")
    id = add_project(ann, "Depot")
    tab = ann.open_tab("/projects/{id}/new-quote")
    type_line(tab, 1, "GR-4", "2", "50")
    _ = add_quote(ann, id, "Brandt", dampers_at(50))
    tab.reload()
    expect notices(tab) == [copies_brandt]
    tab.click("Continue here")
    expect tab.value("Part 1") == "GR-4" and notices(tab).is_empty()
  })
}

// What may become of Brandt's quote, before Bob copies it or after.
type Fate =
  | takes_addendum
  | misses_addendum
  | checked
  | revised
  | moved
  | quoted_afresh
  | names_swapped

test "the form names the quote that it copied, and warns just if that had or has missed an addendum" (
  before: [Fate; 2],
  after: [(Fate, Route?); 5],
) with scenarios, test_tabs {
  set_time_limit(5m)
  play(() => {
    (ann, tower, first_tab) = open_two_part_tower()
    depot = add_project(ann, "Depot")
    _ = add_quote(ann, depot, "Crest", offer_of([("FD-1", 1, 100)]))
    var tab = first_tab, original = Original { client: ann, tower, depot }
    for fate in before {
      if fate is not :moved { original.undergo(fate) }
    }

    tab.visit("/projects/{tower.id}/new-quote?like={tower.brandt}")
    tab.type("Quantity 2", "13")
    var needs_warning = original.is_marked
    for (fate, route) in after {
      if route is some(way) {
        tab = come_back(tab, tower, way, () => original.undergo(fate))
      } else {
        original.undergo(fate)
      }

      if fate is :misses_addendum { needs_warning = true }
      wait(2s)
      expect tab.value("Quantity 1") == "12" and tab.value("Quantity 2") == "13"
      name = original.name
      moved = if original.has_moved { ", which has since moved to another project" } else { "" }
      expected: List<Text> = [
        "The parts, prices and terms start as a copy of the quote for {name}{moved}.",
        "The quote for {name} missed an addendum, so check this copy's parts and prices.",
      ]

      expect notices(tab) == expected[..1 + Int(needs_warning)]
    }
  })
}

data Original {
  client: TestClient,
  tower: TwoPartTower,
  depot: Text,
  name: Text = "Brandt",
  steps_taken: Int = 0,
  is_marked: Bool = false,
  has_moved: Bool = false,
  has_successor: Bool = false,
}

fn Original.undergo(edit self, fate: Fate) {
  @steps_taken += 1
  (price, brandt) = (Usd.units(@steps_taken), @tower.brandt)
  (here, there) = if @has_moved { (@depot, @tower.id) } else { (@tower.id, @depot) }
  match fate {
    :takes_addendum => send_addendum(@client, here, [repricing("FD-1", price)])
    :misses_addendum => {
      set_withdrawn(@client, here, brandt, true)
      send_addendum(@client, here, [repricing("FD-1", price)])
      set_withdrawn(@client, here, brandt, false)
      @is_marked = true
    }
    :checked if @is_marked => {
      @client.send(Server.quotes.confirm_checked(seen_now(@client, here), brandt))
      @is_marked = false
    }
    :revised => {
      revise(@client, here, brandt, offer_of([("FD-1", 12, price), ("LV-2", 4, 50)]))
      @is_marked = false
    }
    :moved if not @has_successor => {
      @client.send(Server.duplicates.move_quote(seen_now(@client, here), brandt, there))
      @has_moved = not @has_moved
    }
    :quoted_afresh if @has_moved and not @has_successor => {
      _ = add_quote(@client, there, @name, dampers_at(price))
      @has_successor = true
    }
    :names_swapped => {
      other = if @name == "Brandt" { "Apex" } else { "Brandt" }
      rename(@client, brandt, "Spare")
      rename(@client, @tower.apex, @name)
      rename(@client, brandt, other)
      @name = other
    }
    :checked | :moved | :quoted_afresh => {}
  }
}

// ## Canceling

test "Cancel throws away the draft of a new quote, a revision or an addendum"
    with scenarios, test_tabs {
  play(() => {
    (_, tower, tab) = open_two_part_tower()

    // Each row has the presses that open a form, a field, and what that starts with.
    forms: List<(List<Str>, Str, Str)> = [
      (["Add a quote"], "Quantity 1", "10"),
      (["More for Brandt", "Revise"], "Quantity 1", "12"),
      (["Issue an addendum"], "Reason", ""),
    ]
    for (presses, field, at_first) in forms {
      for button in presses { tab.click(button) }
      untouched = tab.screen()
      tab.type(field, "13")
      tab.click("Cancel")
      expect tab.address() == "/projects/{tower.id}"

      for button in presses { tab.click(button) }
      expect tab.value(field) == at_first and tab.screen() == untouched
      tab.click("Cancel")
    }
  })
}
