import calls { Edit }
import tasks
import test_tabs { css }
import server/scenarios { kill, start }
import ../share/pricing { Price, Quantity }
import ./addendum { Change }
import ./forecast
import ./helpers/actions {
  add_project, add_quote, award, seen_now, send_addendum, take_order, write_off,
}
import ./helpers/readings { addendum_numbers, earlier_totals, labels, quantities, totals }
import ./helpers/towers { add_two_part_tower, TwoPartTower }
import ./helpers/users { invited, joined }
import ./helpers/values { addendum_of, adding, offer_of, removing, replacing, repricing }
import ./main { play }
import ./price_check
import ./projects
import ./quotes
import ./revisions

test "repricing revises just the quotes that change, and adds one entry to the history"
    with scenarios {
  play(() => {
    (ann, (meg, _)) = (joined("ann"), invited("meg", :manager))
    TwoPartTower { id, apex, crest, .. } = add_two_part_tower(meg)
    (before, entries) = (ann.send(Server.projects.one(id)), ann.send(Server.projects.history(id)))
    addendum = addendum_of([repricing("FD-1", 90)])
    shown = ann.send(Server.addenda.preview(id, addendum))
    expect shown.totals.map(it => (it.before, it.after, it.is_revised))
      == [(1200, 1100, true), (1520, 1280, true), (720, 720, false)]
    expect (shown.before, shown.after)
      == (Range { low: 720, high: 1520 }, Range { low: 720, high: 1280 })
    expect ann.send(Server.projects.one(id)) == before
    expect meg.send(Server.price_check.list()).size == 1

    ann.send(Server.addenda.issue(Seen.of(shown.standing), addendum))
    after = ann.send(Server.projects.one(id))
    expect totals(ann, id) == [1100, 1280, 720] and after.bids[2] == before.bids[2]
    expect labels(ann, id) == ["Q-1001 rev 1", "Q-1002 rev 1", "Q-1003"]
    expect after.bids[0].priced_by == "ann" and after.follow_up?.plan == before.follow_up?.plan
    expect meg.send(Server.price_check.list()).is_empty()
    expect ann.send(Server.projects.history(id))[1..] == entries
    expect earlier_totals(ann, id, apex) == [1200] and earlier_totals(ann, id, crest).is_empty()
    expect ann.send(Server.revisions.one(id, apex, 0)).offer == before.bids[0].offer
  })
}

test "one addendum substitutes, removes and adds" with scenarios, test_tabs {
  play(() => {
    (ann, (meg, _)) = (joined("ann"), invited("meg", :manager))
    id = add_two_part_tower(ann).id
    send_addendum(ann, id, [
      replacing("FD-1", "FD-9", 120), removing("LV-2"), adding(5, "GR-4", 20),
    ])
    expect totals(ann, id) == [1300, 1540, 1060]
    expect labels(ann, id) == ["Q-1001 rev 1", "Q-1002 rev 1", "Q-1003 rev 1"]
    expect quantities(ann, id) == ["10 FD-9, 5 GR-4", "12 FD-9, 5 GR-4", "8 FD-9, 5 GR-4"]
    report = meg.send(Server.forecast.whole_book())
    expect report.projects.size == 1 and report.range == Range { low: 1060, high: 1540 }

    tab = meg.open_tab("/projects/{id}")
    expect tab.texts(css(".history > li:first-child :is(p, .note, li)")) == [
      "ann issued addendum 1",
      "The engineer's second thoughts",
      "Substituted FD-9 (Substituted) at $120.00 for FD-1",
      "Removed LV-2",
      "Added 5 GR-4 (Added) at $20.00",
      "New totals: Apex $1,300.00, Brandt $1,540.00, Crest $1,060.00",
    ]
  })
}

test "a quote that has an added part takes its price, and one with both parts adds them up"
    with scenarios {
  play(() => {
    ann = joined("ann")
    TwoPartTower { id, apex, brandt, crest } = add_two_part_tower(ann)
    send_addendum(ann, id, [adding(6, "LV-2", 60)])
    expect totals(ann, id) == [1240, 1560, 1080]
    expect quantities(ann, id) == ["10 FD-1, 4 LV-2", "12 FD-1, 4 LV-2", "8 fd-1, 6 LV-2"]
    send_addendum(ann, id, [replacing("FD-1", "LV-2", 70)])
    expect totals(ann, id) == [980, 1120, 980]
    expect quantities(ann, id) == ["14 LV-2", "16 LV-2", "14 LV-2"]
    expect labels(ann, id) == ["Q-1001 rev 2", "Q-1002 rev 2", "Q-1003 rev 2"]
    expect [apex, brandt, crest].map(it => earlier_totals(ann, id, it))
      == [[1240, 1200], [1560, 1520], [1080, 720]]
    expect addendum_numbers(ann, id) == [2, 1]

    depot = add_project(ann, "Depot")
    _ = add_quote(ann, depot, "Apex", offer_of([("FD-1", 1, 100)]))
    send_addendum(ann, depot, [repricing("FD-1", 1)])
    expect addendum_numbers(ann, depot) == [1]
  })
}

test "an addendum that's refused changes nothing, and takes no number" with scenarios {
  play(() => {
    ann = joined("ann")
    id = add_two_part_tower(ann).id
    (before, entries) = (ann.send(Server.projects.one(id)), ann.send(Server.projects.history(id)))
    refusals: List<(List<Change>, Str)> = [
      (
        [removing("FD-1")],
        "The quote for Crest can't take this addendum. A quote needs at least one part.",
      ),
      ([repricing("ZZ-9", 1)], "ZZ-9 isn't on any open quote."),
      ([repricing("FD-1", 95), removing("fd-1")], "That part is already named in this addendum."),
      ([repricing("LV-2", 50)], "That wouldn't change any open quote."),
    ]
    for (changes, message) in refusals {
      expect ann.send(Server.addenda.preview(id, addendum_of(changes))) fails e
        and e.message == message
      expect send_addendum(ann, id, changes) fails e and e.message == message
    }

    expect ann.send(Server.projects.one(id)) == before
    expect ann.send(Server.projects.history(id)) == entries
    send_addendum(ann, id, [repricing("FD-1", 95)])
    expect addendum_numbers(ann, id) == [1]
  })
}

test "an addendum that takes one quote past a limit is refused for all" with scenarios {
  play(() => {
    ann = joined("ann")
    id = add_two_part_tower(ann).id
    var rows: List<(Str, Quantity, Price)> = [("FD-1", 1_000_000, 1), ("LV-2", 1, 1)]
    parts = List.filled_by(198, i => Text("P-{i}"))
    for part in parts { rows.push((part, 1, 0)) }
    _ = add_quote(ann, id, "Dunmore", offer_of(rows))
    refusals: List<(Change, Str)> = [
      (adding(1, "GR-4", 1), "up to 200 parts"),
      (repricing("FD-1", 1000), "over a billion dollars"),
      (replacing("LV-2", "FD-1", 1), "over 1,000,000"),
    ]
    for (change, limit) in refusals {
      expect send_addendum(ann, id, [change]) fails e
        and e.message.contains("Dunmore")
        and e.message.contains(limit)
    }

    expect totals(ann, id) == [1200, 1520, 720, 1_000_001]

    // Only where a quote ends up counts.
    send_addendum(ann, id, [adding(1, "GR-4", 1), removing("P-0")])
    expect totals(ann, id) == [1201, 1521, 721, 1_000_002]
  })
}

test "with a winner only their quote changes, and a project that's over takes no addendum"
    with scenarios {
  play(() => {
    ann = joined("ann")
    TwoPartTower { id, crest, .. } = add_two_part_tower(ann)
    award(ann, id, crest)
    expect send_addendum(ann, id, [repricing("LV-2", 1)]) fails e
      and e.message == "LV-2 isn't on any open quote."
    expect send_addendum(ann, id, [repricing("FD-1", 90)]) fails e
      and e.message == "That wouldn't change any open quote."
    send_addendum(ann, id, [repricing("FD-1", 80)])
    expect totals(ann, id) == [1200, 1520, 640]

    if each(true, false) { take_order(ann, id, 640) } else { write_off(ann, id) }
    for project_id in [id, add_project(ann, "Depot")] {
      expect send_addendum(ann, project_id, [adding(1, "GR-4", 1)]) fails e
        and e.message == "This project has no open quote, so it can't take an addendum."
    }
  })
}

test "of two addenda and a revision at once, one is saved whole" with scenarios {
  set_time_limit(2m)
  play(() => {
    team = ["ann", "bob", "cy"].map(name => joined(name))
    TwoPartTower { id, apex, brandt, .. } = add_two_part_tower(team[0])
    seen = seen_now(team[0], id)
    was = team[0].send(Server.projects.one(id)).bids[0].offer
    revising = Server.quotes.revise(id, apex, Edit.of(was, offer_of([("FD-1", 1, 100)])))
    (first, second) = (addendum_of([repricing("FD-1", 95)]), addendum_of([removing("LV-2")]))
    simulate(only: [], () => {
      (repriced, removed, revised) = tasks.all(
        () => team[0].post_call(Server.addenda.issue(seen, first)),
        () => team[1].post_call(Server.addenda.issue(seen, second)),
        () => team[2].post_call(revising),
      )

      saved = [repriced, removed, revised].map(reply => reply.status() == 200)
      outcomes: List<List<Usd>> = [[1150, 1340, 760], [1000, 1320, 720], [100, 1520, 720]]
      expect saved.count(it => it) == 1
      expect totals(team[0], id) == outcomes[saved.find(true) else never]
      expect earlier_totals(team[0], id, apex) == [1200]
      expect earlier_totals(team[0], id, brandt).is_empty() == saved[2]
    })
  })
}

test "an addendum is saved once, for all or for none, even if the server crashes or its disk fails"
    with scenarios {
  set_time_limit(2m)
  play(() => {
    ann = joined("ann")
    TwoPartTower { id, apex, brandt, crest } = add_two_part_tower(ann)
    issuing = Server.addenda.issue(seen_now(ann, id), addendum_of([repricing("FD-1", 95)]))
    same_call = ann.with_header("idempotency-key", "issuing")
    _ = simulate(() => same_call.post_call(issuing))
    is_saved = not addendum_numbers(ann, id).is_empty()
    expect totals(ann, id) == if is_saved { [1150, 1340, 760] } else { [1200, 1520, 720] }
    expect earlier_totals(ann, id, crest).size == Int(is_saved)

    same_call.send(issuing)
    kill()
    start([])
    expect totals(ann, id) == [1150, 1340, 760] and addendum_numbers(ann, id) == [1]
    expect [apex, brandt, crest].map(it => earlier_totals(ann, id, it)) == [[1200], [1520], [720]]
  })
}
