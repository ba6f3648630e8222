import server/access_test { Customer }
import server/scenarios { TestClient, anonymous, checkpoint }
import server/two_worlds
import ./addenda
import ./duplicates
import ./helpers/actions {
  add_project, add_quote, award, contractor_id, send_addendum, send_undo, take_back_decision,
  take_order,
}
import ./helpers/users { invited, joined, mailed_code, signed_in }
import ./helpers/values { addendum_of, dampers_at, offer_of, repricing }
import ./main { play }
import ./people
import ./quotes { NewOffer }
import ./reset
import ./revisions

// Everyone shares one book, so this is about roles. It fails if an estimator can use what's only
// for managers, or if someone who has signed out or been disabled can use anything. It finds each
// export by itself.
test "each route refuses those whom it isn't for" with scenarios {
  set_time_limit(5m)
  access_test.run(play, set_up_users, [:shared("/*")])
}

// The test above lets a `:shared` route send anything. This one plays a scene twice, changing only
// a secret, and fails if any route then sends an outsider something different.
test "only a manager can tell what a colleague's email address is" with scenarios {
  set_time_limit(5m)
  two_worlds.run(play, worlds => {
    (admin, (bo, _), visitor) = (signed_in("admin"), invited("bo"), anonymous())
    _ = worlds.secretly_either(
      owner: admin,
      outsiders: [copy bo, copy visitor],
      () => admin.post_call(Server.people.invite("Ann", "ann@example.com", :estimator)),
      () => admin.post_call(Server.people.invite("Ann", "amy@example.com", :estimator)),
    )

    // This has too many parameters for the test to try every mix of them.
    for outsider in [bo, visitor] {
      _ = outsider.post_call(Server.duplicates.ordered_twins("", "ann@example.com", ""))
    }
  })
}

test "nothing that a visitor can call tells them a price" with scenarios {
  set_time_limit(5m)
  two_worlds.run(play, worlds => {
    (admin, visitor) = (signed_in("admin"), anonymous())
    (tower, acme) = (add_project(admin, "Tower"), contractor_id(admin, "Acme"))
    _ = worlds.secretly_either(
      owner: admin,
      outsiders: [copy visitor],
      () => admin.post_call(
        Server.quotes.add(tower, NewOffer { lines: dampers_at(40).lines }, acme)
      ),
      () => admin.post_call(
        Server.quotes.add(tower, NewOffer { lines: dampers_at(50).lines }, acme)
      ),
    )

    // The secret is now in an earlier revision.
    send_addendum(admin, tower, [repricing("FD-150", 60)])
    _ = visitor.post_call(Server.revisions.one(tower, acme, 0))
    _ = visitor.post_call(Server.revisions.list(tower, acme))

    // And now it's on an ordered project.
    award(admin, tower, acme)
    take_order(admin, tower, 1)
    _ = visitor.post_call(Server.duplicates.ordered_twins("", "Tower", ""))
    _ = visitor.post_call(Server.duplicates.lookalikes("Tower", ""))

    // The test can't make up a code that works, so here's a visitor who has one.
    since = checkpoint()
    admin.send(Server.people.invite("bo", "bo@example.com", :estimator))
    visitor.send(Server.reset.set_password(mailed_code("bo", since), "a-password"))
  })
}

// List what a lower role may use after `except`, so that a route that's added later is refused too.
const only_for_admins = """
  /_calls/people/* except /_calls/people/list /_calls/people/invite /_calls/people/withdraw
  /_calls/people/set_disabled
  """

const only_for_colleagues = """
  /_calls/* except /_calls/account/join /_calls/account/sign_in /_calls/reset/* /_calls/session
  /_calls/sign_out /_calls/account/has_accounts
  """

// This is called for each of two users, on one server. If the test can't make an export work, it
// prints a line to add here, and a release waits for that.
fn set_up_users(name: Str) -> Customer {
  (estimator, signed_out, admin) = (joined(name), joined("old-{name}"), signed_in("admin"))
  expect signed_out.post("/_calls/sign_out", "").status() == 204
  (manager, _) = invited("manager-{name}", :manager)
  (leaver, leaver_id) = invited("left-{name}", :manager)
  _ = admin.send(Server.people.set_disabled(leaver_id, true))
  sell(estimator, manager, name)
  Customer {
    people: [estimator],
    staff: [admin, copy manager],
    staff_only: [
      "/_calls/people/*", "/_calls/decisions/take_back", "/_calls/price_check/*",
      "/_calls/forecast/*",
    ],
    refused: [
      (signed_out, only_for_colleagues),
      (leaver, only_for_colleagues),
      (manager, only_for_admins),
    ],
  }
}

// Takes one project as far as an order and back, and leaves another out to bid with an addendum.
fn sell(estimator: TestClient, manager: TestClient, name: Str) {
  offer = offer_of([("FD-150", 2, 50), ("LV-400", 1, 90)])
  tower = add_project(estimator, "{name} tower")
  award(estimator, tower, add_quote(estimator, tower, "{name} builders", offer))
  take_order(estimator, tower, 190)
  take_back_decision(manager, tower)
  school = add_project(estimator, "{name} school")
  _ = add_quote(estimator, school, "{name} builders", offer)
  addendum = addendum_of([repricing("FD-150", 45), repricing("LV-400", 85)])
  _ = estimator.send(Server.addenda.preview(school, addendum))
  send_addendum(estimator, school, addendum.changes)
  send_undo(estimator, school, 1)
  send_addendum(estimator, school, addendum.changes)
}
