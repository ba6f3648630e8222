// Plays stories against the real server, and against the plain model in book_model.tests. They have
// to give the same answer to each step, and then show the same book.
import calls { Edit }
import server/scenarios { TestClient, kill, start }
import ../share/addenda_so_far { AddendaSoFar }
import ../share/pricing { Usd }
import ./addenda
import ./bids { BidStatus }
import ./book_model {
  Act, Answer, BidDay, Building, Dollars, Model, ModelJob, ModelQuote, ModelSale, Person, Step,
}
import ./decisions
import ./duplicates
import ./follow_ups
import ./forecast
import ./helpers/actions { add_project, contractor_id, edit_details, rename }
import ./helpers/readings { earlier_totals }
import ./helpers/users { invited, joined, signed_in }
import ./helpers/values { addendum_of, dampers_at, march, order_for, repricing }
import ./main { play }
import ./people
import ./price_check
import ./project { ProjectDetails }
import ./projects
import ./quotes { NewOffer }
import ./undoing

// The server's side of a story. `screens` has what each project's screen would have sent with a
// decision or a new quote, before the first step and after each one.
data Office {
  estimator: TestClient,
  manager: TestClient,
  leaver: TestClient,
  leaver_id: Text,
  job_ids: List<Text>,
  bidder_ids: List<Text>,
  screens: List<List<(Standing, AddendaSoFar)>> = [],
}

const buildings: List<Text> = ["Tower", "School", "Depot"]
const names: List<Text> = ["Acme", "Birch", "Crest", "Delta"]

fn details_of(building: Building, bid_day: BidDay) -> ProjectDetails {
  ProjectDetails { name: buildings[building], bid_date: march(bid_day) }
}

fn dollars(count: Int) -> Usd { Usd.units(count * 100) }

// Each quote is for 100 dampers.
fn total_of(quote: ModelQuote) -> Usd { dollars(quote.price) * 100 }

fn Office.client(self, who: Person) -> TestClient {
  match who {
    :estimator => @estimator
    :manager => @manager
    :leaver => @leaver
  }
}

fn Office.send(edit self, step: Step) {
  client = @client(step.who)
  id = @job_ids[step.job]
  (standing, known_addenda) = @screens[max(@screens.size - 1 - step.age, 0)][step.job]
  seen = Seen.of(standing)
  match step.act {
    :quote(i, price) => {
      offer = NewOffer { lines: dampers_at(dollars(price)).lines, known_addenda }
      client.send(Server.quotes.add(id, offer, @bidder_ids[i]))
    }
    :revise(i, price) => {
      shown = client.send(Server.projects.one(id)).bids
      was = shown.first_where(bid => bid.contractor_id == @bidder_ids[i])?.offer else dampers_at(0)
      _ = client.send(
        Server.quotes.revise(id, @bidder_ids[i], Edit.of(was, dampers_at(dollars(price))))
      )
    }
    :addendum(price) =>
      client.send(Server.addenda.issue(seen, addendum_of([repricing("fd-150", dollars(price))])))
    :undo => {
      number = client.send(Server.projects.one(id)).addenda.count
      client.send(Server.undoing.undo_addendum(seen, number, "A slip"))
    }
    :confirm(i) => client.send(Server.quotes.confirm_checked(seen, @bidder_ids[i]))
    :call(i) => client.send(Server.follow_ups.log_call(id, @bidder_ids[i], "", march(1)))
    :withdraw(i) => client.send(Server.quotes.set_withdrawn(seen, @bidder_ids[i], true))
    :restore(i) => client.send(Server.quotes.set_withdrawn(seen, @bidder_ids[i], false))
    :win(i) => client.send(Server.decisions.name_winner(seen, @bidder_ids[i], march(1)))
    :order(amount) => client.send(Server.decisions.record_order(seen, order_for(dollars(amount))))
    :lose => client.send(Server.decisions.record_loss(seen, :canceled, ""))
    :take_back => client.send(Server.decisions.take_back(seen, "A slip"))
    :move(i, other) =>
      client.send(Server.duplicates.move_quote(seen, @bidder_ids[i], @job_ids[other]))
    :merge(other) => client.send(Server.duplicates.merge(seen, @job_ids[other]))
    :enter_as(building, bid_day) => edit_details(client, id, details_of(building, bid_day))
    :rename(i, name) => rename(client, @bidder_ids[i], names[name])
    :disable => _ = client.send(Server.people.set_disabled(@leaver_id, true))
    :enable => {
      _ = client.send(Server.people.set_disabled(@leaver_id, false))
      @leaver = signed_in("leaver")
    }
  }
}

fn Office.answer(edit self, step: Step) -> Answer {
  @send(step) catch e {
    if e.code == "changed_elsewhere" { return :out_of_date }
    if e.code == addenda_so_far.refusal_code { return :told_of_addendum }
    return match e.kind {
      :invalid => :refused
      :not_found => :no_quote
      :forbidden => :forbidden
      else => panic("no step should fail with {e}")
    }
  }

  :done
}

// Compares each project's own screen with the model, and keeps it for later decisions.
fn Office.open_screens(edit self, model: Model) {
  shown = @job_ids.map(id => @estimator.send(Server.projects.one(id)))
  for i, job in model.jobs {
    expect shown[i].details == details_of(job.building, job.bid_day)
    expect shown[i].bids.map(bid => Text(bid.contractor.name))
      == job.sale.quotes.map(it => names[model.names[it.bidder]])
    expect shown[i].bids.map(
      bid => (bid.label.cut(' ').0.text(), bid.contractor_id, bid.total, bid.status)
    )
      == job.sale.quotes.map(
        it => (Text("Q-{it.number}"), @bidder_ids[it.bidder], total_of(it), status_of(job.sale, it))
      )
    expect shown[i].bids.map(bid => (bid.shows_mark, bid.times_missed))
      == job.sale.quotes.map(it => (job.sale.shows_mark(it), it.times_missed))
    expect shown[i].addenda.count == job.sale.addenda.size
  }

  @screens.push(shown.map(it => (it.standing, it.addenda)))
}

fn status_of(sale: ModelSale, quote: ModelQuote) -> BidStatus {
  match quote.status {
    :withdrawn => :withdrawn
    :beaten => :closed
    :open => if sale.is_lost { :closed } else { :bidding }
    :won if sale.is_lost => :no_order
    :won => if sale.orders.is_empty() { :won } else { :ordered }
  }
}

fn Office.compare_reports(self, model: Model) {
  sales = [0, 1, 2].map(i => (@job_ids[i], model.jobs[i].sale))
  open = sales.filter(((_, sale)) => not sale.still_open().is_empty())
  totals = open.map(((_, sale)) => sale.still_open().map(total_of))
  report = @manager.send(Server.forecast.whole_book())
  expect report.range.low == totals.sum(it => it.min() else never)
  expect report.range.high == totals.sum(it => it.max() else never)
  expect report.awarded
    == open.filter(it => it.1.has_winner()).sum(it => total_of(it.1.still_open()[0]))
  expect report.quote_count == totals.sum(it => it.size)
  expect report.quotes_added_up == totals.sum(it => it.sum())
  expect report.projects.map(it => it.id) == open.map(it => it.0)
  expect report.orders.map(it => (it.project_id, Usd(it.order.amount)))
    == sales.flat_map(((id, sale)) => sale.orders.map(amount => (id, dollars(amount))))

  unequal = sales.filter(it => it.1.has_unequal_prices()).map(it => it.0)
  expect report.unequal_ids == unequal
  expect @manager.send(Server.price_check.list()).map(it => it.id).sorted() == unequal

  to_call = @estimator.send(Server.follow_ups.list()).sorted_by(due => due.project_id)
  expect to_call.map(due => (due.project_id, due.contacts.map(it => (it.contractor_id, it.total))))
    == open.map(
      ((id, sale)) => (id, sale.still_open().map(it => (@bidder_ids[it.bidder], total_of(it))))
    )

  chasers = model.jobs.filter(it => not it.sale.still_open().is_empty()).map(it => it.chaser)
  expect to_call.map(due => due.chaser) == chasers.map(who => Text(who.name))
  for who in Person.all {
    if who is :leaver and model.has_left { continue }
    expect @client(who).send(Server.follow_ups.count_due(march(31)))
      == chasers.count(it => it == who)
  }
}

// The first project has three quotes, the second shares one of its contractors, and the third has
// none.
const opening: List<Step> = [
  Step { who: :estimator, job: 0, act: :quote(0, 50) },
  Step { who: :estimator, job: 0, act: :quote(1, 40) },
  Step { who: :estimator, job: 0, act: :quote(2, 45) },
  Step { who: :estimator, job: 1, act: :quote(1, 30) },
]

// Who adds each project, and so chases it.
const adders: [Person] = [:leaver, :estimator, :leaver]

// Returns the answers to the steps.
fn compare(steps: [Step]) -> List<Answer> {
  (estimator, (manager, _)) = (joined("estimator"), invited("manager", :manager))
  (leaver, leaver_id) = invited("leaver")
  job_ids = List.filled_by(
    3,
    i => add_project(if adders[i] is :leaver { leaver } else { estimator }, buildings[i]),
  )
  bidder_ids = names[..3].map(name => contractor_id(estimator, name))
  var office = Office { estimator, manager, leaver, leaver_id, job_ids, bidder_ids }
  var model = Model {
    jobs: List.filled_by(3, i => ModelJob { building: i, chaser: adders[i], history: [adders[i]] }),
  }

  var answers = List<Answer>()
  office.open_screens(model)
  for step in opening + steps {
    answer = model.apply(step)
    expect office.answer(step) == answer
    answers.push(answer)
    office.open_screens(model)
    office.compare_reports(model)
  }

  kill()
  start([])
  office.open_screens(model)
  for i, job in model.jobs {
    expect office.manager.send(Server.projects.history(office.job_ids[i])).map(it => it.who)
      == job.history.reversed().map(who => Text(who.name))
    for quote in job.sale.quotes {
      expect earlier_totals(office.manager, office.job_ids[i], office.bidder_ids[quote.bidder])
        == quote.earlier_prices.reversed().map(price => some(dollars(price) * 100))
    }
  }

  answers[opening.size..].list()
}

test "the server agrees with a plain model, for any colleague, project and screen" (
  steps: [Step; 24],
) with scenarios {
  set_time_limit(5m)
  play(() => { _ = compare(steps) })
}

// With nothing else in the way, a story gets further into one project's life.
test "the server agrees with a plain model, for a manager on one project" (acts: [Act; 24])
    with scenarios {
  set_time_limit(5m)
  play(() => {
    _ = compare(acts.map(act => Step { who: :manager, job: 0, act }))
  })
}

// Few stories get as far as an order by themselves, so these begin with one, and with a loss.
test "the server agrees with a plain model, once projects are over" (steps: [Step; 24])
    with scenarios {
  set_time_limit(5m)
  endings: List<Step> = [
    Step { who: :estimator, job: 0, act: :win(0) },
    Step { who: :estimator, job: 0, act: :order(5) },
    Step { who: :estimator, job: 1, act: :win(1) },
    Step { who: :estimator, job: 2, act: :lose },
  ]

  play(() => { _ = compare(endings + steps) })
}

// Nor do many have a quote that misses an addendum, so these begin with two that have.
test "the server agrees with a plain model, once quotes have missed an addendum" (steps: [Step; 24])
    with scenarios {
  set_time_limit(5m)
  missing: List<Step> = [
    Step { who: :estimator, job: 0, act: :withdraw(0) },
    Step { who: :estimator, job: 0, act: :win(1) },
    Step { who: :estimator, job: 0, act: :addendum(42) },
    Step { who: :manager, job: 0, act: :take_back },
  ]

  play(() => { _ = compare(missing + steps) })
}

// An undo needs an addendum before it, so these have one, then three steps, and then the undo.
test "the server agrees with a plain model, on what comes between an addendum and its undo" (
  rounds: [(Dollars, [Act; 3]); 5],
) with scenarios {
  set_time_limit(5m)
  var acts = List<Act>()
  for (price, between) in rounds {
    acts.push(:addendum(price))
    acts.extend(between)
    acts.push(:undo)
  }

  play(() => {
    _ = compare(acts.map(act => Step { who: :manager, job: 0, act }))
  })
}

// Generated steps are often refused, so this makes sure that each kind is also carried out.
test "the server agrees with a plain model, on a story with every kind of step" with scenarios {
  story: List<(Step, Answer)> = [
    (Step { who: :estimator, job: 1, act: :withdraw(1) }, :done),
    (Step { who: :estimator, job: 0, act: :merge(1) }, :refused),
    (Step { who: :estimator, job: 1, act: :restore(1) }, :done),
    (Step { who: :estimator, job: 0, act: :move(1, 1) }, :refused),
    (Step { who: :estimator, job: 0, act: :move(2, 2) }, :done),
    (Step { who: :manager, job: 0, act: :win(2) }, :no_quote),

    // A quote that has come to a project makes its older screens out of date too.
    (Step { who: :manager, job: 2, act: :lose, age: 2 }, :out_of_date),
    (Step { who: :estimator, job: 0, act: :withdraw(0) }, :done),
    (Step { who: :estimator, job: 0, act: :merge(1), age: 1 }, :out_of_date),
    (Step { who: :estimator, job: 0, act: :merge(1) }, :done),
    (Step { who: :estimator, job: 0, act: :take_back }, :forbidden),
    (Step { who: :manager, job: 1, act: :restore(0) }, :done),
    (Step { who: :manager, job: 1, act: :quote(2, 30) }, :done),

    // A call changes no quote, so it leaves a colleague's screen good.
    (Step { who: :manager, job: 1, act: :call(0) }, :done),
    (Step { who: :estimator, job: 1, act: :win(0), age: 1 }, :done),
    (Step { who: :manager, job: 1, act: :win(1), age: 1 }, :refused),
    (Step { who: :manager, job: 1, act: :take_back }, :done),
    (Step { who: :estimator, job: 1, act: :win(1), age: 3 }, :out_of_date),

    // The withdrawn quote misses the addendum, and is checked once it's back.
    (Step { who: :estimator, job: 1, act: :withdraw(2) }, :done),
    (Step { who: :estimator, job: 1, act: :addendum(50), age: 1 }, :out_of_date),
    (Step { who: :estimator, job: 1, act: :addendum(50) }, :done),
    (Step { who: :estimator, job: 1, act: :addendum(50) }, :refused),
    (Step { who: :estimator, job: 1, act: :confirm(2) }, :refused),
    (Step { who: :estimator, job: 1, act: :restore(2) }, :done),
    (Step { who: :estimator, job: 1, act: :confirm(2) }, :done),
    (Step { who: :estimator, job: 1, act: :undo, age: 1 }, :out_of_date),
    (Step { who: :estimator, job: 1, act: :undo }, :done),
    (Step { who: :estimator, job: 1, act: :undo }, :refused),
    (Step { who: :estimator, job: 1, act: :win(1) }, :done),
    (Step { who: :estimator, job: 1, act: :revise(1, 29) }, :done),
    (Step { who: :manager, job: 1, act: :order(7), age: 1 }, :out_of_date),
    (Step { who: :estimator, job: 1, act: :order(8) }, :done),
    (Step { who: :manager, job: 0, act: :take_back }, :done),

    // A new quote is stopped by an addendum or an undo since its form was begun, and by no other
    // change.
    (Step { who: :estimator, job: 2, act: :addendum(44) }, :done),
    (Step { who: :manager, job: 2, act: :quote(0, 45), age: 1 }, :told_of_addendum),
    (Step { who: :estimator, job: 2, act: :undo }, :done),
    (Step { who: :manager, job: 2, act: :quote(0, 44), age: 1 }, :told_of_addendum),
    (Step { who: :estimator, job: 2, act: :revise(2, 43) }, :done),
    (Step { who: :manager, job: 2, act: :quote(0, 44), age: 2 }, :done),
    (Step { who: :estimator, job: 2, act: :lose }, :done),

    // The first project passes to the manager at once, and the third when it's brought back.
    (Step { who: :estimator, job: 0, act: :disable }, :forbidden),
    (Step { who: :manager, job: 0, act: :disable }, :done),

    // The second project has its order, so only a closed one may be the same job.
    (Step { who: :estimator, job: 0, act: :enter_as(1, 10) }, :refused),
    (Step { who: :estimator, job: 2, act: :enter_as(1, 10) }, :done),
    (Step { who: :manager, job: 2, act: :take_back }, :refused),
    (Step { who: :estimator, job: 2, act: :enter_as(1, 11) }, :done),
    (Step { who: :manager, job: 2, act: :take_back }, :done),
    (Step { who: :estimator, job: 1, act: :enter_as(1, 11) }, :forbidden),
    (Step { who: :manager, job: 1, act: :enter_as(1, 11) }, :refused),
    (Step { who: :manager, job: 0, act: :enable }, :done),

    // An estimator can make room for a swap of names, but can't give it to the winner.
    (Step { who: :estimator, job: 0, act: :rename(0, 3) }, :done),
    (Step { who: :estimator, job: 0, act: :rename(1, 0) }, :forbidden),
    (Step { who: :estimator, job: 0, act: :rename(0, 1) }, :refused),
    (Step { who: :manager, job: 0, act: :rename(1, 0) }, :done),
  ]

  play(() => {
    expect compare(story.map(it => it.0)) == story.map(it => it.1)
  })
}
