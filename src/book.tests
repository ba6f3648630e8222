// Plays generated stories against the real server, and against a plain model of the spec in which
// each quote has a status of its own. They have to accept the same steps and give the same figures.
import calls { Edit }
import server/scenarios { TestClient }
import ../share/pricing { Usd }
import ./account { signed_in }
import ./decisions { award, take_order, undo, write_off }
import ./follow_ups
import ./forecast
import ./main { play }
import ./quotes { add_tower, dampers_at, seen_now }
import ./projects

type Bidder = Int where 0 <= it <= 2
type Dollars = Int where 1 <= it <= 99

type Step =
  | revise(Bidder, Dollars)
  | withdraw(Bidder)
  | restore(Bidder)
  | win(Bidder)
  | order
  | lose
  | take_back

type Status = open | won | beaten | withdrawn
data ModelQuote { price: Int, status: Status = :open }
data Model { quotes: List<ModelQuote>, orders: Int = 0, is_lost: Bool = false }

// Returns whether the step is allowed.
fn Model.apply(edit self, step: Step) -> Bool {
  has_winner = @quotes.any(it => it.status is :won)
  is_over = @orders > 0 or @is_lost
  is_bidding = not has_winner and not is_over
  match step {
    :revise(i, price) if @still_open().has(i) => @quotes[i].price = price
    :withdraw(i) if is_bidding and @quotes[i].status is :open => @quotes[i].status = :withdrawn
    :restore(i) if is_bidding and @quotes[i].status is :withdrawn => @quotes[i].status = :open
    :win(i) if is_bidding and @quotes[i].status is :open => {
      @set_all(:beaten)
      @quotes[i].status = :won
    }
    :order if has_winner and not is_over => @orders += 1
    :lose if not is_over => @is_lost = true
    :take_back if @is_lost => @is_lost = false
    :take_back if @orders > 0 => @orders -= 1
    :take_back if has_winner => @set_all(:open)
    else => return false
  }

  true
}

fn Model.set_all(edit self, status: Status) {
  for edit quote in @quotes {
    if quote.status is not :withdrawn { quote.status = status }
  }
}

fn Model.still_open(self) -> List<Int> {
  if @orders > 0 or @is_lost { return [] }
  [0, 1, 2].filter(i => @quotes[i].status is :open | :won)
}

fn send_step(client: TestClient, id: Str, bidders: [Text], step: Step) {
  match step {
    :revise(i, price) => {
      was = copy client.send(Server.projects.one(id)).bids[i].offer
      _ = client.send(
        Server.quotes.revise(id, bidders[i], Edit.of(was, dampers_at(Usd.units(price * 100))))
      )
    }
    :withdraw(i) => client.send(Server.quotes.set_withdrawn(seen_now(client, id), bidders[i], true))
    :restore(i) => client.send(Server.quotes.set_withdrawn(seen_now(client, id), bidders[i], false))
    :win(i) => award(client, id, bidders[i])
    :order => take_order(client, id, 1)
    :lose => write_off(client, id)
    :take_back => undo(client, id)
  }
}

test "the server agrees with a plain model" (steps: [Step; 16]) with scenarios {
  set_time_limit(5m)
  play(() => {
    admin = signed_in("admin")
    tower = add_tower(admin)
    bidders = [tower.acme, tower.birch, tower.crest]
    var model = Model { quotes: [50, 40, 45].map(price => ModelQuote { price }) }
    for step in steps {
      is_allowed = model.apply(step)
      expect is_allowed
        != (send_step(admin, tower.id, bidders, step) fails e and e.kind is :invalid)

      totals = model.still_open().map(i => Usd.units(model.quotes[i].price * 100) * 100)
      report = admin.send(Server.forecast.whole_book())
      expect report.range.low == (totals.min() else 0)
        and report.range.high == (totals.max() else 0)
      expect report.orders.size == model.orders

      to_call = admin.send(Server.follow_ups.list()).flat_map(due => due.contacts)
      expect to_call.map(it => it.contractor_id) == model.still_open().map(i => bidders[i])
    }
  })
}
