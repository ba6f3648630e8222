// A plain model of the spec, which book.tests compares the server with. It shares no code with the
// server, and each of its quotes has a status of its own.

// With so few of each, steps often meet on the same quote.
pub type Job = Int where 0 <= it <= 2
pub type Bidder = Int where 0 <= it <= 2
pub type Building = Int where 0 <= it <= 2
pub type BidDay = Int where 10 <= it <= 11
pub type Name = Int where 0 <= it <= 3  // One is spare, so that two can be swapped.
pub type Dollars = Int where 1 <= it <= 99

// The leaver only adds projects, and is disabled and enabled.
pub type Person = estimator | manager | leaver
pub type Who = Person where it is not :leaver

pub type Act =
  | quote(Bidder, Dollars)
  | revise(Bidder, Dollars)
  | addendum(Dollars)
  | undo
  | confirm(Bidder)
  | call(Bidder)
  | withdraw(Bidder)
  | restore(Bidder)
  | win(Bidder)
  | order(Dollars)
  | lose
  | take_back
  | move(Bidder, Job)
  | merge(Job)
  | enter_as(Building, BidDay)
  | rename(Bidder, Name)
  | disable
  | enable

// The screen was opened this many steps ago.
pub type Age = Int where 0 <= it <= 3

pub data Step { who: Who, job: Job, act: Act, age: Age = 0 }

pub type Answer = done | refused | no_quote | forbidden | out_of_date | told_of_addendum

pub type Status = open | won | beaten | withdrawn

// Each quote has one part, and an addendum reprices it. addendum.tests models the other changes.
pub data ModelQuote {
  number: Int,
  bidder: Bidder,
  price: Dollars,
  status: Status = :open,
  earlier_prices: List<Dollars> = [],
  has_missed: Bool = false,
  times_missed: Int = 0,
}

fn ModelQuote.reprice(edit self, price: Dollars) {
  @earlier_prices.push(@price)
  @price = price
}

// `changed` has the quotes that it changed, as they were just before.
pub data ModelAddendum { changed: List<ModelQuote>, is_undone: Bool = false }

pub data ModelSale {
  quotes: List<ModelQuote> = [],
  orders: List<Int> = [],
  is_lost: Bool = false,
  addenda: List<ModelAddendum> = [],
}

// `changed_at` counts the steps up to the sale's latest change, and `amended_at` those up to its
// latest addendum or undo.
pub data ModelJob {
  building: Building,
  bid_day: BidDay = 10,
  sale: ModelSale = ModelSale {},
  changed_at: Int = 0,
  amended_at: Int = 0,
  chaser: Person,
  history: List<Person>,
}

pub data Model {
  jobs: List<ModelJob>,
  quotes_made: Int = 0,
  steps_taken: Int = 0,
  has_left: Bool = false,
  names: List<Name> = [0, 1, 2],  // by bidder
}

pub fn Model.apply(edit self, step: Step) -> Answer {
  opened_at = max(@steps_taken - step.age, 0)
  @steps_taken += 1
  if step.act is :take_back | :disable | :enable and step.who is :estimator { return :forbidden }
  if step.act is :disable | :enable {
    @has_left = step.act is :disable
    @hand_over()
    return :done
  }

  if step.act is :rename(bidder, name) { return @rename(step.who, bidder, name) }
  if step.act is :enter_as(building, bid_day) { return @enter_as(step, building, bid_day) }

  var sales = @jobs.map(job => job.sale)
  answer = carry_out(edit sales, step.job, step.act, 1001 + @quotes_made)
  if answer is not :done { return answer }
  job = @jobs[step.job]
  if @would_repeat_an_order(step.job, ModelJob { ..job, sale: sales[step.job] }) { return :refused }
  if step.act is :take_back and job.sale.is_over() and @is_under_way(job.building) {
    return :refused
  }

  is_decision = step.act is not :quote(_, _) | :revise(_, _) | :call(_)
  if is_decision and @jobs[step.job].changed_at > opened_at { return :out_of_date }
  if step.act is :quote(_, _) and @jobs[step.job].amended_at > opened_at {
    return :told_of_addendum
  }

  // Saving a quote as it is does nothing.
  if step.act is :revise(_, _) and sales[step.job] == @jobs[step.job].sale { return :done }
  if step.act is :quote(_, _) { @quotes_made += 1 }
  if step.act is :addendum(_) | :undo { @jobs[step.job].amended_at = @steps_taken }
  if step.act is :move(_, other) | :merge(other) { @jobs[other].history.push(step.who) }
  @jobs[step.job].history.push(step.who)
  for i, sale in sales {
    if sale != @jobs[i].sale { @jobs[i].changed_at = @steps_taken }
    @jobs[i].sale = sale
  }

  @hand_over()
  :done
}

// Whatever has just happened, nothing that's under way stays with someone who has left.
fn Model.hand_over(edit self) {
  if not @has_left { return }
  for edit job in @jobs {
    if job.chaser is :leaver and not job.sale.is_over() {
      job.chaser = :manager
      job.history.push(:manager)
    }
  }
}

fn Model.rename(edit self, who: Who, bidder: Bidder, name: Name) -> Answer {
  if @names[bidder] == name { return :done }
  has_won = @jobs.any(job => job.sale.quotes.any(it => it.bidder == bidder and it.status is :won))
  if has_won and who is :estimator { return :forbidden }
  if @names.has(name) { return :refused }
  @names[bidder] = name
  for edit job in @jobs {
    if job.sale.find(bidder) is not none { job.history.push(who) }
  }

  :done
}

fn Model.enter_as(edit self, step: Step, building: Building, bid_day: BidDay) -> Answer {
  was = copy @jobs[step.job]
  now = ModelJob { ..was, building, bid_day }
  if now == was { return :done }
  if step.who is :estimator and not was.sale.orders.is_empty() { return :forbidden }
  if @would_repeat_an_order(step.job, now) { return :refused }
  if building != was.building and @is_under_way(building) { return :refused }
  @jobs[step.job] = now
  @jobs[step.job].history.push(step.who)
  :done
}

fn Model.is_under_way(self, building: Building) -> Bool {
  @jobs.any(it => it.building == building and not it.sale.is_over())
}

// Whether an ordered project would be the same job as another that's under way or ordered.
fn Model.would_repeat_an_order(self, job: Job, changed: ModelJob) -> Bool {
  var jobs = copy @jobs
  jobs[job] = changed
  same = jobs.filter(it => {
    (it.building, it.bid_day) == (changed.building, changed.bid_day) and not it.sale.is_lost
  })

  same.size > 1 and same.any(it => not it.sale.orders.is_empty())
}

fn carry_out(edit sales: List<ModelSale>, job: Job, act: Act, next_number: Int) -> Answer {
  match act {
    :move(_, other) | :merge(other)
      if other == job or not sales[job].is_bidding() or not sales[other].is_bidding() =>
        return :refused
    :move(bidder, other) => {
      at = sales[job].find(bidder) else return :no_quote
      if sales[other].find(bidder) is not none { return :refused }
      moved = sales[job].quotes.remove(at)
      sales[other].quotes.push(moved)
    }
    :merge(other) => {
      withdrawn = sales[other].quotes.filter(it => it.status is :withdrawn).map(it => it.bidder)
      if sales[job].still_open().any(it => withdrawn.has(it.bidder)) { return :refused }
      moved = sales[job].quotes.filter(it => sales[other].find(it.bidder) is none)
      sales[job].quotes.retain(it => not moved.has(it))
      sales[other].quotes.append(moved)
      sales[job].is_lost = true
    }
    else => return sales[job].apply(act, next_number)
  }

  :done
}

fn ModelSale.apply(edit self, act: Act, next_number: Int) -> Answer {
  match act {
    :quote(bidder, price) if @is_bidding() and @find(bidder) is none => {
      @quotes.push(ModelQuote { number: next_number, bidder, price })
    }
    :revise(bidder, _) | :call(bidder) => {
      at = @find(bidder) else return :no_quote
      if not @still_open().has(@quotes[at]) { return :refused }
      if act is :revise(_, price) and price != @quotes[at].price {
        @quotes[at].reprice(price)
        @quotes[at].has_missed = false
      }
    }
    :addendum(price) if @still_open().any(it => it.price != price) => {
      @addenda.push(ModelAddendum { changed: @still_open().filter(it => it.price != price) })
      for edit quote in @quotes {
        if quote.price == price { continue }
        if quote.status is :open | :won {
          quote.reprice(price)
        } else {
          quote.has_missed = true
          quote.times_missed += 1
        }
      }
    }
    :undo => return @undo()
    :confirm(bidder) => {
      at = @find(bidder) else return :no_quote
      if not @shows_mark(@quotes[at]) { return :refused }
      @quotes[at].has_missed = false
    }
    :withdraw(bidder) | :restore(bidder) | :win(bidder) if @is_bidding() => {
      at = @find(bidder) else return :no_quote
      match (act, copy @quotes[at].status) {
        (:withdraw(_), :open) => @quotes[at].status = :withdrawn
        (:restore(_), :withdrawn) => @quotes[at].status = :open
        (:win(_), :open) => {
          @set_all(:beaten)
          @quotes[at].status = :won
        }
        else => return :refused
      }
    }
    :order(amount) if @has_winner() and not @is_over() => @orders.push(amount)
    :lose if not @is_over() => @is_lost = true
    :take_back if @is_lost => @is_lost = false
    :take_back if not @orders.is_empty() => _ = @orders.pop()
    :take_back if @has_winner() => @set_all(:open)
    else => return :refused
  }

  :done
}

fn ModelSale.undo(edit self) -> Answer {
  var latest = @addenda.pop() else return :refused
  if latest.is_undone { return :refused }
  for was in latest.changed {
    at = @quotes.find_where(it => it.number == was.number) else return :refused
    is_untouched = @quotes[at].earlier_prices.size == was.earlier_prices.size + 1
    if not is_untouched or not @still_open().has(@quotes[at]) { return :refused }
    @quotes[at].reprice(was.price)
  }

  latest.is_undone = true
  @addenda.push(latest)
  :done
}

fn ModelSale.set_all(edit self, status: Status) {
  for edit quote in @quotes {
    if quote.status is not :withdrawn { quote.status = status }
  }
}

fn ModelSale.find(self, bidder: Bidder) -> Int? { @quotes.find_where(it => it.bidder == bidder) }

pub fn ModelSale.has_winner(self) -> Bool { @quotes.any(it => it.status is :won) }
fn ModelSale.is_over(self) -> Bool { @is_lost or not @orders.is_empty() }
fn ModelSale.is_bidding(self) -> Bool { not @has_winner() and not @is_over() }

pub fn ModelSale.still_open(self) -> List<ModelQuote> {
  if @is_over() { return [] }
  @quotes.filter(it => it.status is :open | :won)
}

pub fn ModelSale.shows_mark(self, quote: ModelQuote) -> Bool {
  quote.has_missed and @still_open().has(quote)
}

pub fn ModelSale.has_unequal_prices(self) -> Bool {
  prices = @quotes.filter(it => it.status is not :withdrawn).map(it => it.price)
  not @is_over() and prices.min() != prices.max()
}
