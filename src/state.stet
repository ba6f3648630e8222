// What the server saves, and the rules that it follows. Rows are held in memory, and each change is
// synced to a log on disk before the reply is sent.
import system
import time
import unicode
import server/members
import server/private_rows { Private, Reader }
import server/saved_state
import server/store
import ./addendum { Replaced }
import ./contractor { Contractor }
import ./project { HistoryEntry, Project, ProjectDetails }
import ./quote { Quote, Revision }
import ./roles { Role }
import ./sale { Sale, Stage }
import ./sale_rules

// A form shows the message that follows each `where`.
pub type UserName = Text
  where not it.is_blank() and it.char_count() <= 100, "Enter a name of up to 100 characters."

// This only allows for case and outer spaces. contractors.stet refuses more, by `spelling.key`, but
// rows that are already saved may share one of those keys.
pub data ContractorIndexes { name: store.Index<Text> }

pub ContractorIndexes is store.Indexes<Text, Contractor> {
  fn add_keys(edit self, _id: Text, row: Contractor) {
    @name.add_unique(unicode.name_key(row.details.name))
  }
}

// Projects, their history and earlier revisions have our prices, so they're private to the sales
// team as a whole. Reading one takes a signed-in user (access.stet).
pub const sales_team = "sales"

pub type State {
  // By user id. Show these to others, and not email addresses.
  pub names: store.Table<Text, UserName> = store.Table(),
  // by id
  pub contractors: store.Table<Text, Contractor, store.InMemory, ContractorIndexes> = store.Table(),
  pub projects: store.Table<Text, Private<Project>> = store.Table(),  // by id

  // By the project's id and then the entry's, so each project's are together and in order.
  pub history: store.Table<(Text, Text), Private<HistoryEntry>> = store.Table(),
  pub last_quote_number: Int = 1000,

  // Quotes' earlier revisions, by the quote's number and then the revision's. So they follow a
  // quote from project to project, and nothing that reads a project counts them or has to load
  // them.
  pub revisions: store.Table<(Int, Int), Private<Revision>> = store.Table(),
}

pub State is store.Tables

pub const database = saved_state.Database<State>.new()

// Users sign in with an email address that they've shown is theirs. Their session is in a cookie.
pub const store_options: saved_state.Options = saved_state.Options {
  members: members.Options {
    token_transport: :cookie,
    names: :confirmed_emails,
    // So that an admin who leaves can be removed by another. Any admin can then demote or disable
    // the rest, so say that in your README.
    top_role: Role.admin.rank(),
  },

  // All of a leaver's projects are saved in one change. A request's memory bounds every other.
  max_change_bytes: system.no_limit,
}

pub State is saved_state.Stored {
  keeps_members = true
  keeps_jobs = true
  staff_role = Role.manager.rank()  // The lowest rank for an export that takes `Staff`.

  // This runs after every change, whichever mutation, job or sign-up made it. If a rule is broken,
  // nothing is saved. state.tests breaks each of them on purpose.
  fn rules(before: State, after: State, edit tx: saved_state.Tx) {
    // A new table won't compile until it's listed here. Give it a rule, or write `name: _`.
    State { names, contractors, projects, history, last_quote_number, revisions } = after
    reader = private_rows.read_as(sales_team)
    is_manager = tx.role >= Role.manager.rank()

    only_own_name = names.all_changes(before.names, (member_id, _, _) => member_id == tx.user_id)
    tx.guard_rule("only a manager can set someone else's name", only_own_name or is_manager)

    // Quotes refer to contractors by their ids.
    contractors_stay = contractors.all_changes(before.contractors, (_, _, row) => row is not none)
    kept_contractors = tx.keeps_rule("a contractor is never removed", contractors_stay)
    proved require kept_contractors

    // A win or an order shows under the contractor's present name.
    winners_keep_names = contractors.all_changes(before.contractors, (id, was, now) => {
      is_manager or not is_renamed(was, now) or not has_won(after, id, reader)
    })

    kept_names = tx.keeps_rule("only a manager can rename a winner", winners_keep_names)
    proved require kept_names

    renames_are_recorded = contractors.all_changes(before.contractors, (id, was, now) => {
      not is_renamed(was, now) or quoted_on(after, id, reader).all(project_id => {
        history.count_under(project_id) > before.history.count_under(project_id)
      })
    })

    kept_renames =
      tx.keeps_rule("a contractor's new name is in their projects' history", renames_are_recorded)
    proved require kept_renames

    winners_stay = projects.all_changes(before.projects, (_, was, now) => {
      sale_rules.keeps_winner(sale_in(was, reader), sale_in(now, reader), is_manager)
    })

    kept_winners =
      tx.keeps_rule("a winner stands until a manager reopens the bidding", winners_stay)
    proved require kept_winners

    // `invariants` tests this of the rows that a release starts with, and this carries it on.
    winners_stay_real = projects.all_changes(before.projects, (_, was, now) => {
      sale_rules.has_real_winner(sale_in(now, reader))
        or not sale_rules.has_real_winner(sale_in(was, reader))
    })

    kept_real_winners =
      tx.keeps_rule("a winner has a quote on the project, and hasn't withdrawn", winners_stay_real)
    proved require kept_real_winners

    orders_stay = projects.all_changes(before.projects, (_, was, now) => {
      sale_rules.keeps_order(sale_in(was, reader), sale_in(now, reader), is_manager)
    })

    kept_orders = tx.keeps_rule("an order stands until a manager cancels it", orders_stay)
    proved require kept_orders

    // An earlier release may have saved such pairs, so these two only refuse a new one.
    orders_are_single = projects.all_changes(before.projects, (id, was, now) => {
      job = job_joined(was, now, reader, [:ordered]) else return true
      not is_job_elsewhere(after, id, job, reader, [:ordered])
    })

    kept_single_orders = tx.keeps_rule("a job never takes a second order", orders_are_single)
    proved require kept_single_orders

    jobs_count_once = projects.all_changes(before.projects, (id, was, now) => {
      job = job_joined(was, now, reader, counted) else return true
      is_ordered = sale_in(now, reader).stage() is :ordered
      not is_job_elsewhere(after, id, job, reader, if is_ordered { counted } else { [:ordered] })
    })

    kept_jobs = tx.keeps_rule("a job that has its order isn't counted again", jobs_count_once)
    proved require kept_jobs

    ordered_jobs_stay = is_manager or all_edits(before, after, reader, keeps_ordered_job)
    kept_ordered_jobs =
      tx.keeps_rule("only a manager can change which job was ordered", ordered_jobs_stay)
    proved require kept_ordered_jobs

    projects_stay = projects.all_changes(before.projects, (_, _, now) => now?.owner == sales_team)
    kept_projects = tx.keeps_rule("a project is never removed", projects_stay)
    proved require kept_projects

    losses_stay = projects.all_changes(before.projects, (_, was, now) => {
      sale_rules.keeps_loss(sale_in(was, reader), sale_in(now, reader), is_manager)
    })

    kept_losses =
      tx.keeps_rule("a closed project stays closed until a manager takes that back", losses_stay)
    proved require kept_losses

    closed_quotes_stay = projects.all_changes(before.projects, (_, was, now) => {
      sale_rules.keeps_closed_quotes(sale_in(was, reader), sale_in(now, reader))
    })

    kept_closed_quotes = tx.keeps_rule("a closed quote never changes", closed_quotes_stay)
    proved require kept_closed_quotes

    // A quote may be revised where it is, but it moves just as it was.
    quotes_stay = projects.all_changes(before.projects, (_, was, now) => {
      (earlier, later) = (sale_in(was, reader), sale_in(now, reader))
      earlier.quotes.all((id, quote) => match later.quotes.get(id) {
        some(kept) => kept.number == quote.number
        none => copies_added(before, after, id, quote, reader) == 0
      })
    })

    kept_quotes = tx.keeps_rule("a quote only leaves a project for another", quotes_stay)
    proved require kept_quotes

    // A quote that comes to a project has either left another, or has a new number.
    quotes_are_single = projects.all_changes(before.projects, (_, was, now) => {
      (earlier, later) = (sale_in(was, reader), sale_in(now, reader))
      later.quotes.all((id, quote) => {
        is_new = before.last_quote_number < quote.number <= after.last_quote_number
        earlier.quotes.has(id) or copies_added(before, after, id, quote, reader) <= Int(is_new)
      })
    })

    numbers_rise = last_quote_number >= before.last_quote_number
    kept_single = tx.keeps_rule("a quote is never copied", quotes_are_single and numbers_rise)
    proved require kept_single

    replaced_are_kept = projects.all_changes(before.projects, (_, was, now) => {
      later = sale_in(now, reader)
      sale_in(was, reader).quotes.all((id, quote) => {
        keeps_replaced(after, quote, later.quotes.get(id) else return true, reader)
      })
    })

    kept_replaced = tx.keeps_rule("a revision keeps the one that it replaces", replaced_are_kept)
    proved require kept_replaced

    kept_ones_stay = revisions.all_old_rows(before.revisions, _ => false)
    kept_past = tx.keeps_rule("a revision that was kept is never changed or lost", kept_ones_stay)
    proved require kept_past

    undos_are_single = all_edits(before, after, reader, addenda_go_forward)
    kept_single_undos =
      tx.keeps_rule("no addendum is undone twice, or has its number used again", undos_are_single)
    proved require kept_single_undos

    // With the rules above, these two say that an undo brings back the lines from just before.
    addenda_are_recorded = all_edits(before, after, reader, records_replaced)
    kept_addenda =
      tx.keeps_rule("an addendum records just the revisions that it replaces", addenda_are_recorded)
    proved require kept_addenda

    undos_are_exact = all_edits(before, after, reader, (was, now) => {
      restores_replaced(before, was, now, reader)
    })

    kept_undos = tx.keeps_rule(
      "an undo brings back just the lines that its addendum replaced",
      undos_are_exact,
    )
    proved require kept_undos

    // An earlier release may have left projects with someone who is disabled, and those may stay.
    chasers_are_here = projects.all_changes(before.projects, (_, was, now) => {
      chaser_id = chaser_in(now, reader) else return true
      chaser_in(was, reader) == chaser_id or tx.members.get(chaser_id)?.disabled != true
    })

    tx.guard_rule("nobody who is disabled is given a project to chase", chasers_are_here)

    // However a call gets its date, it has to come due. One that's already far off may stay so.
    calls_come_due = projects.all_changes(before.projects, (_, was, now) => {
      day = next_call_in(now, reader) else return true
      time.days_between(time.date(tx.now + 14h), day) <= 730
        or (next_call_in(was, reader) is some(earlier) and day <= earlier)
    })

    kept_calls = tx.keeps_rule("no call is put off to more than 730 days ahead", calls_come_due)
    proved require kept_calls

    calls_follow = all_edits(before, after, reader, call_follows_bid_day)
    kept_bid_day_calls =
      tx.keeps_rule("a call moves with bid day just if it's to ask who won that day", calls_follow)
    proved require kept_bid_day_calls

    // This is what lets a decision from an old screen be recognized.
    versions_rise = projects.all_changes(before.projects, (_, was, now) => {
      version_follows_sale(was, now, reader)
    })

    kept_versions =
      tx.keeps_rule("a project's version goes up when its sale changes", versions_rise)
    proved require kept_versions

    is_recorded = projects.all_changes(before.projects, (id, _, _) => {
      history.count_under(id) > before.history.count_under(id)
    })

    kept_recorded = tx.keeps_rule("every change to a project is in its history", is_recorded)
    proved require kept_recorded

    history_is_true = history.all_changes(before.history, (_, was, now) => {
      was is none and now is some(row) and row.read(reader)?.user_id == tx.user_id
    })

    kept_history = tx.keeps_rule("history is only added to, in one's own name", history_is_true)
    proved require kept_history
  }

  fn invariants(before: State, after: State, edit checks: saved_state.Checks) {
    reader = private_rows.read_as(sales_team)
    winners_are_real = after.projects.all_changes(before.projects, (_, _, now) => {
      sale_rules.has_real_winner(sale_in(now, reader))
    })

    checks.guard_rule("a winner has a quote on the project, and hasn't withdrawn", winners_are_real)
  }
}

// To the rules, a project that isn't there is one with no quotes and no decision. So removing a
// project can't get round them.
pub fn sale_in(row: Private<Project>?, reader: Reader) -> Sale {
  if row is some(stored) and stored.read(reader) is some(found) { found.sale } else { Sale {} }
}

// Whether each changed project passes `is_allowed`, which is given it as it was and as it is. This
// leaves out one that's added or removed.
fn all_edits(
  before: State,
  after: State,
  reader: Reader,
  is_allowed: fn(Project, Project) -> Bool,
) -> Bool {
  after.projects.all_changes(before.projects, (_, was, now) => {
    earlier = (was else return true).read(reader) else return true
    later = (now else return true).read(reader) else return true
    is_allowed(earlier, later)
  })
}

fn is_renamed(was: Contractor?, now: Contractor?) -> Bool {
  was is some(earlier) and now is some(later) and later.details.name != earlier.details.name
}

fn has_won(current: State, contractor_id: Str, reader: Reader) -> Bool {
  claim result == any id: Text {
    sale_in(current.projects.row(id), reader).outcome.winner() == contractor_id
  }

  current.projects.all().keys().any(id => {
    sale_in(current.projects.get(id), reader).outcome.winner() == contractor_id
  })
}

// The ids of the projects where a contractor has a quote.
fn quoted_on(current: State, contractor_id: Str, reader: Reader) -> List<Text> {
  claim every id: Text {
    result.has(id) == sale_in(current.projects.row(id), reader).quotes.has(contractor_id)
  }

  current.projects.all().keys().filter(id => {
    sale_in(current.projects.get(id), reader).quotes.has(contractor_id)
  })
}

fn next_call_in(row: Private<Project>?, reader: Reader) -> time.Date? {
  (try row).read(reader)?.next_call
}

// A closed project may be reopened, so its call has to be right too.
fn call_follows_bid_day(was: Project, now: Project) -> Bool {
  if now.details.bid_date == was.details.bid_date { return true }
  asks_on_bid_day =
    was.sale.outcome is :bidding | :lost(none, _) and was.next_call == was.details.bid_date
  now.next_call == if asks_on_bid_day { now.details.bid_date } else { was.next_call }
}

// Who chases a project, if it's under way.
fn chaser_in(row: Private<Project>?, reader: Reader) -> Text? {
  found = try (try row).read(reader)
  if found.sale.is_over() { none } else { found.chaser_id }
}

// The stages of a project that's under way or ordered.
const counted: [Stage] = [:bidding, :awarded, :ordered]

fn is_job_at(row: Private<Project>, job: ProjectDetails, reader: Reader, stages: [Stage]) -> Bool {
  found = row.read(reader) else return false
  stages.has(found.sale.stage()) and found.details.is_same_job(job)
}

// A project's job, if it's now at one of these stages, and before it wasn't or was another job.
fn job_joined(
  was: Private<Project>?,
  now: Private<Project>?,
  reader: Reader,
  stages: [Stage],
) -> ProjectDetails? {
  later = try (try now).read(reader)
  was_there = was is some(row) and is_job_at(row, later.details, reader, stages)
  if stages.has(later.sale.stage()) and not was_there { later.details } else { none }
}

// Whether any project but `id` is this job, and at one of these stages.
fn is_job_elsewhere(
  current: State,
  id: Str,
  job: ProjectDetails,
  reader: Reader,
  stages: [Stage],
) -> Bool {
  claim result == any other_id: Text {
    other_id != id
      and current.projects.row(other_id) is some(row)
      and is_job_at(row, job, reader, stages)
  }

  current.projects.all().keys().any(other_id => {
    other_id != id
      and current.projects.read(other_id, row => is_job_at(row, job, reader, stages)) == true
  })
}

fn keeps_ordered_job(was: Project, now: Project) -> Bool {
  was.sale.outcome.order() is none
    or (now.details.name == was.details.name
      and now.details.location == was.details.location
      and now.details.bid_date == was.details.bid_date)
}

// Whether a quote still says what it did, or else is at its next revision, with the last one kept.
fn keeps_replaced(current: State, was: Quote, now: Quote, reader: Reader) -> Bool {
  told = Revision { offer: was.offer, priced_by: was.priced_by, priced_at: was.priced_at }
  if now.revision == was.revision {
    return told == Revision { offer: now.offer, priced_by: now.priced_by, priced_at: now.priced_at }
  }

  row = current.revisions.get((was.number, was.revision)) else return false
  now.revision - 1 == was.revision and row.read(reader) == told
}

// The latest addendum can only be undone, or be followed by the next.
fn addenda_go_forward(was: Project, now: Project) -> Bool {
  if now.addendum_count > was.addendum_count { return now.latest_addendum is :in_force(_) }
  now.addendum_count == was.addendum_count
    and (now.latest_addendum == was.latest_addendum
      or (was.latest_addendum is :in_force(_) and now.latest_addendum is :undone))
}

fn records_replaced(was: Project, now: Project) -> Bool {
  if now.addendum_count == was.addendum_count { return true }
  :in_force(replaced) = now.latest_addendum else return false
  replaced.all((id, _) => was.sale.quotes.has(id)) and was.sale.quotes.all((id, quote) => {
    if now.sale.quotes.get(id)?.revision == quote.revision { return not replaced.has(id) }
    replaced.get(id) == Replaced { quote_number: quote.number, revision: quote.revision }
  })
}

// Whether an undo, if this is one, is whole, overwrites no later revision, and touches nothing
// else.
fn restores_replaced(current: State, was: Project, now: Project, reader: Reader) -> Bool {
  :in_force(replaced) = was.latest_addendum else return true
  if now.latest_addendum is not :undone { return true }
  was.sale.quotes.all((id, quote) => replaced.has(id) or now.sale.quotes.get(id) == quote)
    and replaced.all((id, source) => {
      amended = was.sale.quotes.get(id) else return false
      row = current.revisions.get((source.quote_number, source.revision)) else return false
      kept = row.read(reader) else return false
      amended.number == source.quote_number
        and amended.revision - 1 == source.revision
        and now.sale.quotes.get(id)?.offer.lines == kept.offer.lines
    })
}

// How many more projects have this very quote for this contractor than had it before.
fn copies_added(
  before: State,
  after: State,
  contractor_id: Str,
  quote: Quote,
  reader: Reader,
) -> i128 {
  after.projects.total_change(before.projects, row => {
    Int(row.read(reader) is some(found) and found.sale.quotes.get(contractor_id) == quote)
  })
}

pub fn version_follows_sale(
  was: Private<Project>?,
  now: Private<Project>?,
  reader: Reader,
) -> Bool {
  (earlier, later) = (version_in(was, reader), version_in(now, reader))
  later > earlier or (later == earlier and sale_in(now, reader) == sale_in(was, reader))
}

fn version_in(row: Private<Project>?, reader: Reader) -> Int {
  if row is some(stored) and stored.read(reader) is some(found) { found.version } else { 0 }
}
