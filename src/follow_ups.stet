// Whom to call about each project, and when.
import calls { Edit }
import time
import server/backend { Tx, User }
import server/members
import ../share/pricing { Usd }
import ./access
import ./account
import ./bids
import ./book
import ./contractor { ContractorDetails }
import ./dates
import ./project { Event, Project }
import ./sale { Sale, Stage }
import ./state { database, State }
import ./texts { Note }

pub data Plan { chaser_id: Text, next_call: time.Date }

pub data Contact { key contractor_id: Text, contractor: ContractorDetails, label: Text, total: Usd }

pub data LastCall { who: Text, at: Moment, contractor: Text, note: Text }

pub data FollowUp {
  key project_id: Text,
  project_name: Text,
  stage: Stage,
  plan: Plan,
  chaser: Text,
  is_mine: Bool,
  contacts: List<Contact>,
  last_call: LastCall?,
}

pub data Colleague { key id: Text, name: Text }

// This is written apart from `Sale.has_open_quote`, so that the claims would notice a slip there.
spec fn has_open_quote(sale: Sale) -> Bool {
  any id, _ in sale.quotes { sale.is_open(id) }
}

// Whether these are the contractors whose quotes are open, once each.
spec fn are_open_bidders(contacts: [Contact], sale: Sale) -> Bool {
  contacts.all(it => sale.is_open(it.contractor_id))
    and sale.quotes.all(
      (id, _) => not sale.is_open(id) or contacts.any(it => it.contractor_id == id)
    )
    and every i, a in contacts {
      every j, b in contacts { i == j or a.contractor_id != b.contractor_id }
    }
}

// Gives the most overdue first.
export query list(user: User, db: State) -> List<FollowUp> {
  // A project is listed once if it has an open quote, and otherwise not at all.
  claim if succeeds {
    every id: Text {
      result.count(due => due.project_id == id) == Int(has_open_quote(book.sale_of(db, id)))
    }
  }

  claim if succeeds {
    every due in result {
      are_open_bidders(due.contacts, book.sale_of(db, due.project_id))
    }
  }

  // Nobody is asked to chase a contractor who has lost the job.
  claim if succeeds {
    every due in result {
      if book.sale_of(db, due.project_id).outcome.winner() is some(winner) {
        due.contacts.size == 1 and due.contacts[0].contractor_id == winner
      }
    }
  }

  var found = List<FollowUp>()
  for id in access.project_ids(db, user) {
    saved = access.project(db, user, id)
    if follow_up(db, user, id, saved) is some(due) { found.push(due) }
  }

  found.sorted_by(due => due.plan.next_call)
}

// How many of the user's own calls are due by `day`.
export query count_due(user: User, db: State, day: time.Date) -> Int {
  access.project_ids(db, user).count(id => {
    saved = access.project(db, user, id)
    saved.chaser_id == user.id and saved.next_call <= day and saved.sale.has_open_quote()
  })
}

pub fn follow_up(db: State, user: User, project_id: Str, saved: Project) -> FollowUp? {
  claim if succeeds { (result is not none) == has_open_quote(saved.sale) }
  claim if succeeds and result is some(due) {
    due.project_id == project_id and are_open_bidders(due.contacts, saved.sale)
  }

  claim if succeeds and result is some(due) and saved.sale.outcome.winner() is some(winner) {
    due.contacts.size == 1 and due.contacts[0].contractor_id == winner
  }

  if not saved.sale.has_open_quote() { return none }
  FollowUp {
    project_id,
    project_name: saved.details.name,
    stage: saved.sale.stage(),
    plan: plan_of(saved),
    chaser: account.name_of(db, saved.chaser_id),
    is_mine: saved.chaser_id == user.id,
    contacts: contacts_for(db, user, saved.sale),
    last_call: last_call(db, user, project_id),
  }
}

fn contacts_for(db: State, user: User, sale: Sale) -> List<Contact> {
  claim if succeeds { are_open_bidders(result, sale) }

  bids.of_sale(db, user, sale).filter(bid => bid.is_open).map(bid => Contact {
    contractor_id: bid.contractor_id,
    contractor: bid.contractor,
    label: bid.label,
    total: bid.total,
  })
}

fn plan_of(saved: Project) -> Plan {
  Plan { chaser_id: saved.chaser_id, next_call: saved.next_call }
}

fn last_call(db: State, user: User, project_id: Str) -> LastCall? {
  entries = access.history(db, user, project_id).values()
  entry = try entries.last_where(it => it.event.action is :called)
  LastCall {
    who: account.name_of(db, entry.user_id),
    at: entry.at,
    contractor: entry.event.subject,
    note: entry.event.note,
  }
}

// The people who can be asked to chase a project.
export query colleagues(_user: User) -> List<Colleague> {
  database.members()
    .list().items
    .filter(member => can_sign_in(member))
    .map(member => Colleague { id: member.id, name: account.name_of(database.state(), member.id) })
    .sorted_by(colleague => colleague.name.lower_ascii())
}

fn can_sign_in(member: members.Member) -> Bool { not member.disabled and not member.invited }

export mutation log_call(
  user: User,
  edit db: State,
  edit tx: Tx,
  project_id: Text,
  contractor_id: Text,
  note: Note,
  next_call: time.Date,
) {
  var saved = access.project(db, user, project_id)
  saved.sale.check_open(contractor_id)
  dates.check_next_call(next_call, tx.now)
  saved.next_call = next_call
  subject = access.contractor_name(db, user, contractor_id)
  book.save(edit db, edit tx, user, project_id, saved, Event { action: :called, subject, note })
}

export mutation replan(
  user: User,
  edit db: State,
  edit tx: Tx,
  project_id: Text,
  change: Edit<Plan>,
) -> Plan {
  var saved = access.project(db, user, project_id)
  plan = change.over(plan_of(saved))
  if plan == plan_of(saved) { return plan }
  if saved.sale.is_over() {
    fail calls.invalid("This project is over, so there's nobody to call.")
  }

  if plan.next_call != saved.next_call { dates.check_next_call(plan.next_call, tx.now) }
  if not (tx.members.get(plan.chaser_id) is some(member) and can_sign_in(member)) {
    fail calls.invalid("Choose someone who can sign in.", field: "chaser_id")
  }

  saved.chaser_id = plan.chaser_id
  saved.next_call = plan.next_call
  event = Event { action: :replanned, subject: account.name_of(db, plan.chaser_id) }
  book.save(edit db, edit tx, user, project_id, saved, event)
  plan
}

// Makes the user a project's chaser, in place of someone who is disabled.
pub fn take_over(edit db: State, edit tx: Tx, user: User, project_id: Str) {
  claim if succeeds {
    book.project_of(old db, project_id) is some(was)
      and book.project_of(db, project_id) is some(now)
      and identical(now, Project { ..was, chaser_id: tx.user_id })
  }

  claim db.projects.differs_only_at((old db).projects, project_id)
  claim if succeeds { book.is_recorded(old db, db, tx.user_id) }

  var saved = access.project(db, user, project_id)
  event = Event { action: :took_over, subject: account.name_of(db, saved.chaser_id) }
  saved.chaser_id = tx.user_id
  book.save(edit db, edit tx, user, project_id, saved, event)
}
