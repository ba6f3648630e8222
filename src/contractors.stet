// The list of contractors, which everyone shares.
import calls { Edit }
import server/backend { Tx, User }
import ../share/spelling
import ./access
import ./book
import ./contractor { Contractor, ContractorDetails }
import ./project { Event }
import ./state { State }

pub data ListedContractor { key id: Text, details: ContractorDetails }

export query list(user: User, db: State) -> List<ListedContractor> {
  access.contractors(db, user)
    .map((id, saved) => ListedContractor { id, details: saved.details })
    .sorted_by(listed => spelling.key(listed.details.name))
}

// How many projects a contractor was quoted on, how many of those they won, and how many of those
// they ordered.
pub data TrackRecord { quoted: Int = 0, won: Int = 0, ordered: Int = 0 }

// Gives them by contractor id, and leaves out anyone who hasn't been quoted.
export query track_records(user: User, db: State) -> Map<Text, TrackRecord> {
  var records = Map<Text, TrackRecord>()
  for project_id in access.project_ids(db, user) {
    saved = access.project(db, user, project_id)
    outcome = saved.sale.outcome
    if outcome is :lost(_, :duplicate) { continue }
    for id, _ in saved.sale.quotes {
      edit record = records.get_or_insert(id, TrackRecord {})
      record.quoted += 1
      if outcome.winner() != id { continue }
      record.won += 1
      if outcome.order() is not none { record.ordered += 1 }
    }
  }

  records
}

export mutation add(user: User, edit db: State, edit tx: Tx, details: ContractorDetails) -> Text {
  id = tx.new_id()
  check_name_is_free(db, user, id, details.name)
  db.contractors.insert(id, Contractor { details })
  id
}

export mutation update(
  user: User,
  edit db: State,
  edit tx: Tx,
  id: Text,
  change: Edit<ContractorDetails>,
) -> ContractorDetails {
  previous = access.contractor(db, user, id).details
  details = change.over(previous)
  if details.name != previous.name {
    access.check_may_rename(db, user, tx, id)
    check_name_is_free(db, user, id, details.name)
    record_where_quoted(edit db, edit tx, user, id, Event {
      action: :renamed(details.name),
      subject: previous.name,
    })
  }

  db.contractors.put(id, Contractor { details })
  details
}

fn record_where_quoted(edit db: State, edit tx: Tx, user: User, contractor_id: Str, event: Event) {
  project_ids = access.project_ids(db, user)
  for project_id in project_ids {
    invariant book.is_recorded(old db, db, tx.user_id)
    invariant every id: Text {
      if not _rest.has(id) and book.sale_of(db, id).quotes.has(contractor_id) {
        book.entry_count(db, id) > book.entry_count(old db, id)
      }
    }

    if access.project(db, user, project_id).sale.quotes.has(contractor_id) {
      book.record(edit db, edit tx, project_id, event)
    }
  }
}

// A contractor who was listed twice would look like their own rival.
fn check_name_is_free(db: State, user: User, id: Str, name: Str) {
  wanted = spelling.key(name)
  for other_id, other in access.contractors(db, user) {
    if other_id != id and spelling.key(other.details.name) == wanted {
      fail calls.invalid("{other.details.name} is already in the book.", field: "name")
    }
  }
}
