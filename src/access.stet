// Who may see and do what. Queries and mutations get their rows from these functions, and don't
// test the user themselves. Everyone who is signed in works for the manufacturer and shares one
// book, so reading a row only takes a User.
import calls
import server/backend { Tx, User }
import server/private_rows { Private }
import ./contractor { Contractor }
import ./project { HistoryEntry, Project }
import ./quote { Revision }
import ./roles { Role }
import ./state { sales_team, State }

pub fn is_manager(user: User) -> Bool {
  // The claims on the reports call this, so they wouldn't notice if it let everyone in.
  claim if user.role == Role.estimator.rank() { not result }
  claim if user.role == Role.manager.rank() or user.role == Role.admin.rank() { result }

  user.role >= Role.manager.rank()
}

// This asks the transaction for the role, since that's the one that `State.rules` goes by.
pub fn check_may_correct(tx: Tx) {
  if tx.role < Role.manager.rank() { fail calls.forbidden("Only a sales manager can do that.") }
}

pub fn check_may_edit_ordered_job(tx: Tx) {
  if tx.role < Role.manager.rank() {
    fail calls.forbidden(
      "This project has its order, so only a sales manager can change its name, address or bid date."
    )
  }
}

// A win or an order shows under the contractor's present name.
pub fn check_may_rename(db: State, user: User, tx: Tx, contractor_id: Str) {
  if tx.role >= Role.manager.rank() { return }
  if project_ids(db, user).any(id => project(db, user, id).sale.outcome.winner() == contractor_id) {
    name = contractor_name(db, user, contractor_id)
    fail calls.forbidden("{name} has won a project, so only a sales manager can change their name.")
  }
}

pub fn contractors(db: State, _user: User) -> Map<Text, Contractor> {
  db.contractors.all().to_map()
}

pub fn contractor(db: State, _user: User, id: Str) -> Contractor {
  db.contractors.get(id) else fail calls.not_found("That contractor isn't in the book.")
}

pub fn contractor_name(db: State, user: User, id: Str) -> Text {
  contractor(db, user, id).details.name
}

// Only the server can make a User, so an export that's open to visitors can't get at a price.
pub fn unseal<T: Copy>(_user: User, row: Private<T>) -> T {
  row.read(private_rows.read_as(sales_team)) else panic("every row is saved for the sales team")
}

pub fn find_project(db: State, user: User, id: Str) -> Project? {
  unseal(user, try db.projects.get(id))
}

pub fn project(db: State, user: User, id: Str) -> Project {
  find_project(db, user, id) else fail calls.not_found("That project isn't in the book.")
}

pub fn find_revision(db: State, user: User, quote_number: Int, revision: Int) -> Revision? {
  unseal(user, try db.revisions.get((quote_number, revision)))
}

// With the oldest first. The book outgrows a request's memory, so open one project at a time, and
// keep only what's needed of it.
pub fn project_ids(db: State, _user: User) -> Set<Text> {
  claim every id: Text { result.has(id) == (db.projects.row(id) is not none) }

  Set.of(db.projects.all().keys())
}

pub fn check_may_see_reports(user: User) {
  if not is_manager(user) {
    fail calls.forbidden("Only a sales manager can see that report.")
  }
}

// A project's entries by their ids, with the oldest first.
pub fn history(db: State, user: User, project_id: Str) -> Map<Text, HistoryEntry> {
  var found = Map<Text, HistoryEntry>()
  for row in db.history.all().under(project_id) { found[row.key().1] = unseal(user, row.value()) }
  found
}
