// Who may see and do what. Queries and mutations get their rows from these functions, and don't
// test the user themselves. Everyone who is signed in works for the manufacturer and shares one
// book, so reading a row only takes a User.
import calls
import server/backend { Tx, User }
import server/private_rows { Private }
import ./book
import ./contractor { Contractor }
import ./project { HistoryEntry, Project }
import ./roles { Role }
import ./state { sales_team, State }

pub fn is_manager(user: User) -> Bool { user.role >= Role.manager.rank() }

// This asks the transaction for the role, since that's the one that `State.rules` goes by.
pub fn check_may_correct(tx: Tx) {
  if tx.role < Role.manager.rank() { fail calls.forbidden("Only a sales manager can do that.") }
}

pub fn contractors(db: State, _user: User) -> Map<Text, Contractor> {
  db.contractors.all().to_map()
}

pub fn contractor(db: State, _user: User, id: Str) -> Contractor {
  db.contractors.get(id) else fail calls.not_found("That contractor isn't in the book.")
}

pub fn contractor_name(db: State, user: User, id: Str) -> Text {
  contractor(db, user, id).details.name
}

// Only the server can make a User, so an export that's open to visitors can't get at a price.
pub fn unseal<T: Copy>(_user: User, row: Private<T>) -> T {
  row.read(private_rows.read_as(sales_team)) else panic("every row is saved for the sales team")
}

pub fn find_project(db: State, user: User, id: Str) -> Project? {
  unseal(user, try db.projects.get(id))
}

pub fn project(db: State, user: User, id: Str) -> Project {
  find_project(db, user, id) else fail calls.not_found("That project isn't in the book.")
}

// Every project by its id, with the oldest first.
pub fn projects(db: State, user: User) -> Map<Text, Project> {
  claim every id: Text { identical(result.get(id), book.project_of(db, id)) }

  var found = Map<Text, Project>()
  for row in db.projects.all() { found[row.key()] = unseal(user, row.value()) }
  found
}

pub fn projects_for_report(db: State, user: User) -> Map<Text, Project> {
  if not is_manager(user) {
    fail calls.forbidden("Only a sales manager can see that report.")
  }

  projects(db, user)
}

// A project's entries by their ids, with the oldest first.
pub fn history(db: State, user: User, project_id: Str) -> Map<Text, HistoryEntry> {
  var found = Map<Text, HistoryEntry>()
  for row in db.history.all().under(project_id) { found[row.key().1] = unseal(user, row.value()) }
  found
}
