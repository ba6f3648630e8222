// Who may see and do what. Queries and mutations get their rows from these functions, and don't
// test the user themselves. Everyone who is signed in works for the manufacturer and shares one
// book, so reading a row only takes a User.
import calls
import server/backend { User }
import ./contractor { Contractor }
import ./roles { Role }
import ./state { State }

pub fn is_manager(user: User) -> Bool { user.role >= Role.manager.rank() }

pub fn contractors(db: State, _user: User) -> Map<Text, Contractor> {
  db.contractors.all().to_map()
}

pub fn contractor(db: State, _user: User, id: Str) -> Contractor {
  db.contractors.get(id) else fail calls.not_found("That contractor isn't in the book.")
}
