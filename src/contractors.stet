// The list of contractors, which everyone shares.
import calls { Edit }
import unicode
import server/backend { Tx, User }
import ./access
import ./contractor { Contractor, ContractorDetails }
import ./state { State }

pub data ListedContractor { key id: Text, details: ContractorDetails }

export query list(user: User, db: State) -> List<ListedContractor> {
  access.contractors(db, user)
    .map((id, saved) => ListedContractor { id, details: saved.details })
    .sorted_by(listed => unicode.name_key(listed.details.name))
}

export mutation add(_user: User, edit db: State, edit tx: Tx, details: ContractorDetails) -> Text {
  id = tx.new_id()
  check_name_is_free(db, id, details.name)
  db.contractors.insert(id, Contractor { details })
  id
}

export mutation update(
  user: User,
  edit db: State,
  id: Text,
  change: Edit<ContractorDetails>,
) -> ContractorDetails {
  details = change.over(access.contractor(db, user, id).details)
  check_name_is_free(db, id, details.name)
  db.contractors.put(id, Contractor { details })
  details
}

// A contractor who was listed twice would look like their own rival.
fn check_name_is_free(db: State, id: Str, name: Str) {
  (other_id, other) = db.contractors.find(it => it.name, unicode.name_key(name)) else return
  if other_id != id {
    fail calls.invalid("{other.details.name} is already in the book.", field: "name")
  }
}
