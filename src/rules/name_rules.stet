// Who may change a colleague's name or a contractor's.
import server/private_rows { Reader }
import server/saved_state { Tx }
import ../contractor { Contractor }
import ../roles { Role }
import ../state { State }
import ./rows { sale_in }

pub fn check(before: State, after: State, edit tx: Tx, reader: Reader) {
  is_manager = tx.role >= Role.manager.rank()

  only_own_name =
    after.names.all_changes(before.names, (member_id, _, _) => member_id == tx.user_id)
  tx.guard_rule("only a manager can set someone else's name", only_own_name or is_manager)

  // Quotes refer to contractors by their ids.
  contractors_stay =
    after.contractors.all_changes(before.contractors, (_, _, row) => row is not none)
  kept_contractors = tx.keeps_rule("a contractor is never removed", contractors_stay)
  proved require kept_contractors

  // A win or an order shows under the contractor's present name.
  winners_keep_names = after.contractors.all_changes(before.contractors, (id, was, now) => {
    is_manager or not is_renamed(was, now) or not has_won(after, id, reader)
  })

  kept_names = tx.keeps_rule("only a manager can rename a winner", winners_keep_names)
  proved require kept_names

  renames_are_recorded = after.contractors.all_changes(before.contractors, (id, was, now) => {
    not is_renamed(was, now) or quoted_on(after, id, reader).all(project_id => {
      after.history.count_under(project_id) > before.history.count_under(project_id)
    })
  })

  kept_renames =
    tx.keeps_rule("a contractor's new name is in their projects' history", renames_are_recorded)
  proved require kept_renames
}

fn is_renamed(was: Contractor?, now: Contractor?) -> Bool {
  was is some(earlier) and now is some(later) and later.details.name != earlier.details.name
}

fn has_won(current: State, contractor_id: Str, reader: Reader) -> Bool {
  claim result == any id: Text {
    sale_in(current.projects.row(id), reader).outcome.winner() == contractor_id
  }

  current.projects.all().keys().any(id => {
    sale_in(current.projects.get(id), reader).outcome.winner() == contractor_id
  })
}

// The ids of the projects where a contractor has a quote.
fn quoted_on(current: State, contractor_id: Str, reader: Reader) -> List<Text> {
  claim every id: Text {
    result.has(id) == sale_in(current.projects.row(id), reader).quotes.has(contractor_id)
  }

  current.projects.all().keys().filter(id => {
    sale_in(current.projects.get(id), reader).quotes.has(contractor_id)
  })
}
