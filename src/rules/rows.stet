// How the rules look inside a project's row.
import server/private_rows { Private, Reader }
import ../project { Project }
import ../sale { Sale }
import ../state { State }

// To the rules, a project that isn't there is one with no quotes and no decision. So removing a
// project can't get round them.
pub fn sale_in(row: Private<Project>?, reader: Reader) -> Sale {
  if row is some(stored) and stored.read(reader) is some(found) { found.sale } else { Sale {} }
}

// Whether each changed project passes `is_allowed`, which is given it as it was and as it is. This
// leaves out one that's added or removed.
pub fn all_edits(
  before: State,
  after: State,
  reader: Reader,
  is_allowed: fn(Project, Project) -> Bool,
) -> Bool {
  after.projects.all_changes(before.projects, (_, was, now) => {
    earlier = (was else return true).read(reader) else return true
    later = (now else return true).read(reader) else return true
    is_allowed(earlier, later)
  })
}
