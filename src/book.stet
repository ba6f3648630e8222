// The one way in which mutations save a project.
import server/backend { Tx, User }
import server/private_rows { Private }
import ./access
import ./project { Event, HistoryEntry, Project }
import ./state { sales_team, State }

// Saves the project, and adds `event` to its history.
pub fn save(
  edit db: State,
  edit tx: Tx,
  user: User,
  id: Str,
  take changed: Project,
  take event: Event,
) {
  if access.find_project(db, user, id)?.sale != changed.sale { changed.revision += 1 }
  db.projects.put(id, Private(sales_team, changed))
  record(edit db, edit tx, id, event)
}

fn record(edit db: State, edit tx: Tx, project_id: Str, take event: Event) {
  entry = HistoryEntry { user_id: tx.user_id, at: tx.now, event }
  db.history.insert((project_id, tx.new_id()), Private(sales_team, entry))
}
