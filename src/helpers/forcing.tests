// Building a book by hand, with none of the mutations' checks.
import time
import server/private_rows { Private }
import ../project { Event, HistoryEntry, Project, ProjectDetails }
import ../sale { Sale }
import ../state { sales_team, State }
import ./values { march }

// Ann chases it.
pub fn project_with(
  sale: Sale,
  name: Str = "Tower",
  bid_date: time.Date = march(1),
  next_call: time.Date = march(1),
) -> Project {
  Project { details: ProjectDetails { name, bid_date }, sale, chaser_id: "ann", next_call }
}

// Saves a project, and an entry in its history. Its version goes up, unless one is given.
pub fn force(edit current: State, take forced: Project, id: Str = "tower", version: Int? = none) {
  entry_count = current.history.size()
  forced.version = version else entry_count
  current.projects.put(id, Private(sales_team, forced))
  current.history.put((id, "{entry_count}"), entry_by("ann"))
}

pub fn entry_by(user_id: Str) -> Private<HistoryEntry> {
  Private(sales_team, HistoryEntry {
    user_id,
    at: Moment.epoch(),
    event: Event { action: :edited },
  })
}
