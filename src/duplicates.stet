// A building that's entered twice is counted twice. These exports help to notice that, and mend it.
import server/backend { User }
import ./access
import ./contractor { ShortText }
import ./likeness { Site }
import ./projects { ListedProject }
import ./state { State }

const max_lookalikes = 4

// The projects under way that may be this building, with the likeliest first.
export query lookalikes(
  user: User,
  db: State,
  name: ShortText,
  location: ShortText,
) -> List<ListedProject> {
  wanted = Site { name, location }
  var found = List<(Int, ListedProject)>()
  for id, saved in access.projects(db, user) {
    if saved.sale.is_over() { continue }
    score =
      likeness.score(wanted, Site { name: saved.details.name, location: saved.details.location })
    if score > 0 { found.push((score, projects.listed(db, user, id, saved))) }
  }

  found.sorted_by(it => -it.0).first_items(max_lookalikes).map(it => it.1)
}
