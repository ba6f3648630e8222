// A project stays in the book, and its version tells an old screen from a fresh one.
import server/private_rows { Private, Reader }
import server/saved_state { Tx }
import ../project { Project }
import ../state { sales_team, State }
import ./rows { sale_in }

pub fn check(before: State, after: State, edit tx: Tx, reader: Reader) {
  projects_stay =
    after.projects.all_changes(before.projects, (_, _, now) => now?.owner == sales_team)
  kept_projects = tx.keeps_rule("a project is never removed", projects_stay)
  proved require kept_projects

  versions_rise = after.projects.all_changes(before.projects, (_, was, now) => {
    version_follows_sale(was, now, reader)
  })

  kept_versions = tx.keeps_rule("a project's version goes up when its sale changes", versions_rise)
  proved require kept_versions
}

pub fn version_follows_sale(
  was: Private<Project>?,
  now: Private<Project>?,
  reader: Reader,
) -> Bool {
  (earlier, later) = (version_in(was, reader), version_in(now, reader))
  later > earlier or (later == earlier and sale_in(now, reader) == sale_in(was, reader))
}

fn version_in(row: Private<Project>?, reader: Reader) -> Int {
  if row is some(stored) and stored.read(reader) is some(found) { found.version } else { 0 }
}
