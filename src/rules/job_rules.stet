// A job has one order, even if it's been entered under two projects.
import server/private_rows { Private, Reader }
import server/saved_state { Tx }
import ../project { Project, ProjectDetails }
import ../roles { Role }
import ../sale { Stage }
import ../state { State }
import ./rows { all_edits, sale_in }

pub fn check(before: State, after: State, edit tx: Tx, reader: Reader) {
  is_manager = tx.role >= Role.manager.rank()

  // An earlier release may have saved such pairs, so these two only refuse a new one.
  orders_are_single = after.projects.all_changes(before.projects, (id, was, now) => {
    job = job_joined(was, now, reader, [:ordered]) else return true
    not is_job_elsewhere(after, id, job, reader, [:ordered])
  })

  kept_single_orders = tx.keeps_rule("a job never takes a second order", orders_are_single)
  proved require kept_single_orders

  jobs_count_once = after.projects.all_changes(before.projects, (id, was, now) => {
    job = job_joined(was, now, reader, counted) else return true
    is_ordered = sale_in(now, reader).stage() is :ordered
    not is_job_elsewhere(after, id, job, reader, if is_ordered { counted } else { [:ordered] })
  })

  kept_jobs = tx.keeps_rule("a job that has its order isn't counted again", jobs_count_once)
  proved require kept_jobs

  ordered_jobs_stay = is_manager or all_edits(before, after, reader, keeps_ordered_job)
  kept_ordered_jobs =
    tx.keeps_rule("only a manager can change which job was ordered", ordered_jobs_stay)
  proved require kept_ordered_jobs
}

// The stages of a project that's under way or ordered.
const counted: [Stage] = [:bidding, :awarded, :ordered]

fn is_job_at(row: Private<Project>, job: ProjectDetails, reader: Reader, stages: [Stage]) -> Bool {
  found = row.read(reader) else return false
  stages.has(found.sale.stage()) and found.details.is_same_job(job)
}

// A project's job, if it's now at one of these stages, and before it wasn't or was another job.
fn job_joined(
  was: Private<Project>?,
  now: Private<Project>?,
  reader: Reader,
  stages: [Stage],
) -> ProjectDetails? {
  later = try (try now).read(reader)
  was_there = was is some(row) and is_job_at(row, later.details, reader, stages)
  if stages.has(later.sale.stage()) and not was_there { later.details } else { none }
}

// Whether any project but `id` is this job, and at one of these stages.
fn is_job_elsewhere(
  current: State,
  id: Str,
  job: ProjectDetails,
  reader: Reader,
  stages: [Stage],
) -> Bool {
  claim result == any other_id: Text {
    other_id != id
      and current.projects.row(other_id) is some(row)
      and is_job_at(row, job, reader, stages)
  }

  current.projects.all().keys().any(other_id => {
    other_id != id
      and current.projects.read(other_id, row => is_job_at(row, job, reader, stages)) == true
  })
}

fn keeps_ordered_job(was: Project, now: Project) -> Bool {
  was.sale.outcome.order() is none
    or (now.details.name == was.details.name
      and now.details.location == was.details.location
      and now.details.bid_date == was.details.bid_date)
}
