// Is this building already in the book? Two projects are twins if they're the same building, by
// name and address. Twins that share a bid date are also the same job.
//
// A building may come up for bids again, so a twin that's over only stands in the way if it's the
// same job and has its order. Each change that could count a building twice has its check here.
import calls
import server/backend { User }
import ./access
import ./book
import ./project { Project, ProjectDetails }
import ./sale { Stage }
import ./state { State }

pub fn check_add(db: State, user: User, details: ProjectDetails) {
  claim if succeeds { is_job_free(db, details, brings_order: false) }

  if has_job(db, user, details, at: [:ordered]) { fail job_has_its_order(field: "name") }
  if has_building_under_way(db, user, details) { fail already_in_the_book() }
}

// Only what's changed is checked, so that a pair which an earlier release saved can be corrected.
pub fn check_edit(db: State, user: User, saved: Project, details: ProjectDetails) {
  claim if succeeds and saved.sale.stage() is not :lost and not details.is_same_job(saved.details) {
    is_job_free(db, details, brings_order: saved.sale.stage() is :ordered)
  }

  would_repeat_an_order = not details.is_same_job(saved.details) and match saved.sale.stage() {
    :bidding | :awarded => has_job(db, user, details, at: [:ordered])
    :ordered => has_job(db, user, details, at: [:bidding, :awarded, :ordered])
    :lost => false
  }

  if would_repeat_an_order { fail job_has_its_order(field: "name") }
  if details.building() != saved.details.building() and has_building_under_way(db, user, details) {
    fail already_in_the_book()
  }
}

pub fn check_order(db: State, user: User, details: ProjectDetails) {
  claim if succeeds { is_job_free(db, details, brings_order: false) }

  if has_job(db, user, details, at: [:ordered]) { fail job_has_its_order() }
}

// Taking back an order or a loss puts the project under way again.
pub fn check_take_back(db: State, user: User, saved: Project) {
  claim if succeeds and saved.sale.stage() is :lost {
    is_job_free(db, saved.details, brings_order: false)
  }

  if saved.sale.stage() is :lost and has_job(db, user, saved.details, at: [:ordered]) {
    fail job_has_its_order()
  }

  if saved.sale.is_over() and has_building_under_way(db, user, saved.details) {
    fail calls.invalid(
      "This project has been entered again, so it would be counted twice. Close or rename the other first."
    )
  }
}

// With another bid date this refuses nothing, and duplicates.stet warns of it.
pub fn is_ordered_twin(other: Project, building: (Text, Text)) -> Bool {
  other.sale.stage() is :ordered and other.details.building() == building
}

// Whether no project has this job's order. One that brings an order can't be a job that's under way
// either.
spec fn is_job_free(db: State, job: ProjectDetails, brings_order: Bool) -> Bool {
  every id: Text {
    if book.project_of(db, id) is some(other) and other.details.is_same_job(job) {
      other.sale.stage() is :lost or (not brings_order and not other.sale.is_over())
    }
  }
}

// Whether the book has this job at one of these stages.
fn has_job(db: State, user: User, job: ProjectDetails, at: [Stage]) -> Bool {
  claim if succeeds and not result {
    every id: Text {
      if book.project_of(db, id) is some(other) and other.details.is_same_job(job) {
        not at.has(other.sale.stage())
      }
    }
  }

  access.project_ids(db, user).any(id => {
    other = access.project(db, user, id)
    at.has(other.sale.stage()) and other.details.is_same_job(job)
  })
}

fn has_building_under_way(db: State, user: User, details: ProjectDetails) -> Bool {
  wanted = details.building()
  access.project_ids(db, user).any(id => {
    other = access.project(db, user, id)
    not other.sale.is_over() and other.details.building() == wanted
  })
}

fn job_has_its_order(field: Str? = none) -> calls.CallError {
  calls.invalid(
    "This job already has its order. New work needs its own name or bid date.",
    field: field,
  )
}

fn already_in_the_book() -> calls.CallError {
  calls.invalid(
    "That project is already in the book. Add your quote to it, so that it's counted once.",
    field: "name",
  )
}
