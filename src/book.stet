// The one way in which mutations save a project. The proofs of `State.rules` rest on the claims
// here.
import calls { Seen }
import server/backend { Tx, User }
import server/private_rows { Private }
import ./access
import ./project { Event, HistoryEntry, Project, Standing }
import ./quote { Quote, Revision }
import ./rules/project_rules
import ./rules/rows
import ./sale { Sale }
import ./state { sales_team, State }

// These let a claim read the book as it's saved.
pub spec fn project_of(db: State, project_id: Str) -> Project? {
  (try db.projects.row(project_id)).read(private_rows.read_as(sales_team))
}

pub spec fn sale_of(db: State, project_id: Str) -> Sale {
  rows.sale_in(db.projects.row(project_id), private_rows.read_as(sales_team))
}

pub spec fn revision_of(db: State, quote_number: Int, revision: Int) -> Revision? {
  (try db.revisions.row((quote_number, revision))).read(private_rows.read_as(sales_team))
}

// Whether a screen shows the version that's saved.
pub spec fn is_current(db: State, seen: Seen<Standing>) -> Bool {
  project_of(db, seen.value.project_id)?.version == seen.value.version
}

// Whether the history has only gained entries by this user, and has some for each project that
// changed. A loop that saves needs this as an invariant.
pub spec fn is_recorded(before: State, after: State, user_id: Str) -> Bool {
  is_complete = every id: Text {
    is_changed = not identical(after.projects.row(id), before.projects.row(id))
    entry_count(after, id) >= entry_count(before, id) + Int(is_changed)
  }

  is_complete and every key: (Text, Text) {
    (was, now) = (before.history.row(key), after.history.row(key))
    identical(now, was)
      or (was is none
        and now is some(row)
        and row.read(private_rows.read_as(sales_team))?.user_id == user_id)
  }
}

pub spec fn entry_count(db: State, project_id: Text) -> Int {
  db.history.count_in(:under(project_id))
}

// Returns the new project's id.
pub fn add(edit db: State, edit tx: Tx, take added: Project) -> Text {
  claim (old db).projects.row(result) is none
  claim project_of(db, result) is some(now) and identical(now, old added)
  claim db.projects.differs_only_at((old db).projects, result)

  id = tx.new_id()
  db.projects.insert(id, Private(sales_team, added))
  record(edit db, edit tx, id, Event { action: :opened })
  id
}

// Saves the project, and adds `event` to its history.
pub fn save(
  edit db: State,
  edit tx: Tx,
  user: User,
  id: Str,
  take changed: Project,
  take event: Event,
) {
  spec reader = private_rows.read_as(sales_team)
  claim identical(rows.sale_in(db.projects.row(id), reader), old changed.sale)
  claim project_of(db, id) is some(now)
    and identical(now, Project { ..old changed, version: now.version })
  claim project_rules.version_follows_sale((old db).projects.row(id), db.projects.row(id), reader)

  // This counts from the saved version, so a caller's copy can't set it back.
  previous = access.find_project(db, user, id) else panic("a project is added before it's saved")
  changed.version = previous.version + if changed.sale == previous.sale { 0 } else { 1 }
  db.projects.put(id, Private(sales_team, changed))
  record(edit db, edit tx, id, event)
}

// The same for a decision, which is refused if the sale has changed since the person saw it. This
// comes last in a mutation, since the sale's own refusals say more about what has happened.
pub fn save_decision(
  edit db: State,
  edit tx: Tx,
  user: User,
  seen: Seen<Standing>,
  take changed: Project,
  take event: Event,
) {
  claim if succeeds { is_current(old db, seen) }

  project_id = seen.value.project_id
  seen.check_unchanged(
    Standing { project_id, version: access.project(db, user, project_id).version },
    "This project's quotes have changed since you saw them. Look again before you decide.",
  )
  save(edit db, edit tx, user, project_id, changed, event)
}

// Keeps a quote as it is, when a revision is about to replace it.
pub fn keep(edit db: State, replaced: Quote) {
  Quote { number, revision, offer, priced_by, priced_at, .. } = replaced
  kept = Revision { offer, priced_by, priced_at }
  db.revisions.insert((number, revision), Private(sales_team, kept))
}

// Keeps each of a sale's quotes that's at another revision in `after`.
pub fn keep_replaced(edit db: State, before: Sale, after: Sale) {
  claim every id, was in before.quotes {
    after.quotes.get(id)?.revision == was.revision or is_kept(db, was)
  }

  claim keeps_revisions(old db, db)

  for id, was in before.quotes {
    invariant keeps_revisions(old db, db)
    invariant every other, done in before.quotes {
      _rest.has(other) or after.quotes.get(other)?.revision == done.revision or is_kept(db, done)
    }

    if after.quotes.get(id)?.revision != was.revision { keep(edit db, was) }
  }
}

spec fn keeps_revisions(before: State, after: State) -> Bool {
  every key: (Int, Int) {
    before.revisions.row(key) is none
      or identical(after.revisions.row(key), before.revisions.row(key))
  }
}

spec fn is_kept(db: State, quote: Quote) -> Bool {
  db.revisions.row((quote.number, quote.revision)) is some(row)
    and row.read(private_rows.read_as(sales_team))
      == Revision { offer: quote.offer, priced_by: quote.priced_by, priced_at: quote.priced_at }
}

// Adds to a project's history, without saving the project.
pub fn record(edit db: State, edit tx: Tx, project_id: Str, take event: Event) {
  claim every key: (Text, Text) {
    if db.history.row(key) is some(row) and (old db).history.row(key) is none {
      row.read(private_rows.read_as(sales_team))?.user_id == tx.user_id
    }
  }

  entry = HistoryEntry { user_id: tx.user_id, at: tx.now, event }
  db.history.insert((project_id, tx.new_id()), Private(sales_team, entry))
}
