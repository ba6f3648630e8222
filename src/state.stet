// What the server saves, and the rules that it follows. Rows are held in memory, and each change is
// synced to a log on disk before the reply is sent.
import system
import unicode
import server/members
import server/private_rows { Private }
import server/saved_state
import server/store
import ./contractor { Contractor }
import ./project { HistoryEntry, Project }
import ./quote { Revision }
import ./roles { Role }
import ./rules/addendum_rules
import ./rules/follow_up_rules
import ./rules/job_rules
import ./rules/name_rules
import ./rules/outcome_rules
import ./rules/project_rules
import ./rules/quote_rules
import ./rules/rows

// A form shows the message that follows each `where`.
pub type UserName = Text
  where not it.is_blank() and it.char_count() <= 100, "Enter a name of up to 100 characters."

// This only allows for case and outer spaces. contractors.stet refuses more, by `spelling.key`, but
// rows that are already saved may share one of those keys.
pub data ContractorIndexes { name: store.Index<Text> }

pub ContractorIndexes is store.Indexes<Text, Contractor> {
  fn add_keys(edit self, _id: Text, row: Contractor) {
    @name.add_unique(unicode.name_key(row.details.name))
  }
}

// Projects, their history and earlier revisions have our prices, so they're private to the sales
// team as a whole. Reading one takes a signed-in user (access.stet).
pub const sales_team = "sales"

pub type State {
  // By user id. Show these to others, and not email addresses.
  pub names: store.Table<Text, UserName> = store.Table(),
  // by id
  pub contractors: store.Table<Text, Contractor, store.InMemory, ContractorIndexes> = store.Table(),
  pub projects: store.Table<Text, Private<Project>> = store.Table(),  // by id

  // By the project's id and then the entry's, so each project's are together and in order.
  pub history: store.Table<(Text, Text), Private<HistoryEntry>> = store.Table(),
  pub last_quote_number: Int = 1000,

  // Quotes' earlier revisions, by the quote's number and then the revision's. So they follow a
  // quote from project to project, and nothing that reads a project counts them or has to load
  // them.
  pub revisions: store.Table<(Int, Int), Private<Revision>> = store.Table(),
}

pub State is store.Tables

pub const database = saved_state.Database<State>.new()

// Users sign in with an email address that they've shown is theirs. Their session is in a cookie.
pub const store_options: saved_state.Options = saved_state.Options {
  members: members.Options {
    token_transport: :cookie,
    names: :confirmed_emails,
    // So that an admin who leaves can be removed by another. Any admin can then demote or disable
    // the rest.
    top_role: Role.admin.rank(),
  },

  // All of a leaver's projects are saved in one change. A request's memory bounds every other.
  max_change_bytes: system.no_limit,
}

pub State is saved_state.Stored {
  keeps_members = true
  keeps_jobs = true
  staff_role = Role.manager.rank()  // The lowest rank for an export that takes `Staff`.

  // This runs after every change, whichever mutation or job made it. If a rule is broken,
  // nothing is saved. The rules are written apart from the code that they check, so that a slip
  // there can't change its rule too. state.tests breaks each of them on purpose.
  fn rules(before: State, after: State, edit tx: saved_state.Tx) {
    // A new table won't compile until it's listed here, so give it a rule.
    State { history, names: _, contractors: _, projects: _, last_quote_number: _, revisions: _ } =
      after
    reader = private_rows.read_as(sales_team)
    name_rules.check(before, after, edit tx, reader)
    outcome_rules.check(before, after, edit tx, reader)
    job_rules.check(before, after, edit tx, reader)
    project_rules.check(before, after, edit tx, reader)
    quote_rules.check(before, after, edit tx, reader)
    addendum_rules.check(before, after, edit tx, reader)
    follow_up_rules.check(before, after, edit tx, reader)

    // The history's rules stay here, since Stet only passes the groups' `proved require` lines on
    // to each mutation if this function has one of its own.
    is_recorded = after.projects.all_changes(before.projects, (id, _, _) => {
      history.count_under(id) > before.history.count_under(id)
    })

    kept_recorded = tx.keeps_rule("every change to a project is in its history", is_recorded)
    proved require kept_recorded

    history_is_true = history.all_changes(before.history, (_, was, now) => {
      was is none and now is some(row) and row.read(reader)?.user_id == tx.user_id
    })

    kept_history = tx.keeps_rule("history is only added to, in one's own name", history_is_true)
    proved require kept_history
  }

  fn invariants(before: State, after: State, edit checks: saved_state.Checks) {
    reader = private_rows.read_as(sales_team)
    winners_are_real = after.projects.all_changes(before.projects, (_, _, now) => {
      outcome_rules.has_real_winner(rows.sale_in(now, reader))
    })

    checks.guard_rule("a winner has a quote on the project, and hasn't withdrawn", winners_are_real)
  }
}
