// A project's next call comes due, and there's someone to make it.
import time
import server/private_rows { Private, Reader }
import server/saved_state { Tx }
import ../project { Project }
import ../state { State }
import ./rows { all_edits }

pub fn check(before: State, after: State, edit tx: Tx, reader: Reader) {
  // An earlier release may have left projects with someone who is disabled, and those may stay.
  chasers_are_here = after.projects.all_changes(before.projects, (_, was, now) => {
    chaser_id = chaser_in(now, reader) else return true
    chaser_in(was, reader) == chaser_id or tx.members.get(chaser_id)?.disabled != true
  })

  tx.guard_rule("nobody who is disabled is given a project to chase", chasers_are_here)

  // However a call gets its date, it has to come due. One that's already far off may stay so.
  calls_come_due = after.projects.all_changes(before.projects, (_, was, now) => {
    day = next_call_in(now, reader) else return true
    time.days_between(time.date(tx.now + 14h), day) <= 730
      or (next_call_in(was, reader) is some(earlier) and day <= earlier)
  })

  kept_calls = tx.keeps_rule("no call is put off to more than 730 days ahead", calls_come_due)
  proved require kept_calls

  calls_follow = all_edits(before, after, reader, call_follows_bid_day)
  kept_bid_day_calls =
    tx.keeps_rule("a call moves with bid day just if it's to ask who won that day", calls_follow)
  proved require kept_bid_day_calls
}

// Who chases a project, if it's under way.
fn chaser_in(row: Private<Project>?, reader: Reader) -> Text? {
  found = try (try row).read(reader)
  if found.sale.is_over() { none } else { found.chaser_id }
}

fn next_call_in(row: Private<Project>?, reader: Reader) -> time.Date? {
  (try row).read(reader)?.next_call
}

// A closed project may be reopened, so its call has to be right too.
fn call_follows_bid_day(was: Project, now: Project) -> Bool {
  if now.details.bid_date == was.details.bid_date { return true }
  asks_on_bid_day =
    was.sale.outcome is :bidding | :lost(none, _) and was.next_call == was.details.bid_date
  now.next_call == if asks_on_bid_day { now.details.bid_date } else { was.next_call }
}
