// A project's history, as sentences.
import locale
import widgets/relative_time { RelativeTime }
import ../../src/addendum { Change, IssuedAddendum, NewTotal }
import ../../src/project { Event }
import ../../src/projects { ShownEntry }
import ./labels { dollars }

const shown_at_first = 8

pub view History(entries: List<ShownEntry>) {
  var shows_all = false
  live count = if @shows_all { entries.size } else { shown_at_first }

  <ol class="history">
    for entry in entries.first_items(@count) {
      <li>
        <p><strong>{entry.who}</strong>" {describe(entry.event)}"</p>
        <RelativeTime at={entry.at} is_past={true}/>
        if not entry.event.note.is_blank() { <div class="note muted">{entry.event.note}</div> }
        if entry.event.action is :issued_addendum(issued) { <AddendumDetails issued={issued}/> }
        if entry.event.action is :undid_addendum(undone) {
          <div class="addendum"><NewTotals totals={undone.totals}/></div>
        }
      </li>
    }
  </ol>
  if entries.size > @count {
    <p>
      <button class="link" on.click={@shows_all = true}>"Show all {entries.size} entries"</button>
    </p>
  }
}

view AddendumDetails(issued: IssuedAddendum) {
  <div class="addendum">
    <ul>
      for i, change in issued.changes key i { <li>{describe_change(change)}</li> }
    </ul>
    <NewTotals totals={issued.totals}/>
  </div>
}

view NewTotals(totals: List<NewTotal>) {
  live named = totals.map(it => Text("{it.contractor} {dollars(it.total)}"))

  <p>"New totals: {@named.join(", ")}"</p>
}

fn describe_change(change: Change) -> Text {
  match change.kind {
    :reprice(price) => "Repriced {change.part} to {dollars(price)}"
    :add(new) => "Added {locale.number(new.quantity)} {titled(change.part, new.description)} at {dollars(new.unit_price)}"
    :remove => "Removed {change.part}"
    :substitute(new) => "Substituted {titled(new.part, new.description)} at {dollars(new.unit_price)} for {change.part}"
  }
}

fn titled(part: Str, description: Str) -> Text {
  if description.is_blank() { part } else { "{part} ({description})" }
}

fn describe(done: Event) -> Text {
  subject = done.subject
  amount = done.amount.map(it => dollars(it)) else ""
  match done.action {
    :opened => "added the project"
    :edited => "edited the details"
    :quoted => "quoted {subject} {amount}"
    :revised => "revised the quote for {subject} to {amount}"
    :withdrew => "withdrew the quote for {subject}"
    :restored => "restored the quote for {subject}"
    :named_winner => "named {subject} the winner"
    :recorded_order => "recorded order {subject} for {amount}"
    :recorded_loss => "closed the project with no order"
    :reopened_bidding => "reopened the bidding"
    :canceled_order => "canceled order {subject} for {amount}"
    :took_back_loss => "reopened the project"
    :moved_out => "moved a quote to {subject}"
    :moved_in => "moved a quote here from {subject}"
    :merged_out => "merged this project into {subject}"
    :merged_in => "merged {subject} into this project"
    :called => "called {subject}"
    :replanned => "planned the next call, for {subject} to make"
    :took_over => "took over the project from {subject}, whose account was disabled"
    :renamed(new_name) => "renamed {subject} to {new_name}"
    :issued_addendum(issued) => "issued addendum {issued.number}"
    :undid_addendum(undone) => "undid addendum {undone.number}"
    :checked => "checked the quote for {subject}, which had missed an addendum"
    :edited_ordered_job(was) => {
      address: Text = if was.location.is_blank() { "with no address" } else { "at {was.location}" }
      "edited the ordered job, which was {was.name}, {address}, with bids due {locale.date(was.bid_date)}"
    }
  }
}
