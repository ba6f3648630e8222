// The calls to make, with one card for each project.
import locale
import time
import widgets/relative_time { RelativeTime }
import widgets/tabs
import ../../src/follow_ups { Contact, FollowUp }
import ./follow_up_forms { FollowUpButtons }
import ./labels { dollars, StageBadge }
import ./layout { Shell }
import ./today

table Whose | title: Str {
  mine      | "Mine"
  everyone  | "Everyone's"
}

table Urgency | title: Str {
  overdue     | "Overdue"
  due_today   | "Today"
  later       | "Coming up"
}

fn urgency_of(due: FollowUp, day: time.Date) -> Urgency {
  if due.plan.next_call < day {
    :overdue
  } else if due.plan.next_call == day {
    :due_today
  } else {
    :later
  }
}

fn belonging_to(whose: Whose, all: [FollowUp]) -> List<FollowUp> {
  all.filter(due => due.is_mine or whose is :everyone)
}

view FollowUpsScreen(edit whose: Whose = :mine) at "/follow-ups" in Shell {
  live all = await Server.follow_ups.list()
  live shown = belonging_to(@whose, @all)

  <title>"Follow-ups"</title>
  <hgroup>
    <h1>"Follow-ups"</h1>
    <p>"One person chases each project. Once it has a winner, only that contractor is listed."</p>
  </hgroup>
  <tabs.Tabs
    id="whose"
    aria-label="Whose follow-ups"
    items={Whose.all}
    selected={@whose}
    on.select={@whose = value}
  >
    view label(tab) { "{tab.title} ({belonging_to(tab, @all).size})" }
  </tabs.Tabs>
  <tabs.Panel id="whose" class="stack follow-ups">
    if @shown.is_empty() { <p class="empty">"There's nobody to call."</p> }
    for urgency in Urgency.all {
      group = @shown.filter(due => urgency_of(due, today.date) == urgency)
      if group.is_empty() { continue }
      <h2>{urgency.title}</h2>
      for due in group { <FollowUpCard due={due}/> }
    }
  </tabs.Panel>
}

view FollowUpCard(due: FollowUp) {
  <article class="card follow-up">
    <div class="stack">
      <div class="row">
        <h3><a class="quiet" href="/projects/{due.project_id}">{due.project_name}</a></h3>
        <StageBadge stage={due.stage}/>
      </div>
      <NextCall due={due}/>
      if due.last_call is some(call) {
        <p class="last-call note">
          "{call.who} called {call.contractor} " <RelativeTime at={call.at} is_past={true}/>
          if not call.note.is_blank() { ": {call.note}" }
        </p>
      }
      <FollowUpButtons due={due}/>
    </div>
    <Contacts due={due}/>
  </article>
}

pub view NextCall(due: FollowUp) {
  live days_late = time.days_between(due.plan.next_call, today.date)

  <p class="next-call">
    if due.stage is :bidding {
      "{due.chaser} to ask who won, "
    } else {
      "{due.chaser} to ask for the order, "
    }
    match urgency_of(due, today.date) {
      :overdue => <strong class="danger">"{@days_late.with_noun("day", "days")} overdue"</strong>
      :due_today => <strong>"today"</strong>
      :later => "on {locale.date(due.plan.next_call)}"
    }
  </p>
}

pub view Contacts(due: FollowUp) {
  <ul class="list">
    for contact in due.contacts { <ContactRow contact={contact}/> }
  </ul>
}

view ContactRow(contact: Contact) {
  live details = contact.contractor

  <li class="contact">
    <div>
      <strong>{@details.name}</strong>
      <small class="reach">
        if not @details.contact.is_blank() { <span>{@details.contact}</span> }
        if not @details.phone.is_blank() { <a href="tel:{@details.phone}">{@details.phone}</a> }
        if @details.email is some(address) { <a href="mailto:{address}">"{address}"</a> }
      </small>
    </div>
    <span class="titled quoted">
      <span>{dollars(contact.total)}</span><small>{contact.label}</small>
    </span>
  </li>
}
