// One project, with all its bidders side by side.
import icons { Icon }
import locale
import ../../src/account
import ../../src/projects { ShownProject }
import ./bidders { Bidders }
import ./follow_up_forms { FollowUpButtons }
import ./follow_ups_screen { Contacts, NextCall }
import ./history { History }
import ./labels { StageBadge }
import ./layout { Shell }
import ./outcome_panel { OutcomePanel }
import ./price_table { PriceTable }
import ./project_forms { ProjectEditor }

view ProjectScreen(id: Text) at "/projects/{id}" in Shell {
  live shown = await Server.projects.one(id)
  live entries = await Server.projects.history(id)
  live is_manager = await Server.account.is_manager()

  <title>{@shown.details.name}</title>
  <Heading shown={@shown}/>
  if not @shown.details.notes.is_blank() { <p class="note">{@shown.details.notes}</p> }
  <OutcomePanel shown={@shown} is_manager={@is_manager}/>
  <Bidders shown={@shown}/>
  <PriceTable bids={@shown.bids}/>
  <div class="columns">
    if @shown.follow_up is some(due) {
      <section>
        <h2>"Follow-up"</h2>
        <NextCall due={due}/>
        <FollowUpButtons due={due} key={due.project_id}/>
        <Contacts due={due}/>
      </section>
    }
    <section><h2>"History"</h2><History entries={@entries}/></section>
  </div>
}

view Heading(shown: ShownProject) {
  live details = shown.details
  var is_editing = false

  <header>
    <hgroup>
      <h1>{@details.name}</h1>
      <p class="facts">
        <StageBadge stage={shown.stage}/>
        if not @details.location.is_blank() {
          <span><Icon name={icons.map_pin}/>{@details.location}</span>
        }
        <span><Icon name={icons.calendar}/>"Bids due {locale.date(@details.bid_date)}"</span>
        if @details.order_expected is some(day) and shown.stage is :bidding | :awarded {
          <span><Icon name={icons.truck}/>"Order expected {locale.date(day)}"</span>
        }
      </p>
    </hgroup>
    <button on.click={@is_editing = true}><Icon name={icons.pencil}/>"Edit"</button>
  </header>
  if @is_editing {
    <ProjectEditor shown={shown} on.close={@is_editing = false}/>
  }
}
