// A project's bidders, with a card for each.
import calls
import icons { Icon }
import widgets/menus
import ../../src/bids { Bid }
import ../../src/projects { ShownProject }
import ../../src/quotes
import ./decision_forms { UndoDialog, WinnerDialog }
import ./labels { BidBadge, dollars }
import ./move_dialog { MoveDialog }

pub view Bidders(shown: ShownProject) {
  <section>
    <header>
      <h2>"Bidders"</h2>
      <div class="row">
        if shown.addenda.count > 0 { <UndoButton shown={shown}/> }
        if shown.bids.any(bid => bid.is_open) {
          <a class="button" href="/projects/{shown.id}/addendum">
            <Icon name={icons.file_diff}/>"Issue an addendum"
          </a>
        }
        if shown.stage is :bidding {
          <a class="button primary" href="/projects/{shown.id}/new-quote">
            <Icon name={icons.plus}/>"Add a quote"
          </a>
        }
      </div>
    </header>
    if shown.bids.is_empty() {
      <p class="empty">"No contractor has been quoted on this project."</p>
    } else {
      <ul class="bidders">
        for bid in shown.bids { <BidCard shown={shown} bid={bid}/> }
      </ul>
    }
  </section>
}

// It stays when the addendum can't be undone, since its dialog says why.
view UndoButton(shown: ShownProject) {
  live decision = calls.deciding_on(shown.standing)

  // The dialog stays with the addendum that it was opened for, even if a colleague issues another.
  var undoing: Int? = none

  <button on.click={@undoing = shown.addenda.count}>
    <Icon name={icons.undo_2}/>"Undo an addendum"
  </button>
  if @undoing is some(number) {
    <UndoDialog
      seen={@decision.seen}
      project_id={shown.id}
      number={number}
      on.close={@undoing = none}
    />
  }
}

view BidCard(shown: ShownProject, bid: Bid) {
  live decision = calls.deciding_on(shown.standing)
  var is_naming = false

  <li class="card bid is-{bid.status.name}">
    <div class="bid-top">
      <BidBadge status={bid.status}/>
      if end_of_range(shown, bid) is some(end) { <small class="bid-end">{end}</small> }
      <BidMenu shown={shown} bid={bid}/>
    </div>
    <h3>{bid.contractor.name}</h3>
    if bid.shows_mark {
      <div class="bid-missed">
        <strong>"Missed an addendum"</strong>
        <a href="/projects/{shown.id}/quotes/{bid.contractor_id}/revise">"Revise it"</a>
        <button
          class="link"
          aria-label="I've checked it for {bid.contractor.name}"
          on.click={await Server.quotes.confirm_checked(@decision.seen, bid.contractor_id)}
        >
          "I've checked it"
        </button>
      </div>
    }
    <p class="bid-total">{dollars(bid.total)}</p>
    <p class="muted bid-label">
      <a href="/projects/{shown.id}/quotes/{bid.contractor_id}">{bid.label}</a>" by {bid.priced_by}"
    </p>
    if bid.status is :bidding {
      <button
        class="small bid-win"
        aria-label="Mark {bid.contractor.name} as the winner"
        on.click={@is_naming = true}
      >
        <Icon name={icons.trophy}/>"Mark as winner"
      </button>
    }
    if @is_naming {
      <WinnerDialog
        seen={@decision.seen}
        winner={bid}
        bids={shown.bids}
        on.close={@is_naming = false}
      />
    }
  </li>
}

// Says which end of the project's range this quote is at, if the ends differ.
fn end_of_range(shown: ShownProject, bid: Bid) -> Text? {
  range = try shown.range
  if not bid.is_open or range.low == range.high { return none }
  if bid.total == range.low { "Lowest" } else if bid.total == range.high { "Highest" } else { none }
}

view BidMenu(shown: ShownProject, bid: Bid) {
  live decision = calls.deciding_on(shown.standing)
  live is_withdrawn = bid.status is :withdrawn
  var is_moving = false

  <menus.Menu class="ghost icon small" aria-label="More for {bid.contractor.name}">
    view label() { <Icon name={icons.ellipsis}/> }
    <menus.MenuLink href="/projects/{shown.id}/quotes/{bid.contractor_id}">
      "View or print"
    </menus.MenuLink>
    if bid.is_open {
      <menus.MenuLink href="/projects/{shown.id}/quotes/{bid.contractor_id}/revise">
        "Revise"
      </menus.MenuLink>
    }
    if shown.stage is :bidding {
      <menus.MenuLink href="/projects/{shown.id}/new-quote?like={bid.contractor_id}">
        "Copy for a rival"
      </menus.MenuLink>
      <menus.MenuItem on.click={@is_moving = true}>"Move to another project"</menus.MenuItem>
      <menus.MenuItem
        on.click={Server.quotes.set_withdrawn(@decision.seen, bid.contractor_id, not @is_withdrawn)}
      >
        if @is_withdrawn { "Restore" } else { "Withdraw" }
      </menus.MenuItem>
    }
  </menus.Menu>
  if @is_moving {
    <MoveDialog seen={@decision.seen} bid={copy bid} on.close={@is_moving = false}/>
  }
}
