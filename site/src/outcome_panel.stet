// Where a project stands, and the decisions that can come next.
import calls
import locale
import ../../src/bids { Bid }
import ../../src/projects { ShownProject }
import ../../src/sale { Outcome }
import ./decision_forms { LossDialog, OrderDialog, TakeBackDialog }
import ./labels { dollar_range, dollars, reason_label }
import ./move_dialog { MoveDialog }

// A dialog stays with the contractor or the outcome that it was opened for. `deciding_on` only
// stops one press after a colleague's decision, and the next would be about something else.
type Question = order(contractor_id: Text) | loss(Outcome) | merge | take_back(Outcome)

pub view OutcomePanel(shown: ShownProject, is_manager: Bool) {
  live decision = calls.deciding_on(shown.standing)
  live winner: Bid? = shown.bids.first_where(bid => bid.status is :won | :ordered | :no_order)
  var asking: Question? = none

  <div class="outcome is-{shown.stage.name}">
    <div class="outcome-text">
      <Summary shown={shown} winner_name={@winner?.contractor.name else ""}/>
    </div>
    <div class="row">
      if is_manager and shown.stage is not :bidding {
        <button on.click={@asking = :take_back(shown.outcome)}>
          {take_back_label(shown.outcome)}
        </button>
      }
      if shown.stage is :bidding {
        <button on.click={@asking = :merge}>"It's a duplicate"</button>
      }
      if shown.stage is :bidding | :awarded {
        <button on.click={@asking = :loss(shown.outcome)}>"No order is coming"</button>
      }
      if shown.stage is :awarded and @winner is some(bid) {
        <button class="primary" on.click={@asking = :order(bid.contractor_id)}>
          "Record the order"
        </button>
      }
    </div>
  </div>
  match @asking {
    some(:order(contractor_id)) => {
      if shown.bids.first_where(it => it.contractor_id == contractor_id) is some(bid) {
        <OrderDialog seen={@decision.seen} winner={bid} on.close={@asking = none}/>
      }
    }
    some(:loss(outcome)) => <LossDialog
      seen={@decision.seen}
      has_winner={outcome is :awarded(_)}
      is_overtaken={outcome != shown.outcome}
      on.close={@asking = none}
    />
    some(:take_back(outcome)) => <TakeBackDialog
      seen={@decision.seen}
      shown={shown}
      title={take_back_label(outcome)}
      is_duplicate={outcome is :lost(none, :duplicate)}
      is_overtaken={outcome != shown.outcome}
      on.close={@asking = none}
    />
    some(:merge) => <MoveDialog seen={@decision.seen} on.close={@asking = none}/>
    none => {}
  }
}

fn take_back_label(outcome: Outcome) -> Str {
  match outcome {
    :bidding | :awarded(_) => "Reopen the bidding"
    :ordered(_, _) => "Cancel the order"
    :lost(_, _) => "Reopen the project"
  }
}

view Summary(shown: ShownProject, winner_name: Str) {
  live worth = shown.range.map(range => dollar_range(range)) else ""

  match shown.outcome {
    :bidding if shown.range is none => {
      <strong>"No open quotes"</strong>
      <p>"The project isn't counted or chased until it has one."</p>
    }
    :bidding => {
      <strong>"Worth {@worth}"</strong>
      <p>"There's no winner yet. Only one of these quotes can become the order."</p>
    }
    :awarded(_) => {
      <strong>"{winner_name} won the job"</strong>
      <p>"Only their quote, for {@worth}, is counted and chased."</p>
    }
    :ordered(_, order) => {
      <strong>"{winner_name} ordered {dollars(order.amount)}"</strong>
      <p>"Order {order.po_number}, dated {locale.date(order.date)}."</p>
    }
    :lost(_, reason) => {
      <strong>"Closed with no order"</strong>
      <p>"{reason_label(reason)}."</p>
    }
  }
}
