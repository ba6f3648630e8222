// The dialogs that record a decision. Each is given `seen` by the view that shows the project.
import calls { Seen }
import ../../src/bids { Bid }
import ../../src/decisions
import ../../src/project { Standing }
import ../../src/projects { ShownProject }
import ../../src/sale { LossReason }
import ../../src/undoing
import ./labels { dollars, reason_label }
import ./layout { Field, FormButtons, FormDialog }
import ./project_forms { OrderedTwins }
import ./today

pub view WinnerDialog(seen: Seen<Standing>, winner: Bid, bids: List<Bid>, on.close) {
  live rivals = bids.filter(bid => bid.is_open and bid.contractor_id != winner.contractor_id)

  <FormDialog title="Did {winner.contractor.name} win the job?" on.close={on.close()}>
    <form
      on.submit={
        await Server.decisions.name_winner(seen, winner.contractor_id, form)
        on.close()
      }
    >
      if winner.status is not :bidding {
        <p class="alert warning">
          "This quote is no longer out to bid. The history says what happened."
        </p>
      } else if not @rivals.is_empty() {
        <div>
          <p>
            "That closes {@rivals.size.with_noun("rival quote", "rival quotes")}, and only a sales manager can reopen the bidding."
          </p>
          <ul class="list">
            for rival in @rivals {
              <li><div>{rival.contractor.name}</div>{dollars(rival.total)}</li>
            }
          </ul>
        </div>
      }
      <Field
        label="Call for the order on"
        name="next_call"
        type="date"
        value={today.date}
        min={today.date}
        required
      />
      <FormButtons submit="Name the winner" on.cancel={on.close()}/>
    </form>
  </FormDialog>
}

pub view OrderDialog(seen: Seen<Standing>, winner: Bid, on.close) {
  <FormDialog title="Order from {winner.contractor.name}" on.close={on.close()}>
    <form
      on.submit={
        await Server.decisions.record_order(seen, form)
        on.close()
      }
    >
      <p class="muted">"We quoted {dollars(winner.total)} on {winner.label}."</p>
      <Field label="PO number" name="po_number" required autofocus autocomplete="off"/>
      <div class="pair">
        <Field
          label="Amount in dollars"
          name="amount"
          inputmode="decimal"
          value={winner.total}
          required
        />
        <Field
          label="Order date"
          name="date"
          type="date"
          value={today.date}
          max={today.date}
          required
        />
      </div>
      if winner.status is not :won {
        <p class="alert warning">
          "This quote is no longer waiting for an order. The history says what happened."
        </p>
      }
      <FormButtons
        submit="Save order"
        is_disabled={winner.status is not :won}
        on.cancel={on.close()}
      />
    </form>
  </FormDialog>
}

pub view LossDialog(seen: Seen<Standing>, has_winner: Bool, is_overtaken: Bool, on.close) {
  <FormDialog title="Close with no order" on.close={on.close()}>
    <form
      on.submit={
        await Server.decisions.record_loss(seen, form)
        on.close()
      }
    >
      <p class="muted">
        "The project leaves the forecast and the follow-up list."
        if not has_winner {
          " If it's a duplicate of one that's out to bid, merge it instead, so that its bidders are kept."
        }
      </p>
      <label>
        "What happened"
        <select name="reason">
          for reason in LossReason.all if not (has_winner and reason is :unquoted_winner) {
            <option value={reason.name}>{reason_label(reason)}</option>
          }
        </select>
      </label>
      <div><label>"Anything to add" <textarea name="note"></textarea></label></div>
      if is_overtaken { <Overtaken/> }
      <FormButtons submit="Close the project" is_disabled={is_overtaken} on.cancel={on.close()}/>
    </form>
  </FormDialog>
}

pub view TakeBackDialog(
  seen: Seen<Standing>,
  shown: ShownProject,
  title: Str,
  is_duplicate: Bool,
  is_overtaken: Bool,
  on.close,
) {
  <FormDialog title={title} on.close={on.close()}>
    <form
      on.submit={
        await Server.decisions.take_back(seen, form)
        on.close()
      }
    >
      <p class="muted">"This takes back the latest decision. Both stay in the history."</p>
      if is_duplicate {
        <p>"Any quotes that a merge moved stay on the other project, until you move them back."</p>
      }
      <OrderedTwins
        project_id={shown.id}
        name={shown.details.name}
        location={shown.details.location}
      />
      <div><label>"Why" <textarea name="why" required autofocus></textarea></label></div>
      if is_overtaken { <Overtaken/> }
      <FormButtons submit="Take it back" is_disabled={is_overtaken} on.cancel={on.close()}/>
    </form>
  </FormDialog>
}

pub view UndoDialog(seen: Seen<Standing>, project_id: Text, number: Int, on.close) {
  live answer = Server.undoing.why_not(project_id, number)
  live refusal: Text? = @answer else none

  <FormDialog title="Undo addendum {number}" on.close={on.close()}>
    <form
      on.submit={
        await Server.undoing.undo_addendum(seen, number, form)
        on.close()
      }
    >
      <p class="muted">
        "Each quote that it changed goes back to the lines that it had just before, as a new revision. The other quotes stay as they are."
      </p>
      <div><label>"Reason" <textarea name="reason" required autofocus></textarea></label></div>
      if @refusal is some(why) { <p class="alert warning" role="status">{why}</p> }
      <FormButtons submit="Undo it" is_disabled={@refusal is not none} on.cancel={on.close()}/>
    </form>
  </FormDialog>
}

view Overtaken() {
  <p class="alert warning">
    "Someone has made another decision since you opened this. The history says what happened."
  </p>
}
