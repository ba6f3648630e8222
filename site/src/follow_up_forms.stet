// A follow-up's buttons, and the dialogs that they open.
import editing { Draft }
import icons { Icon }
import widgets/toasts
import ../../src/follow_ups { Contact, FollowUp }
import ./layout { Field, FormButtons, FormDialog }
import ./today

pub view FollowUpButtons(due: FollowUp) {
  var is_logging = false
  var is_replanning = false

  <div class="row">
    <button
      class="small"
      aria-label="Log a call about {due.project_name}"
      on.click={@is_logging = true}
    >
      <Icon name={icons.phone}/>"Log a call"
    </button>
    <button
      class="ghost small"
      aria-label="Reschedule or hand over {due.project_name}"
      on.click={@is_replanning = true}
    >
      "Reschedule or hand over"
    </button>
  </div>
  if @is_logging { <CallDialog due={due} on.close={@is_logging = false}/> }
  if @is_replanning {
    <PlanDialog due={due} on.close={@is_replanning = false}/>
  }
}

view CallDialog(due: FollowUp, on.close) {
  // These stay as they were when the dialog opened. If they narrowed to a winner meanwhile, a note
  // about a rival would be saved under the winner's name.
  var contacts: List<Contact> = due.contacts

  <FormDialog title="Call about {due.project_name}" on.close={on.close()}>
    // allow(unchecked-edit): the date is only a suggestion, and the latest call should set it.
    <form
      on.submit={
        await Server.follow_ups.log_call(due.project_id, form)
        toasts.show("The call is logged.", kind: :success)
        on.close()
      }
    >
      <label>
        "Who you called"
        <select name="contractor_id">
          for contact in @contacts {
            <option value={contact.contractor_id}>{contact.contractor.name}</option>
          }
        </select>
      </label>
      <div><label>"What they said" <textarea name="note" autofocus></textarea></label></div>
      <Field
        label="Call again on"
        name="next_call"
        type="date"
        value={today.date.plus_days(7)}
        min={today.date}
        required
      />
      <FormButtons submit="Save call" on.cancel={on.close()}/>
    </form>
  </FormDialog>
}

view PlanDialog(due: FollowUp, on.close) {
  live colleagues = Server.follow_ups.colleagues()
  var draft = Draft.of(due.plan)

  <FormDialog title="Follow up on {due.project_name}" on.close={on.close()}>
    <form
      edits={edit @draft}
      key={due.project_id}
      on.submit={
        await Server.follow_ups.replan(due.project_id, form)
        on.close()
      }
    >
      <label>
        "Who calls"
        <select value={edit @draft.chaser_id}>
          // They may have left, and so not be among the colleagues.
          <option value={due.plan.chaser_id}>{due.chaser}</option>
          for colleague in (@colleagues else []) if colleague.id != due.plan.chaser_id {
            <option value={colleague.id}>{colleague.name}</option>
          }
        </select>
      </label>
      <Field label="Next call" type="date" value={edit @draft.next_call} required/>
      <FormButtons submit="Save" on.cancel={on.close()}/>
    </form>
  </FormDialog>
}
