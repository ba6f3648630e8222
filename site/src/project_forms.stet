// The dialogs that add a project and edit its details.
import calls
import editing { Draft }
import locale
import router
import ../../src/duplicates
import ../../src/project { ProjectDetails }
import ../../src/projects { ShownProject }
import ./labels { stage_label }
import ./layout { Field, FormButtons, FormDialog }
import ../../src/texts { ShortText }

pub view NewProjectDialog(on.close) {
  var draft = Draft<ProjectDetails>.blank()

  <FormDialog title="Add a project" on.close={on.close()}>
    <form
      edits={edit @draft}
      key="new project"
      on.submit={
        id = await Server.projects.add(form)
        router.push("/projects/{id}")
      }
    >
      <ProjectFields draft={edit @draft}/>
      <Lookalikes name={@draft.name.value() else ""} location={@draft.location.value() else ""}/>
      <FormButtons submit="Add project" on.cancel={on.close()}/>
    </form>
  </FormDialog>
}

pub view ProjectEditor(shown: ShownProject, on.close) {
  var draft = Draft.of(shown.details)

  <FormDialog title="Edit the project" on.close={on.close()}>
    <form
      edits={edit @draft}
      key={shown.id}
      on.submit={
        await Server.projects.update(shown.id, form)
        on.close()
      }
    >
      <ProjectFields draft={edit @draft}/>
      <OrderedTwins
        project_id={shown.id}
        name={@draft.name.value() else ""}
        location={@draft.location.value() else ""}
      />
      <FormButtons submit="Save" on.cancel={on.close()}/>
    </form>
  </FormDialog>
}

view ProjectFields(edit draft: Draft<ProjectDetails>) {
  <Field label="Project name" value={edit @draft.name} required autofocus autocomplete="off"/>
  <Field label="Address or town" value={edit @draft.location} autocomplete="off"/>
  <div class="pair">
    <Field label="Bids are due" type="date" value={edit @draft.bid_date} required/>
    <Field label="Order expected (optional)" type="date" value={edit @draft.order_expected}/>
  </div>
  <div>
    <label>
      "Notes"
      <textarea
        value={edit @draft.notes}
        placeholder="Engineer, spec section, competitors"
      ></textarea>
    </label>
  </div>
}

view Lookalikes(name: ShortText, location: ShortText) {
  live latest = Server.duplicates.lookalikes(name, location)

  // The last answer stays while the next is fetched, so the list doesn't blink at each key.
  live found = calls.keep_previous(@latest)

  others = @found.value else return

  if others.is_empty() { return }
  <div class="lookalikes" role="status">
    <strong>"Is it one of these? If so, open it, so that it's counted once."</strong>
    for other in others {
      <div class="titled">
        <a href="/projects/{other.id}">{other.name}</a>
        <small>
          "{stage_label(other.stage)} · "
          if not other.location.is_blank() { "{other.location} · " }
          "bids due {locale.date(other.bid_date)}"
        </small>
      </div>
    }
  </div>
}

// It's only a warning, since a building may come up for bids again.
pub view OrderedTwins(project_id: Text, name: ShortText, location: ShortText) {
  live latest = Server.duplicates.ordered_twins(project_id, name, location)
  live found = calls.keep_previous(@latest)

  if @found.value is some(twins) and not twins.is_empty() {
    <div class="lookalikes ordered-twins" role="status">
      <strong>"Another project with this name and address already has its order."</strong>
      <ul>
        for twin in twins {
          <li>"{twin.name}, with bids due {locale.date(twin.bid_date)}"</li>
        }
      </ul>
    </div>
  }
}
