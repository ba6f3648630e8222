// The dialogs that add a project and edit its details.
import editing { Draft }
import router
import ../../src/project { ProjectDetails }
import ../../src/projects { ShownProject }
import ./layout { Field, FormButtons, FormDialog }

pub view NewProjectDialog(on.close) {
  var draft = Draft<ProjectDetails>.blank()

  <FormDialog title="Add a project" on.close={on.close()}>
    <form
      edits={edit @draft}
      key="new project"
      on.submit={
        id = await Server.projects.add(form)
        router.push("/projects/{id}")
      }
    >
      <ProjectFields draft={edit @draft}/>
      <FormButtons submit="Add project" on.cancel={on.close()}/>
    </form>
  </FormDialog>
}

pub view ProjectEditor(shown: ShownProject, on.close) {
  var draft = Draft.of(shown.details)

  <FormDialog title="Edit the project" on.close={on.close()}>
    <form
      edits={edit @draft}
      key={shown.id}
      on.submit={
        await Server.projects.update(shown.id, form)
        on.close()
      }
    >
      <ProjectFields draft={edit @draft}/>
      <FormButtons submit="Save" on.cancel={on.close()}/>
    </form>
  </FormDialog>
}

view ProjectFields(edit draft: Draft<ProjectDetails>) {
  <Field label="Project name" value={edit @draft.name} required autofocus autocomplete="off"/>
  <Field label="Address or town" value={edit @draft.location} autocomplete="off"/>
  <div class="pair">
    <Field label="Bids are due" type="date" value={edit @draft.bid_date} required/>
    <Field label="Order expected (optional)" type="date" value={edit @draft.order_expected}/>
  </div>
  <div>
    <label>
      "Notes"
      <textarea
        value={edit @draft.notes}
        placeholder="Engineer, spec section, competitors"
      ></textarea>
    </label>
  </div>
}
