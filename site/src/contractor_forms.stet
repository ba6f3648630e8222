// The dialogs that add a contractor and edit one.
import editing { Draft }
import ../../src/contractor { ContractorDetails }
import ../../src/contractors { ListedContractor }
import ./layout { Field, FormButtons, FormDialog }

// `on.add` is given the new contractor's id.
pub view NewContractorDialog(on.add: Text, on.close) {
  var draft = Draft<ContractorDetails>.blank()

  <FormDialog title="Add a contractor" on.close={on.close()}>
    <form
      edits={edit @draft}
      key="new contractor"
      on.submit={
        id = await Server.contractors.add(form)
        await on.add(id)
        on.close()
      }
    >
      <ContractorFields draft={edit @draft}/>
      <FormButtons submit="Add contractor" on.cancel={on.close()}/>
    </form>
  </FormDialog>
}

pub view ContractorEditor(listed: ListedContractor, on.close) {
  var draft = Draft.of(listed.details)

  <FormDialog title="Edit a contractor" on.close={on.close()}>
    <form
      edits={edit @draft}
      key={listed.id}
      on.submit={
        await Server.contractors.update(listed.id, form)
        on.close()
      }
    >
      <ContractorFields draft={edit @draft}/>
      <FormButtons submit="Save" on.cancel={on.close()}/>
    </form>
  </FormDialog>
}

view ContractorFields(edit draft: Draft<ContractorDetails>) {
  <Field label="Company name" value={edit @draft.name} required autofocus autocomplete="off"/>
  <Field label="Who to ask for" value={edit @draft.contact} autocomplete="off"/>
  <div class="pair">
    <Field label="Phone number" type="tel" value={edit @draft.phone} autocomplete="off"/>
    <Field label="Email address" type="email" value={edit @draft.email} autocomplete="off"/>
  </div>
}
