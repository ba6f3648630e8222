// The screen that revises a quote by hand.
import drafts
import editing { Draft }
import router
import ../../src/bids { Bid }
import ../../src/projects
import ../../src/quotes
import ./layout { CancelButton, Shell }
import ./offer_fields { OfferFields }
import ./quote_screen { BackToProject, NoSuchQuote }

view ReviseScreen(
  id: Text,
  contractor_id: Text,
) at "/projects/{id}/quotes/{contractor_id}/revise" in Shell {
  live shown = await Server.projects.one(id)

  <title>"Revise a quote"</title>
  if @shown.bids.first_where(it => it.contractor_id == contractor_id) is some(bid) {
    <hgroup>
      <BackToProject shown={@shown}/><h1>"Revise {bid.label} for {bid.contractor.name}"</h1>
    </hgroup>
    if not bid.is_open {
      <p class="alert warning">"This quote is no longer open, so it can't be revised."</p>
    }
    if bid.shows_mark {
      <p class="alert warning">
        "This quote missed an addendum. Saving a revision clears that mark."
      </p>
    }
    <RevisionForm
      project_id={@shown.id}
      bid={bid}
      rivals={@shown.bids.filter(it => it.contractor_id != contractor_id)}
    />
  } else {
    <NoSuchQuote shown={@shown}/>
  }
}

view RevisionForm(project_id: Text, bid: Bid, rivals: List<Bid>) {
  var draft = Draft.of(bid.offer)

  <form
    class="card quote-form"
    edits={edit @draft}
    key={bid.contractor_id}
    on.submit={
      await Server.quotes.revise(project_id, bid.contractor_id, form)
      router.push("/projects/{project_id}")
    }
  >
    <OfferFields lines={edit @draft.lines} terms={edit @draft.terms} rivals={rivals}/>
    <drafts.Autosave name="revision"/>
    <footer>
      <CancelButton project_id={project_id}/>
      <button class="primary">"Save revision"</button>
    </footer>
  </form>
}
