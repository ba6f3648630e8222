// The screens that write a new quote and revise one.
import drafts
import editing { Draft }
import router
import text_search
import widgets/combobox { Option }
import ../../share/addenda_so_far
import ../../src/bids { Bid }
import ../../src/contractors { ListedContractor }
import ../../src/projects { ShownProject }
import ../../src/quotes { CopiedQuote, NewOffer }
import ./contractor_forms { NewContractorDialog }
import ./layout { Shell }
import ./offer_fields { OfferFields }
import ./quote_screen { BackToProject, NoSuchQuote }

// Rivals mostly ask for the same parts, so a new quote starts as a copy of the one that `like`
// names, or else of the first that's open.
view NewQuoteScreen(id: Text, like: Text = "") at "/projects/{id}/new-quote" in Shell {
  live shown = await Server.projects.one(id)
  live everyone = await Server.contractors.list()
  live unquoted = @everyone.filter(it => not @shown.bids.any(bid => bid.contractor_id == it.id))

  // These are vars, so that a colleague's change doesn't alter what the form began with. They're
  // only for the preset, since a draft that's continued brings its own.
  var first_addenda = @shown.addenda
  var model: Bid? =
    @shown.bids.first_where(bid => bid.contractor_id == like or (like == "" and bid.is_open))
  var draft = Draft<NewOffer>.blank().preset((edit new) => {
    new.known_addenda.set(@first_addenda)
    if @model is some(rival) {
      new.lines.set(rival.offer.lines)
      new.terms.set(rival.offer.terms)
      new.copied.set(CopiedQuote {
        number: rival.number,
        was_marked: rival.missed_addendum,
        times_missed: rival.times_missed,
      })
    } else {
      new.lines.add().id.set(0)
    }
  })

  var is_adding_contractor = false
  var added_id = ""

  // The page may be behind the server, so this asks afresh. What it says and what the draft then
  // knows come from that one answer, so that no addendum can slip in between them.
  fn tell_of_addenda() {
    latest = await Server.projects.one(id)
    @draft.known_addenda.set(latest.addenda)
    fail latest.addenda.refusal()
  }

  <title>"New quote"</title>
  <hgroup><BackToProject shown={@shown}/><h1>"New quote"</h1></hgroup>
  if @shown.stage is not :bidding {
    <p class="alert warning">
      "This project is no longer out to bid, so it can't take another quote."
    </p>
  }
  <form
    class="card quote-form"
    edits={edit @draft}
    key={id}
    on.submit={
      await Server.quotes.add(@shown.id, form) catch e {
        if e.code == addenda_so_far.refusal_code { await tell_of_addenda() }
        fail e
      }

      router.push("/projects/{@shown.id}")
    }
  >
    <div class="contractor-picker">
      <ContractorPicker choices={@unquoted} initial_id={@added_id} key={@added_id}/>
      <button type="button" class="link" on.click={@is_adding_contractor = true}>
        "New contractor"
      </button>
    </div>
    if @draft.copied.value() is some(copied) {
      if @shown.bids.first_where(bid => bid.number == copied.number) is some(original) {
        <CopyNotice copied={copied} original={original}/>
      } else {
        <MovedCopyNotice copied={copied}/>
      }
    }
    <OfferFields lines={edit @draft.lines} terms={edit @draft.terms} rivals={@shown.bids}/>
    <drafts.Autosave name="new quote"/>
    <footer>
      <button
        type="button"
        on.click={
          form.reset()
          router.push("/projects/{@shown.id}")
        }
      >
        "Cancel"
      </button>
      <button class="primary">"Save quote"</button>
    </footer>
  </form>
  if @is_adding_contractor {
    <NewContractorDialog on.add={@added_id = value} on.close={@is_adding_contractor = false}/>
  }
}

// `original` is the copied quote as it is now.
view CopyNotice(copied: CopiedQuote, original: Bid, has_moved: Bool = false) {
  name = original.contractor.name
  moved = if has_moved { ", which has since moved to another project" } else { "" }

  <p class="muted">"The parts, prices and terms start as a copy of the quote for {name}{moved}."</p>
  if copied.was_marked or original.times_missed > copied.times_missed {
    <p class="alert warning">
      "The quote for {name} missed an addendum, so check this copy's parts and prices."
    </p>
  }
}

view MovedCopyNotice(copied: CopiedQuote) {
  live answer = Server.quotes.by_number(copied.number)

  if @answer is some(some(original)) {
    <CopyNotice copied={copied} original={original} has_moved/>
  }
}

view ContractorPicker(choices: List<ListedContractor>, initial_id: Str) {
  var search = ""
  live options = choices.map(it => Option { value: it.id, label: it.details.name })

  <div>
    <label>
      "Contractor"
      <combobox.SearchableSelect
        name="contractor_id"
        options={@options.filter(it => text_search.contains(it.label, @search))}
        initial={@options.first_where(it => it.value == initial_id)}
        no_options="They're new, or already have a quote here."
        placeholder="Who is asking?"
        on.search={@search = value}
        required
      />
    </label>
  </div>
}

view ReviseScreen(
  id: Text,
  contractor_id: Text,
) at "/projects/{id}/quotes/{contractor_id}/revise" in Shell {
  live shown = await Server.projects.one(id)

  <title>"Revise a quote"</title>
  if @shown.bids.first_where(it => it.contractor_id == contractor_id) is some(bid) {
    <hgroup>
      <BackToProject shown={@shown}/><h1>"Revise {bid.label} for {bid.contractor.name}"</h1>
    </hgroup>
    if not bid.is_open {
      <p class="alert warning">"This quote is no longer open, so it can't be revised."</p>
    }
    if bid.is_marked {
      <p class="alert warning">
        "This quote missed an addendum. Saving a revision clears that mark."
      </p>
    }
    <RevisionForm
      project_id={@shown.id}
      bid={bid}
      rivals={@shown.bids.filter(it => it.contractor_id != contractor_id)}
    />
  } else {
    <NoSuchQuote shown={@shown}/>
  }
}

view RevisionForm(project_id: Text, bid: Bid, rivals: List<Bid>) {
  var draft = Draft.of(bid.offer)

  <form
    class="card quote-form"
    edits={edit @draft}
    key={bid.contractor_id}
    on.submit={
      await Server.quotes.revise(project_id, bid.contractor_id, form)
      router.push("/projects/{project_id}")
    }
  >
    <OfferFields lines={edit @draft.lines} terms={edit @draft.terms} rivals={rivals}/>
    <drafts.Autosave name="revision"/>
    <footer>
      <button
        type="button"
        on.click={
          form.reset()
          router.push("/projects/{project_id}")
        }
      >
        "Cancel"
      </button>
      <button class="primary">"Save revision"</button>
    </footer>
  </form>
}
