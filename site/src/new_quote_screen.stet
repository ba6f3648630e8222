// The screen that writes a new quote.
import drafts
import editing { Draft }
import router
import text_search
import widgets/combobox { Option }
import ../../share/addenda_so_far { AddendaSoFar }
import ../../src/bids { Bid }
import ../../src/contractors { ListedContractor }
import ../../src/projects { ShownProject }
import ../../src/quotes { CopiedQuote, NewOffer }
import ./contractor_forms { NewContractorDialog }
import ./copy_notice { CopyNotice }
import ./layout { CancelButton, Shell }
import ./offer_fields { OfferFields }
import ./quote_screen { BackToProject }

view NewQuoteScreen(id: Text, like: Text = "") at "/projects/{id}/new-quote" in Shell {
  live shown = await Server.projects.one(id)
  live everyone = await Server.contractors.list()
  live unquoted = @everyone.filter(it => not @shown.bids.any(bid => bid.contractor_id == it.id))
  var is_adding_contractor = false
  var added_id = ""

  <title>"New quote"</title>
  <hgroup><BackToProject shown={@shown}/><h1>"New quote"</h1></hgroup>
  if @shown.stage is not :bidding {
    <p class="alert warning">
      "This project is no longer out to bid, so it can't take another quote."
    </p>
  }
  <NewQuoteForm shown={@shown} like={like}>
    <div class="contractor-picker">
      <ContractorPicker choices={@unquoted} initial_id={@added_id} key={@added_id}/>
      <button type="button" class="link" on.click={@is_adding_contractor = true}>
        "New contractor"
      </button>
    </div>
  </NewQuoteForm>
  if @is_adding_contractor {
    <NewContractorDialog on.add={@added_id = value} on.close={@is_adding_contractor = false}/>
  }
}

// `children` has the field for the contractor.
view NewQuoteForm(shown: ShownProject, like: Str, children: view()) {
  // These are vars, so that a colleague's change doesn't alter what the form began with. They're
  // only for the preset, since a draft that's continued brings its own.
  var first_addenda = shown.addenda
  var original = quote_to_copy(shown.bids, like)
  var draft =
    Draft<NewOffer>.blank().preset((edit new) => begin(edit new, @first_addenda, @original))

  // The page may be behind the server, so this asks afresh. What it says and what the draft then
  // knows come from that one answer, so that no addendum can slip in between them.
  fn tell_of_addenda() {
    latest = await Server.projects.one(shown.id)
    @draft.known_addenda.set(latest.addenda)
    fail latest.addenda.refusal()
  }

  <form
    class="card quote-form"
    edits={edit @draft}
    key={shown.id}
    on.submit={
      await Server.quotes.add(shown.id, form) catch e {
        if e.code == addenda_so_far.refusal_code { await tell_of_addenda() }
        fail e
      }

      router.push("/projects/{shown.id}")
    }
  >
    children()
    if @draft.copied.value() is some(copied) { <CopyNotice copied={copied} bids={shown.bids}/> }
    <OfferFields lines={edit @draft.lines} terms={edit @draft.terms} rivals={shown.bids}/>
    <drafts.Autosave name="new quote"/>
    <footer>
      <CancelButton project_id={shown.id}/>
      <button class="primary">"Save quote"</button>
    </footer>
  </form>
}

// Rivals mostly ask for the same parts, so a new quote starts as a copy of the one for the
// contractor whose id is `like`, or else of the first that's open.
fn quote_to_copy(bids: [Bid], like: Str) -> Bid? {
  bids.first_where(bid => bid.contractor_id == like or (like == "" and bid.is_open))
}

// With no quote to copy, the form starts with one blank line.
fn begin(edit new: Draft<NewOffer>, addenda: AddendaSoFar, original: Bid?) {
  new.known_addenda.set(addenda)
  if original is some(rival) {
    new.lines.set(rival.offer.lines)
    new.terms.set(rival.offer.terms)
    new.copied.set(CopiedQuote {
      number: rival.number,
      was_marked: rival.missed_addendum,
      times_missed: rival.times_missed,
    })
  } else {
    new.lines.add().id.set(0)
  }
}

view ContractorPicker(choices: List<ListedContractor>, initial_id: Str) {
  var search = ""
  live options = choices.map(it => Option { value: it.id, label: it.details.name })

  <div>
    <label>
      "Contractor"
      <combobox.SearchableSelect
        name="contractor_id"
        options={@options.filter(it => text_search.contains(it.label, @search))}
        initial={@options.first_where(it => it.value == initial_id)}
        no_options="They're new, or already have a quote here."
        placeholder="Who is asking?"
        on.search={@search = value}
        required
      />
    </label>
  </div>
}
