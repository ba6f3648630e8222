// The screen that writes an addendum, shows what it would do to the totals, and then issues it.
import calls { Seen }
import drafts
import editing { Draft }
import fields
import icons { Icon }
import router
import text_search
import extra/data_table
import widgets/combobox
import ../../share/comparison { PartPrices }
import ../../share/pricing { Description, PartNumber, Price }
import ../../src/addenda { Preview }
import ../../src/addendum { Addendum, Change }
import ../../src/projects { ShownProject }
import ./labels { dollar_range, dollars }
import ./layout { CancelButton, Field, Shell }
import ./price_table
import ./quote_screen { BackToProject }

const max_suggestions = 8

// The button that was pressed.
type Step = preview | issue

view AddendumScreen(id: Text) at "/projects/{id}/addendum" in Shell {
  live shown = await Server.projects.one(id)
  live quoted = price_table.compare(@shown.bids.filter(bid => bid.is_open))
  var draft = Draft<Addendum>.blank().preset((edit new) => add_change(edit new.changes, 0))
  var previewed: (List<Change>, Preview)? = none

  // Totals are only shown beside the changes that they're for.
  live preview: Preview? = if @previewed is some((changes, found))
      and @draft.changes.value() == changes {
    found
  } else {
    none
  }

  fn show_totals(addendum: Addendum) {
    @previewed = none
    found = await Server.addenda.preview(id, addendum)
    @previewed = (addendum.changes, found)
  }

  // Returns whether the addendum was issued.
  fn send(addendum: Addendum, step: Step) -> Bool {
    if step is :issue and @preview is some(seen) {
      // allow(unchecked-edit): no refresh changes this standing, which came with the totals.
      await Server.addenda.issue(Seen.of(seen.standing), addendum) catch e {
        if e.code == "changed_elsewhere" { await show_totals(addendum) }
        fail e
      }

      return true
    }

    await show_totals(addendum)
    false
  }

  <title>"Issue an addendum"</title>
  <hgroup>
    <BackToProject shown={@shown}/>
    <h1>"Issue an addendum"</h1>
    <p>"Its changes are made to every open quote on the project."</p>
  </hgroup>
  if @shown.range is none {
    <p class="alert warning">"This project has no open quote, so it can't take an addendum."</p>
  }
  <form
    class="card quote-form"
    edits={edit @draft}
    key={id}
    on.submit={
      if await send(form) {
        form.reset()
        router.push("/projects/{id}")
      }
    }
  >
    <div>
      <label>
        "Reason"
        <textarea
          value={edit @draft.reason}
          placeholder="What has changed in the plans. This isn't printed on the quotes."
        ></textarea>
      </label>
    </div>
    for i, change in @draft.changes {
      <div class="change">
        // allow(old-index): a suggestion is written to its change as it's picked, with no wait.
        <ChangeFields change={edit @draft.changes[i]} number={i + 1} quoted={@quoted}/>
        <button
          type="button"
          class="ghost icon"
          aria-label="Remove change {i + 1}"
          on.click={_ = @draft.changes.remove(i)}
        >
          <Icon name={icons.x}/>
        </button>
      </div>
    }
    <div class="row">
      <button type="button" on.click={add_change(edit @draft.changes, Random.below(1 << 50))}>
        <Icon name={icons.plus}/>"Add a change"
      </button>
      <button class="end" class.primary={@preview is none} name="step" value="preview">
        "Show the totals"
      </button>
    </div>
    if @preview is some(found) { <Totals preview={found}/> }
    <drafts.Autosave name="addendum"/>
    <footer>
      <CancelButton project_id={id}/>
      if @preview is not none {
        <button class="primary" name="step" value="issue">"Save addendum"</button>
      }
    </footer>
  </form>
}

// A new change starts as a repricing, with its price blank.
fn add_change(edit changes: Draft<List<Change>>, id: Int) {
  edit added = changes.add()
  added.id.set(id)
  added.kind.set(:reprice(0))
  editing.enter(edit added.kind.reprice, "")
}

view ChangeFields(edit change: Draft<Change>, number: Int, quoted: List<PartPrices>) {
  <fieldset class="change-fields" aria-label="Change {number}">
    <div>
      <label>
        "Change"
        <select aria-label="Kind {number}" value={edit @change.kind}>
          <option value="reprice">"Reprice"</option>
          <option value="add">"Add"</option>
          <option value="remove">"Remove"</option>
          <option value="substitute">"Substitute"</option>
        </select>
      </label>
    </div>
    <PartField label="Part" number={number} part={edit @change.part} quoted={quoted}/>
    if @change.kind.reprice.is_on() {
      <PriceField number={number} price={edit @change.kind.reprice}/>
    } else if @change.kind.add.is_on() {
      <DescriptionField number={number} description={edit @change.kind.add.description}/>
      <Field
        label="Quantity"
        aria-label="Quantity {number}"
        inputmode="numeric"
        value={edit @change.kind.add.quantity}
      />
      <PriceField number={number} price={edit @change.kind.add.unit_price}/>
    } else if @change.kind.substitute.is_on() {
      <PartField
        label="New part"
        number={number}
        part={edit @change.kind.substitute.part}
        quoted={quoted}
      />
      <DescriptionField number={number} description={edit @change.kind.substitute.description}/>
      <PriceField number={number} price={edit @change.kind.substitute.unit_price}/>
    }
  </fieldset>
}

// This suggests the parts that are on the open quotes.
view PartField(label: Str, number: Int, edit part: Draft<PartNumber>, quoted: List<PartPrices>) {
  var typed = ""
  live matching = if @typed.is_blank() {
    []
  } else {
    quoted.filter(it => text_search.contains("{it.part} {it.description}", @typed))
  }

  <div>
    <label>
      {label}
      <combobox.Combobox
        aria-label="{label} {number}"
        form-part={edit @part}
        text={@part.text()}
        options={@matching.first_items(max_suggestions).list()}
        no_options=""
        popup_class="part-options"
        on.input={
          @typed = value
          editing.enter(edit @part, value)
        }
        on.pick={
          @typed = ""
          editing.enter(edit @part, value.part)
        }
      >
        view row(found) {
          <div class="titled"><span>{found.part}</span><small>{found.description}</small></div>
        }
      </combobox.Combobox>
    </label>
  </div>
}

view DescriptionField(number: Int, edit description: Draft<Description>) {
  <Field label="Description" aria-label="Description {number}" value={edit @description}/>
}

view PriceField(number: Int, edit price: Draft<Price>) {
  <Field
    label="Unit price"
    aria-label="Unit price {number}"
    inputmode="decimal"
    value={edit @price}
  />
}

data Row { contractor: Text, before: Text, after: Text, revision: Text }

Row is fields.Fields

view Totals(preview: Preview) {
  live rows = preview.totals.map(it => Row {
    contractor: it.contractor,
    before: dollars(it.before),
    after: dollars(it.after),
    revision: if it.is_revised { "New revision" } else { "Unchanged" },
  })

  live columns = [
    data_table.column("contractor", "Contractor", sortable: false, cell_class: "wrap"),
    data_table.column("before", "Before", sortable: false, numeric: true),
    data_table.column("after", "After", sortable: false, numeric: true),
    data_table.column("revision", "Quote", sortable: false),
  ]
  live table = data_table.table(@rows, row => row.contractor, @columns, is_paged: false)

  <data_table.Table table={@table} label="Totals before and after"/>
  <dl class="stats ranges" role="status">
    <div><dt>"The project's range before"</dt><dd>{dollar_range(preview.before)}</dd></div>
    <div><dt>"The project's range after"</dt><dd>{dollar_range(preview.after)}</dd></div>
  </dl>
}
