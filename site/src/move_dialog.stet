// The dialog that moves one quote to another project, or all of them.
import calls { Seen }
import router
import text_search
import widgets/combobox { Option }
import ../../src/bids { Bid }
import ../../src/duplicates
import ../../src/project { Standing }
import ../../src/projects { ListedProject }
import ./layout { FormButtons, FormDialog }

// With no `bid`, the whole project is merged into the other.
pub view MoveDialog(seen: Seen<Standing>, bid: Bid? = none, on.close) {
  live listed = Server.projects.list()
  var search = ""
  live options = @listed.map(all => targets(all, seen.value.project_id, @search))
  live title =
    bid.map(it => Text("Move the quote for {it.contractor.name}")) else "Merge a duplicate"

  action send(target_id: Text) {
    skip if running

    if bid is some(moved) {
      await Server.duplicates.move_quote(seen, moved.contractor_id, target_id)
    } else {
      await Server.duplicates.merge(seen, target_id)
      router.push("/projects/{target_id}")
    }
  }

  <FormDialog title={@title} on.close={on.close()}>
    <form on.submit={send(form)}>
      if bid is none {
        <p class="muted">
          "This project is closed, and its quotes move to the other. A contractor who was quoted on both keeps the quote that's already there."
        </p>
      }
      <div>
        <label>
          "The other project"
          <combobox.SearchableSelect
            name="target_id"
            options={@options}
            no_options="No such project is out to bid."
            on.search={@search = value}
            required
          />
        </label>
      </div>
      <FormButtons
        submit={if bid is none { "Merge into it" } else { "Move the quote" }}
        on.cancel={on.close()}
      />
    </form>
  </FormDialog>
}

fn targets(all: [ListedProject], own_id: Str, search: Str) -> List<Option> {
  all
    .filter(it => it.stage is :bidding and it.id != own_id)
    .map(it => Option {
      value: it.id,
      label: if it.location.is_blank() { it.name } else { "{it.name}, {it.location}" },
    })
    .filter(option => text_search.contains(option.label, search))
}
