// The contractors, and how to reach them.
import fields
import icons { Icon }
import extra/data_table { DataTable }
import ../../src/contractors { ListedContractor, TrackRecord }
import ./contractor_forms { ContractorEditor, NewContractorDialog }
import ./layout { Shell }

data Row {
  id: Text,
  name: Text,
  contact: Text,
  phone: Text,
  email: Text,
  quoted: Int,
  won: Int,
  ordered: Int,
}

Row is fields.Fields

fn Row.new(listed: ListedContractor, record: TrackRecord) -> Row {
  details = listed.details
  Row {
    id: listed.id,
    name: details.name,
    contact: details.contact,
    phone: details.phone,
    email: details.email.map(address => Text("{address}")) else "",
    quoted: record.quoted,
    won: record.won,
    ordered: record.ordered,
  }
}

view ContractorsScreen() at "/contractors" in Shell {
  live everyone = await Server.contractors.list()
  live records = await Server.contractors.track_records()
  live columns = [
    data_table.column("name", "Company", cell_class: "wrap"),
    data_table.column("contact", "Contact"),
    data_table.column("phone", "Phone", sortable: false),
    data_table.column("email", "Email"),
    data_table.column("quoted", "Quoted"),
    data_table.column("won", "Won"),
    data_table.column("ordered", "Ordered"),
    data_table.actions_column("Edit"),
  ]
  live table = data_table.table(
    @everyone.map(listed => Row(listed, @records.get(listed.id) else TrackRecord {})),
    row => row.id,
    @columns,
    default_sort: "name",
  )
  var is_adding = false
  var edited_id: Text? = none

  <title>"Contractors"</title>
  <header>
    <hgroup>
      <h1>"Contractors"</h1>
      <p>"Everyone who asks us for prices, and how often that ends in an order."</p>
    </hgroup>
    <button class="primary" on.click={@is_adding = true}>
      <Icon name={icons.plus}/>"New contractor"
    </button>
  </header>
  <DataTable table={@table} label="Contractors" empty="There are no contractors yet.">
    view cell(row, field) {
      match field {
        "name" => <strong>{row.name}</strong>
        "actions" => <button
          class="ghost icon small"
          aria-label="Edit {row.name}"
          on.click={@edited_id = row.id}
        >
          <Icon name={icons.pencil}/>
        </button>
        else => "{@table.cell_text(row, field)}"
      }
    }
  </DataTable>
  if @is_adding { <NewContractorDialog on.close={@is_adding = false}/> }
  if @everyone.first_where(listed => listed.id == @edited_id) is some(edited) {
    <ContractorEditor listed={edited} on.close={@edited_id = none}/>
  }
}
