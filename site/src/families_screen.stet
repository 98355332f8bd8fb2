// The staff's list of families.
import icons { Icon }
import router
import extra/data_table { DataTable }
import ../../src/families
import ./family_forms { NewFamilyDialog }
import ./layout { Shell }

view FamiliesScreen() at "/families" in Shell {
  live listed = await Server.families.list()
  live columns = [
    data_table.column("family.name", "Family"),
    data_table.column("family.prisoner", "Visiting"),
    data_table.column("family.prison_number", "Number"),
    data_table.column("family.phone", "Phone number", sortable: false),
  ]
  live table = data_table.table(@listed, row => row.id, @columns, default_sort: "family.name")
  var is_adding = false

  <title>"Families"</title>
  <header>
    <hgroup>
      <h1>"Families"</h1>
      <p>"Open a family to invite its relatives, or to tick sessions for them."</p>
    </hgroup>
    <button class="primary" on.click={@is_adding = true}>
      <Icon name={icons.plus}/>
      "Add a family"
    </button>
  </header>
  <DataTable table={@table} label="All families" empty="No families yet.">
    view cell(row, field) {
      match field {
        "family.name" => <a class="row-link" href="/families/{row.id}">{row.family.name}</a>
        else => "{@table.cell_text(row, field)}"
      }
    }
  </DataTable>
  if @is_adding {
    <NewFamilyDialog on.add={router.push("/families/{value}")} on.close={@is_adding = false}/>
  }
}
