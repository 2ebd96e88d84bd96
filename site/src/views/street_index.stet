import extra/data_table

import ../rules/index { Entry }
import ../state/desk
import ../state/finder

pub const columns = [
  data_table.column("name", "Street", width: 164),
  data_table.column("squares", "Map", width: 80, searchable: false),
  data_table.column("homes", "Homes", width: 80, numeric: true, searchable: false),
]

pub view StreetIndex() {
  var with_former_names = false
  live entries = index.entries(desk.current, @with_former_names)
  live table = data_table.table(
    @entries,
    entry => "{entry.street} {entry.name}",
    columns,
    default_sort: "name",
    is_paged: false,
  )

  <div class="index">
    <div class="finding">
      <data_table.Search table={@table} label="Find a street"/>
      <label><input type="checkbox" checked={edit @with_former_names}/>"Old names"</label>
    </div>
    <data_table.Table
      table={@table}
      label="Index of streets"
      class="entries"
      cards={false}
      empty="No streets yet. Drag across the map to draw the first."
    >
      view cell(entry, field) {
        if field == "name" {
          <EntryName entry={entry}/>
        } else {
          "{@table.cell_text(entry, field)}"
        }
      }
    </data_table.Table>
  </div>
}

view EntryName(entry: Entry) {
  <button
    class="plain entry"
    class.former={not entry.see.is_empty()}
    on.click={finder.find(entry.street)}
  >
    {entry.name}
  </button>
  if not entry.see.is_empty() { <small>" see {entry.see}"</small> }
}
