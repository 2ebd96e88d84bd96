import extra/data_table

import ../rules/directory
import ../rules/grid
import ../rules/index { Entry }
import ../rules/spelling
import ../state/desk
import ../state/finder

pub const columns = [
  data_table.column("name", "Street", width: 164, also_shows: ["searched_name"]),
  data_table.column("squares", "Map", width: 80, searchable: false),
  data_table.column("homes", "Homes", width: 80, numeric: true, searchable: false),
]

pub view StreetIndex(edit query: data_table.Query, edit with_former_names: Bool) {
  live is_address = directory.is_address(@query.search)
  live entries = index.entries(desk.current, @with_former_names)

  // The rows are found by the plain spelling of the search, which is kept as it was typed.
  live search = spelling.cased_form(@query.search)
  live table = data_table.table(
    @entries,
    entry => "{entry.street} {entry.name}",
    columns,
    data_table.Query { ..@query, search: @search },
    default_sort: "name",
    is_paged: false,
    on.query: @query = data_table.Query {
      ..value,
      search: if value.search == @search { @query.search } else { value.search },
    },
  )

  // So the search box has a table of its own, with no rows.
  live box = data_table.table(List<Entry>(), entry => entry.name, columns, @query, on.query: {
    @query = value
    @table.show(value)
  })

  <div class="index">
    <div class="finding">
      <data_table.Search table={@box} label="Find a street"/>
      <label><input type="checkbox" checked={edit @with_former_names}/>"Old names"</label>
    </div>
    if @is_address {
      <Holders address={@query.search}/>
    } else {
      <small>"Or type a house's whole address, past or present."</small>
    }

    // A street's own name can look like an address.
    if not @is_address or @table.total != 0 {
      <data_table.Table
        table={@table}
        label="Index of streets"
        class="entries"
        cards={false}
        empty="No streets yet. Drag across the map to draw the first."
      >
        view cell(entry, field) {
          if field == "name" {
            <EntryName entry={entry}/>
          } else {
            "{@table.cell_text(entry, field)}"
          }
        }
      </data_table.Table>
    }
  </div>
}

view EntryName(entry: Entry) {
  <button
    class="plain entry"
    class.former={not entry.see.is_empty()}
    on.click={finder.find(entry.street)}
  >
    {entry.name}
  </button>
  if not entry.see.is_empty() { <small>" see {entry.see}"</small> }
}

view Holders(address: Str) {
  live holders = directory.holders(desk.current, address)

  <div class="holders" role="status">
    if @holders.is_empty() {
      <p class="muted">"No house has that address, or used to."</p>
    }
    <ul class="list">
      for holder in @holders key holder.plot.y * grid.columns + holder.plot.x {
        <li>
          <div>
            <button class="plain entry" on.click={finder.find_house(holder.plot)}>
              {holder.present else "Waiting for a road"}
            </button>
            <small>
              if holder.given_up is some(day) {
                " had that address until day {day}"
              } else {
                " has that address now"
              }
            </small>
          </div>
          " {holder.plot.square()}"
        </li>
      }
    </ul>
  </div>
}
