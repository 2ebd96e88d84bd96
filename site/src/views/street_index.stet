import extra/data_table { Query }

import ../rules/directory
import ../rules/grid
import ../rules/index { Entry }
import ../rules/spelling
import ../state/desk
import ../state/finder

pub const columns = [
  data_table.column("name", "Street", width: 164, also_shows: ["searched_name"]),
  data_table.column("squares", "Map", width: 80, searchable: false),
  data_table.column("homes", "Homes", width: 80, numeric: true, searchable: false),
]

// `typed` is what's in the search box, and `sort` is the order, as the table writes it.
pub view StreetIndex(edit typed: Text, edit sort: Text, edit with_former_names: Bool) {
  live is_address = directory.is_address(@typed)
  live entries = index.entries(desk.current, @with_former_names)

  // The table's own search would be misled by unseen characters and curly apostrophes.
  live query = Query { search: spelling.cased_form(@typed), sort: @sort }
  live table = data_table.table(
    @entries,
    entry => "{entry.street} {entry.name}",
    columns,
    @query,
    default_sort: "name",
    is_paged: false,
    on.query: follow(value),
  )

  // The table's headers change the order, and its "Clear filters" empties the search.
  fn follow(next: Query) {
    if next.search != @query.search { @typed = next.search }
    @sort = next.sort
  }

  fn search_for(text: Str) {
    @typed = text

    // This scrolls back to the first row.
    @table.show(@query)
  }

  <div class="index">
    <div class="finding">
      <SearchBox typed={@typed} on.search={search_for(value)}/>
      <label><input type="checkbox" checked={edit @with_former_names}/>"Old names"</label>
    </div>
    if @is_address {
      <Holders address={@typed}/>
    } else {
      <small>"Or type a house's whole address, past or present."</small>
    }

    // A street's own name can look like an address.
    if not @is_address or @table.total != 0 {
      <data_table.Table
        table={@table}
        label="Index of streets"
        class="entries"
        cards={false}
        empty="No streets yet. Drag across the map to draw the first."
      >
        view cell(entry, field) {
          if field == "name" {
            <EntryName entry={entry}/>
          } else {
            "{@table.cell_text(entry, field)}"
          }
        }
      </data_table.Table>
    }
  </div>
}

// data_table's search box shows the very text that its table searches for, and a table can't be
// told how to compare text. On the index's own table, the box would therefore rewrite what's being
// typed, and lose a space at the end. So it gets a table with no rows, which only holds the text.
view SearchBox(typed: Str, on.search: Text) {
  live holder = data_table.table(
    List<Entry>(),
    entry => entry.name,
    columns,
    Query { search: typed },
    on.query: on.search(value.search),
  )

  <data_table.Search table={@holder} label="Find a street"/>
}

view EntryName(entry: Entry) {
  <button
    class="plain entry"
    class.former={not entry.see.is_empty()}
    on.click={finder.find(entry.street)}
  >
    {entry.name}
  </button>
  if not entry.see.is_empty() { <small>" see {entry.see}"</small> }
}

view Holders(address: Str) {
  live holders = directory.holders(desk.current, address)

  <div class="holders" role="status">
    if @holders.is_empty() {
      <p class="muted">"No house has that address, or used to."</p>
    }
    <ul class="list">
      for holder in @holders key holder.plot.y * grid.columns + holder.plot.x {
        <li>
          <div>
            <button class="plain entry" on.click={finder.find_house(holder.plot)}>
              {holder.present else "Waiting for a road"}
            </button>
            <small>
              if holder.given_up is some(day) {
                " had that address until day {day}"
              } else {
                " has that address now"
              }
            </small>
          </div>
          " {holder.plot.square()}"
        </li>
      }
    </ul>
  </div>
}
