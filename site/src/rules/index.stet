// The index at the back of the atlas.
import fields

import ./crossings
import ./gazette
import ./grid { Tile }
import ./routes
import ./spelling
import ./streets { Street }
import ./town { Town }

// An entry for a former name has the present one in `see`. `searched_name` is the name's cased
// form, since the table that searches it ignores capitals by itself.
pub data Entry {
  street: Int,
  name: Text,
  searched_name: Text,
  see: Text = "",
  squares: Text,
  homes: Int,
}

pub Entry is fields.Fields

pub fn entries(mapped: Town, with_former_names: Bool) -> List<Entry> {
  joins = if with_former_names { gazette.joins(mapped.notices) } else { [] }
  var found = List<Entry>()
  for street in mapped.streets {
    entry = Entry {
      street: street.id,
      name: street.name.text,
      searched_name: spelling.cased_form(street.name.text),
      squares: squares(street),
      homes: street.layout.homes.size,
    }

    found.push(entry)
    if not with_former_names { continue }
    for name in gazette.former_names(mapped.notices, joins, street) {
      found.push(Entry { ..entry, name, searched_name: spelling.cased_form(name), see: entry.name })
    }
  }

  found
}

// The corners of the block of squares that a street lies in, such as "B2–D3".
pub fn squares(street: Street) -> Text {
  tiles = routes.tiles(street.layout.route)
  var first = tiles[0], last = tiles[0]
  for tile in tiles {
    first = Tile { x: min(first.x, tile.x), y: min(first.y, tile.y) }
    last = Tile { x: max(last.x, tile.x), y: max(last.y, tile.y) }
  }

  if first.square() == last.square() { first.square() } else { "{first.square()}–{last.square()}" }
}

// The numbers on one side of a street, from the lowest up.
pub fn doors(street: Street, is_odd: Bool) -> List<Text> {
  numbers = street.layout.homes.map(home => home.number).filter(number => number.is_odd() == is_odd)
  numbers.sorted_by(number => (number.value, number.suffix)).map(number => number.text())
}

pub fn census(mapped: Town) -> Text {
  homes = mapped.addresses().size
  waiting = mapped.waiting_count()
  var figures: List<Text> = [
    mapped.streets.size.with_noun("street", "streets"),
    homes.with_noun("address", "addresses"),
    crossings.busy_junctions(mapped.land).size.with_noun("busy corner", "busy corners"),
  ]
  if waiting > 0 {
    figures.push("{waiting.with_noun("house", "houses")} waiting for a road")
  }

  figures.join(" · ")
}
