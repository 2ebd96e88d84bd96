// Finds houses by any address that they have had.
import unicode

import ./grid { Tile }
import ./names
import ./town { Town }

// `given_up` is the day on which the house last lost the address, or none if it has it now.
// `present` is none if the house is waiting for a road.
pub data Holder { plot: Tile, present: Text?, given_up: Int? }

// Two addresses are the same if they differ only by capitals or extra spaces.
fn key(address: Str) -> Text { names.key(words(address).join(" ")) }

fn words(typed: Str) -> List<Text> { unicode.trim(typed).words().map(word => Text(word)) }

// Whether this is a number, perhaps with a letter, and then a name. "1st Road" isn't.
pub fn is_address(typed: Str) -> Bool {
  [number, _, ..] = words(typed) else return false
  figures = number.skip(0, digits)
  figures > 0 and number.size - figures <= 1
}

const digits = ascii_set("0123456789")

// The house that has the address comes first, and then those that had it, from the latest back.
pub fn holders(mapped: Town, typed: Str) -> List<Holder> {
  wanted = key(typed)
  addresses = mapped.addresses()
  found = mapped.land.tiles_with(:house)
    .filter_map(plot => holder(mapped, plot, addresses.get(plot)?.text(), wanted))
  found.sorted_by(holder => (holder.given_up is not none, -(holder.given_up else 0)))
}

fn holder(mapped: Town, plot: Tile, present: Text?, wanted: Str) -> Holder? {
  if present is some(address) and key(address) == wanted {
    return Holder { plot, present, given_up: none }
  }

  days = (try mapped.given_up.get(plot)).filter((address, _) => key(address) == wanted).values()
  Holder { plot, present, given_up: try days.max() }
}
