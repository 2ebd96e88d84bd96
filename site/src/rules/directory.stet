// Finds houses by any address that they have had.
import ./grid { Tile }
import ./spelling { cased_form, caseless_form }
import ./town { Town }

// `given_up` is the day on which the house last lost the address, or none if it has it now.
// `present` is none if the house is waiting for a road.
pub data Holder { plot: Tile, present: Text?, given_up: Int? }

// Whether this is a number, perhaps with a letter, and then a name. "1st Road" isn't.
pub fn is_address(typed: Str) -> Bool {
  text = cased_form(typed)
  (number, some(_)) = text.cut(' ') else return false
  figures = number.skip(0, digits)
  figures > 0 and number.size - figures <= 1
}

const digits = ascii_set("0123456789")

spec fn has_had(mapped: Town, plot: Tile, wanted: Str) -> Bool {
  any address: Text {
    mapped.has_on_record(address, plot) and caseless_form(address) == wanted
  }
}

// The house that has the address comes first, and then those that had it, from the latest back.
pub fn holders(mapped: Town, typed: Str) -> List<Holder> {
  claim every plot: Tile {
    (any holder in result { holder.plot == plot }) == has_had(mapped, plot, caseless_form(typed))
  }

  claim every j in 0..result.size {
    every i in 0..j { result[i].plot != result[j].plot }
  }

  claim every holder in result {
    every address: Text {
      (holder.present == address) == mapped.delivers(address, holder.plot)
    }
  }

  wanted = caseless_form(typed)
  addresses = mapped.addresses()
  plots = mapped.land.tiles_with(:house)
  var found = List<Holder>()
  for at, plot in plots {
    invariant every listed in found { has_had(mapped, listed.plot, wanted) }
    invariant every done in plots[..at] {
      if has_had(mapped, done, wanted) {
        any listed in found { listed.plot == done }
      }
    }

    invariant every listed in found {
      plots[..at].has(listed.plot) and listed.present == addresses.get(listed.plot)?.text()
    }

    found.push(holder(mapped, plot, addresses.get(plot)?.text(), wanted) else continue)
  }

  found.sorted_by(holder => (holder.given_up is not none, -(holder.given_up else 0)))
}

fn holder(mapped: Town, plot: Tile, present: Text?, wanted: Str) -> Holder? {
  proved require every address: Text { (present == address) == mapped.delivers(address, plot) }
  claim (result is not none) == has_had(mapped, plot, wanted)
  claim if result is some(found) { found.plot == plot and found.present == present }

  if present is some(address) and caseless_form(address) == wanted {
    return Holder { plot, present, given_up: none }
  }

  days = (try mapped.given_up.get(plot))
    .filter((address, _) => caseless_form(address) == wanted)
    .values()
  Holder { plot, present, given_up: try days.max() }
}
