// The addresses that houses have given up.
import ./grid { Tile }
import ./ground { Ground }
import ./town { Address }

// For each house, its addresses in the order that they first went out of use, with the day on which
// each last did. One that the house has got back stays here, so that it keeps its place.
pub type Register = Map<Tile, Map<Text, Int>>

pub spec fn lists(register: Register, plot: Tile, address: Text) -> Bool {
  register.get(plot) is some(given_up) and given_up.has(address)
}

// A house's addresses go when it does.
pub fn of_standing_houses(register: Register, land: Ground) -> Register {
  register.filter((plot, _) => land.pieces.get(plot) == :house)
}

// Adds each address that a house had before a change, and doesn't have after it.
pub fn record(
  edit register: Register,
  before: Map<Tile, Address>,
  after: Map<Tile, Address>,
  day: Int,
) {
  for plot, was in before {
    address = was.text()
    if after.get(plot)?.text() != address { register.get_or_insert(plot, Map())[address] = day }
  }
}
