// The addresses that houses have given up.
import ./grid { Tile }
import ./ground { Ground }
import ./post_office { Address }

// For each house, its addresses in the order that they first went out of use, with the day on which
// each last did. One that the house has got back stays here, so that it keeps its place.
pub type Register = Map<Tile, Map<Text, Int>>

pub spec fn lists(register: Register, plot: Tile, address: Text) -> Bool {
  register.get(plot) is some(given_up) and given_up.has(address)
}

// A house's addresses go when it does.
pub fn of_standing_houses(register: Register, land: Ground) -> Register {
  claim every plot: Tile {
    result.get(plot) == if land.pieces.get(plot) == :house { register.get(plot) } else { none }
  }

  register.filter((plot, _) => land.pieces.get(plot) == :house)
}

// Adds each address that a house had before a change, and doesn't have after it.
pub fn record(
  edit register: Register,
  before: Map<Tile, Address>,
  after: Map<Tile, Address>,
  day: Int,
) {
  claim every plot: Tile {
    every address: Text {
      lists(register, plot, address)
        == (lists(old register, plot, address) or is_lost(before, after, plot, address))
    }
  }

  for plot, was in before {
    invariant every done: Tile {
      every text: Text {
        lists(register, done, text)
          == (lists(old register, done, text)
            or (not _rest.has(done) and is_lost(before, after, done, text)))
      }
    }

    address = was.text()
    if after.get(plot)?.text() != address { register.get_or_insert(plot, Map())[address] = day }
  }
}

pub spec fn is_lost(
  before: Map<Tile, Address>,
  after: Map<Tile, Address>,
  plot: Tile,
  address: Text,
) -> Bool {
  before.get(plot)?.text() == address and after.get(plot)?.text() != address
}
