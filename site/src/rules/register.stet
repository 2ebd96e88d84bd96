// The addresses that houses have given up.
import ./grid { Tile }
import ./ground { Ground }
import ./post_office { Address }

// For each house, its addresses in the order that they first went out of use, with the day on which
// each last did. One that the house has got back stays here, so that it keeps its place.
pub type Register = Map<Tile, Map<Text, Int>>

pub spec fn lists(register: Register, plot: Tile, address: Text) -> Bool {
  register.get(plot) is some(given_up) and given_up.has(address)
}

// A house's addresses go when it does.
pub fn of_standing_houses(register: Register, land: Ground) -> Register {
  claim every plot: Tile {
    result.get(plot) == if land.pieces.get(plot) == :house { register.get(plot) } else { none }
  }

  register.filter((plot, _) => land.pieces.get(plot) == :house)
}

// The addresses that houses had before a change, and don't have after it.
pub fn lost_between(before: Map<Tile, Address>, after: Map<Tile, Address>) -> Map<Tile, Address> {
  claim every plot: Tile {
    every address: Text {
      (result.get(plot)?.text() == address)
        == (before.get(plot)?.text() == address and after.get(plot)?.text() != address)
    }
  }

  before.filter((plot, was) => after.get(plot)?.text() != was.text())
}

// Adds each of these addresses, unless its house has gone too.
pub fn record(edit register: Register, lost: Map<Tile, Address>, land: Ground, day: Int) {
  claim every plot: Tile {
    every address: Text {
      lists(register, plot, address)
        == (lists(old register, plot, address)
          or (land.pieces.get(plot) == :house and lost.get(plot)?.text() == address))
    }
  }

  claim every plot: Tile {
    register.get(plot) == (old register).get(plot)
      or (land.pieces.get(plot) == :house and lost.has(plot))
  }

  for plot, was in lost {
    invariant every done: Tile {
      every text: Text {
        lists(register, done, text)
          == (lists(old register, done, text)
            or (not _rest.has(done)
              and land.pieces.get(done) == :house
              and lost.get(done)?.text() == text))
      }
    }

    invariant every done: Tile {
      register.get(done) == (old register).get(done)
        or (land.pieces.get(done) == :house and lost.has(done))
    }

    if land.pieces.get(plot) == :house { register.get_or_insert(plot, Map())[was.text()] = day }
  }
}
