// Which houses have addresses. These are claims' words, and are never run.
import ./compass
import ./grid { Step, Tile }
import ./ground { Ground }
import ./homes { serves }
import ./junctions { Pairs }
import ./layouts { Layout }
import ./routes { covers, goes_from }

part proofs/addressing

// The step is a leg of one of the route's right-angle bends, and the plot is on the outside of it.
pub spec fn goes_round(route: [Step], step: Step, plot: Tile) -> Bool {
  any other: Step {
    (goes_from(route, step, other) and compass.is_outside_corner(step.reversed(), other, plot))
      or (goes_from(route, other, step) and compass.is_outside_corner(other.reversed(), step, plot))
  }
}

// At this step, the route runs past the plot or round it.
pub spec fn passes(route: [Step], step: Step, plot: Tile) -> Bool {
  opaque
  compass.is_abreast(step, plot) or goes_round(route, step, plot)
}

// No plot is listed twice, in one street or in two.
pub spec fn have_one_address(all: [Layout]) -> Bool {
  every i in 0..all.size {
    every j in 0..all.size {
      every a in all[i].homes {
        every b in all[j].homes {
          if a.plot == b.plot { i == j and a == b }
        }
      }
    }
  }
}

// Every home is a house on the map, and its own street passes it where it faces. So one that's
// beyond a dead end has no number.
pub spec fn are_passed(all: [Layout], land: Ground) -> Bool {
  every layout in all {
    every home in layout.homes {
      land.pieces.get(home.plot) == :house and passes(layout.route, home.frontage, home.plot)
    }
  }
}

pub spec fn has_address(all: [Layout], plot: Tile) -> Bool {
  any layout in all {
    any home in layout.homes { home.plot == plot }
  }
}

// Every house that a street passes has an address.
pub spec fn leave_nobody_out(all: [Layout], land: Ground) -> Bool {
  every layout in all {
    every step in layout.route {
      every plot: Tile {
        if land.pieces.get(plot) == :house and passes(layout.route, step, plot) {
          has_address(all, plot)
        }
      }
    }
  }
}
