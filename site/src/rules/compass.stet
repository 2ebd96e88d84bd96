// The words of the rules, such as "left", "straightest" and "outside corner", for claims to use.
//
// The code works these out by dot and cross products. Here they come from compass points and
// distances instead, so that a slip in one can't hide in the other. None of this is ever run.
import ./grid { Step, Tile }

// Clockwise from north, in eighths of a circle.
pub spec fn bearing(step: Step) -> Int {
  (from, to) = (step.from, step.to)
  if to.x > from.x {
    if to.y < from.y { 1 } else if to.y == from.y { 2 } else { 3 }
  } else if to.x < from.x {
    if to.y > from.y { 5 } else if to.y == from.y { 6 } else { 7 }
  } else {
    if to.y < from.y { 0 } else { 4 }
  }
}

// How far two arms of a tile are from being opposite each other, in eighths of a circle.
pub spec fn bend(arm: Step, other: Step) -> Int {
  ((bearing(arm) - bearing(other)).abs() - 4).abs()
}

// The plot is on the left hand of someone who takes this step.
pub spec fn is_left(step: Step, plot: Tile) -> Bool {
  (east, south) = (plot.x - step.from.x, plot.y - step.from.y)
  match bearing(step) {
    0 => east < 0
    1 => east + south < 0
    2 => south < 0
    3 => south < east
    4 => east > 0
    5 => east + south > 0
    6 => south > 0
    else => south > east
  }
}

// The plot is next to one end of the road, and isn't beyond either.
pub spec fn is_abreast(road: Step, plot: Tile) -> Bool {
  min(plot.distance(road.from), plot.distance(road.to)) == 1
    and not is_behind(road, plot)
    and not is_behind(road.reversed(), plot)
}

spec fn is_behind(step: Step, plot: Tile) -> Bool {
  (east, south) = (plot.x - step.from.x, plot.y - step.from.y)
  match bearing(step) {
    0 => south > 0
    1 => south > east
    2 => east < 0
    3 => east + south < 0
    4 => south < 0
    5 => south < east
    6 => east > 0
    else => east + south > 0
  }
}

// Two arms of a tile make a right angle, and the plot is the neighbor that both point away from.
pub spec fn is_outside_corner(arm: Step, other: Step, plot: Tile) -> Bool {
  arm.from == other.from
    and bend(arm, other) == 2
    and plot.x == arm.from.x + (2 * arm.from.x - arm.to.x - other.to.x).clamp(-1, 1)
    and plot.y == arm.from.y + (2 * arm.from.y - arm.to.y - other.to.y).clamp(-1, 1)
}
