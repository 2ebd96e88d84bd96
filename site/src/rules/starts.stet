// The ways that Renumber can run a street: from either end, or either way round from a ring's
// start.
import ./grid { Step }
import ./routes

pub table Start | label: Str                | initials: Str {
  west          | "From the west end"       | "W"
  east          | "From the east end"       | "E"
  north         | "From the north end"      | "N"
  south         | "From the south end"      | "S"
  north_west    | "From the north-west end" | "NW"
  south_east    | "From the south-east end" | "SE"
  south_west    | "From the south-west end" | "SW"
  north_east    | "From the north-east end" | "NE"
  clockwise     | "Clockwise"               | ""
  anticlockwise | "Anticlockwise"           | ""
}

// A start, and the first step from it.
pub data Choice { key start: Start, first: Step }

// These are the same, in the same order, whichever way the route runs now.
pub fn choices(route: [Step]) -> List<Choice> {
  ways: List<List<Step>> = [route.list(), routes.reversed(route)]
  ways
    .map(way => Choice { start: start_of(way), first: way[0] })
    .sorted_by(choice => Int(choice.start))
}

// An end is named for where it lies from the other end.
pub fn start_of(route: [Step]) -> Start {
  if routes.is_ring(route) {
    return if is_clockwise(route) { :clockwise } else { :anticlockwise }
  }

  (first, last) = (route[0].from, route[route.size - 1].to)
  (dx, dy) = (last.x - first.x, last.y - first.y)
  if dx.abs() > 2 * dy.abs() {
    return if dx > 0 { :west } else { :east }
  }

  if dy.abs() > 2 * dx.abs() {
    return if dy > 0 { :north } else { :south }
  }

  if dy > 0 {
    return if dx > 0 { :north_west } else { :north_east }
  }

  if dx > 0 { :south_west } else { :south_east }
}

// A ring that has its area on its right goes clockwise. A figure of eight can have as much on each
// hand, and then clockwise is the way that sets off farther east, or else farther south.
fn is_clockwise(ring: [Step]) -> Bool {
  area = ring.sum(step => step.from.x * step.to.y - step.to.x * step.from.y)
  (ahead, behind) = (ring[0].to, ring[ring.size - 1].from)
  if area != 0 { area > 0 } else { (ahead.x, ahead.y) > (behind.x, behind.y) }
}
