// The last word of a street's name, which comes from its shape and from what lines it.
import ./grid { Step }
import ./ground { Ground }
import ./homes { Home }
import ./routes

pub table Kind | word: Str  | short: Str | reason: Str {
  square       | "Square"   | "Sq"       | "it goes round in a ring of right angles"
  circus       | "Circus"   | "Circ"     | "it goes round in a ring"
  crescent     | "Crescent" | "Cres"     | "it keeps curving the same way"
  close        | "Close"    | "Cl"       | "it's a short dead end"
  passage      | "Passage"  | "Pass"     | "it's a short way through"
  avenue       | "Avenue"   | "Ave"      | "it's lined with trees"
  lane         | "Lane"     | "La"       | "it winds this way and that"
  terrace      | "Terrace"  | "Ter"      | "its homes are all on one side"
  street       | "Street"   | "St"       | "it's built up on both sides"
  road         | "Road"     | "Rd"       | "it's a plain road with few homes"
}

// The first kind that fits is the one.
pub fn kind_of(route: [Step], lining: [Home], land: Ground) -> Kind {
  ends = [route[0].reversed(), route[route.size - 1]]
  dead_ends = ends.count(end => land.arm_count(end.to) == 1)
  is_local = not ends.any(end => land.leaves_map(end))
  turns = turns_along(route)
  is_winding = turns.any(turn => turn < 0) and turns.any(turn => turn > 0)
  odd_homes = lining.count(home => home.number.is_odd())

  if routes.is_ring(route) {
    return if turns.all(turn => turn.abs() == 2) { :square } else { :circus }
  }

  if sweeps_round(turns) and not is_mostly_straight(route) { return :crescent }
  if is_local and dead_ends == 1 and route.size <= 5 { return :close }
  if is_local and dead_ends == 0 and route.size <= 3 { return :passage }
  if trees_along(route, land) >= max(4, route.size / 2) { return :avenue }
  if is_winding { return :lane }
  if lining.size >= 4 and (odd_homes == 0 or odd_homes == lining.size) { return :terrace }
  if lining.size >= 4 { :street } else { :road }
}

fn turns_along(route: [Step]) -> List<Int> {
  List.filled_by(route.size - 1, i => Int(route[i].turn_to(route[i + 1]))).filter(turn => turn != 0)
}

// Whether several turns add up to a right angle or more, with only slight kinks the other way.
fn sweeps_round(turns: [Int]) -> Bool {
  total = turns.sum()
  kinks = turns.split_where(turn => turn * total > 0)
  turns.size >= 2 and total.abs() >= 2 and kinks.all(kink => kink.sum().abs() <= 1)
}

fn is_mostly_straight(route: [Step]) -> Bool {
  route.chunks_by(step => (step.dx(), step.dy())).any(stretch => 3 * stretch.size > 2 * route.size)
}

fn trees_along(route: [Step], land: Ground) -> Int {
  verges = Set.of(routes.tiles(route).flat_map(tile => tile.within(1)))
  verges.count(tile => land.pieces.get(tile) == :trees)
}
