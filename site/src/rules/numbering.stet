// Finds a number for a new home, without disturbing its neighbors.
import ./grid { Step, Tile }
import ./homes { Home, Number, along, is_on_left }

pub fn new_home(plot: Tile, frontage: Step, route: [Step], neighbors: [Home]) -> Home {
  proved require homes.borders(frontage, plot)
  claim result.plot == plot and result.frontage == frontage
  claim every neighbor in neighbors { neighbor.number != result.number }

  is_odd = is_on_left(frontage, plot)
  doors = neighbors.map(home => Door {
    position: position(route, home.frontage, home.plot),
    pair: (home.number.value - 1) / 2,
    is_odd: home.number.is_odd(),
  })

  pair = pair_for(position(route, frontage, plot), is_odd, doors)

  var number = Number { value: 2 * pair + if is_odd { 1 } else { 2 } }
  while neighbors.any(home => home.number == number) { number = next_on_its_side(number) }

  Home(plot, frontage, number)
}

// Numbers come in pairs that face each other. Pair 0 is 1 and 2, pair 1 is 3 and 4, and so on.
data Door { position: Int, pair: Int, is_odd: Bool }

// How far along the route a plot is, in half steps.
fn position(route: [Step], frontage: Step, plot: Tile) -> Int {
  step = route.find(frontage) else panic("a home faces a step of its own street")
  var start = 0
  for i in 0..step { start += stride(route[i], route[i + 1]) }
  start + along(frontage, plot)
}

// How far it is from the start of one step to the start of the next, round the outside of any bend.
fn stride(step: Step, next: Step) -> Int {
  if step.turn_to(next).abs() != 2 { 2 } else if step.is_diagonal() { 4 } else { 6 }
}

// Each step of the street has a pair of its own, so numbers are saved for the empty plots. Where
// there's none to spare, the home shares its neighbor's, and will be told apart by a letter.
fn pair_for(here: Int, is_odd: Bool, doors: [Door]) -> Int {
  nearest = doors.min_by(door => (door.position - here).abs()) else return here / 2
  wanted = nearest.pair + (here - nearest.position) / 2

  same_side =
    doors.filter(door => door.is_odd == is_odd).sorted_by(door => (door.position, door.pair))
  before = same_side.last_where(door => door.position <= here)?.pair else -1
  after = same_side.first_where(door => door.position > here)?.pair else Int.max_value()
  if before + 1 < after { wanted.clamp(before + 1, after - 1) } else { max(before, 0) }
}

fn next_on_its_side(number: Number) -> Number {
  if number.suffix == 26 { return Number { value: number.value + 2 } }
  Number { ..number, suffix: number.suffix + 1 }
}
