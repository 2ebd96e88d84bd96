// Finds a number for a new home, without disturbing its neighbors, or numbers a whole street
// afresh.
import ./grid { Step, Tile }
import ./homes { Home, Number, is_on_left }
import ./rings
import ./ruler { Door, Ruler, plot_length, saved_pair }

pub fn new_home(plot: Tile, frontage: Step, route: [Step], neighbors: [Home]) -> Home {
  proved require homes.borders(frontage, plot)
  claim result.plot == plot and result.frontage == frontage
  claim every neighbor in neighbors { neighbor.number != result.number }

  is_odd = is_on_left(frontage, plot)
  measure = Ruler(route)
  var here = measure.position(frontage, plot)
  var doors = neighbors.map(home => Door {
    position: measure.position(home.frontage, home.plot),
    pair: (home.number.value - 1) / 2,
    is_odd: home.number.is_odd(),
  })

  // A ring is numbered as a straight street that runs from its cut.
  if measure.circuit is some(circuit) {
    cut = rings.cut_for(doors, is_odd, circuit)
    here = (here - cut).floor_mod(circuit)
    for edit door in doors { door.position = (door.position - cut).floor_mod(circuit) }
  }

  home_with(pair_for(here, is_odd, doors), plot, frontage, neighbors)
}

// A home that has no number yet.
pub data Gate { plot: Tile, frontage: Step }

// Numbers these as if the whole route had been drawn first.
pub fn afresh(gates: [Gate], route: [Step]) -> List<Home> {
  proved require every gate in gates { homes.borders(gate.frontage, gate.plot) }
  claim is_permutation(result.map(home => Gate { plot: home.plot, frontage: home.frontage }), gates)
  claim every j in 0..result.size {
    every i in 0..j { result[i].number != result[j].number }
  }

  measure = Ruler(route)
  in_order = gates.sorted_by(gate => measure.position(gate.frontage, gate.plot))
  pairs = pairs_afresh(in_order, measure)

  // Letters go in order along the street, so a set-back house ahead of number 1 makes that 1A.
  var numbered = List<Home>()
  for at, gate in in_order {
    numbered.push(home_with(pairs[at], gate.plot, gate.frontage, numbered))
  }

  numbered
}

// A plot that has a pair saved for it gets that. Then the set-back row is fitted in, in order.
fn pairs_afresh(in_order: [Gate], measure: Ruler) -> List<Int> {
  doors = in_order.map(gate => {
    position = measure.position(gate.frontage, gate.plot)
    Door { position, pair: saved_pair(position), is_odd: is_on_left(gate.frontage, gate.plot) }
  })

  var settled = doors.filter(door => not door.is_set_back()), pairs = List<Int>()
  for door in doors {
    pair = if door.is_set_back() {
      pair_for(door.position, door.is_odd, settled)
    } else {
      door.pair
    }

    if door.is_set_back() { settled.push(Door { ..door, pair }) }
    pairs.push(pair)
  }

  pairs
}

// The home gets its side's number from the pair, or else the next letter that's free.
fn home_with(pair: Int, plot: Tile, frontage: Step, neighbors: [Home]) -> Home {
  proved require homes.borders(frontage, plot)
  claim result.plot == plot and result.frontage == frontage
  claim every neighbor in neighbors { neighbor.number != result.number }

  var number = Number { value: 2 * pair + if is_on_left(frontage, plot) { 1 } else { 2 } }
  while neighbors.any(home => home.number == number) { number = next_on_its_side(number) }

  Home(plot, frontage, number)
}

// Each plot along the street has a pair of its own, so numbers are saved for the empty ones. Where
// there's none to spare, the home shares its neighbor's, and will be told apart by a letter.
fn pair_for(here: Int, is_odd: Bool, doors: [Door]) -> Int {
  nearest = doors.min_by(door => (door.position - here).abs()) else return saved_pair(here)
  wanted = nearest.pair + (here - nearest.position) / plot_length

  same_side =
    doors.filter(door => door.is_odd == is_odd).sorted_by(door => (door.position, door.pair))
  before = same_side.last_where(door => door.position <= here)?.pair else -1
  after = same_side.first_where(door => door.position > here)?.pair else Int.max_value()
  if before + 1 < after { wanted.clamp(before + 1, after - 1) } else { max(before, 0) }
}

fn next_on_its_side(number: Number) -> Number {
  if number.suffix == 26 { return Number { value: number.value + 2 } }
  Number { ..number, suffix: number.suffix + 1 }
}
