// Finds a number for a new home, without disturbing its neighbors, or numbers a whole street
// afresh.
import ./grid { Step, Tile }
import ./homes { Home, Number, is_on_left }
import ./ruler { Ruler }

pub fn new_home(plot: Tile, frontage: Step, route: [Step], neighbors: [Home]) -> Home {
  proved require homes.borders(frontage, plot)
  claim result.plot == plot and result.frontage == frontage
  claim every neighbor in neighbors { neighbor.number != result.number }

  is_odd = is_on_left(frontage, plot)
  measure = Ruler(route)
  var here = measure.position(frontage, plot)
  var doors = neighbors.map(home => Door {
    position: measure.position(home.frontage, home.plot),
    pair: (home.number.value - 1) / 2,
    is_odd: home.number.is_odd(),
  })

  if measure.circuit is some(circuit) {
    start = start_of_ring(doors, is_odd, circuit)
    here = (here - start).floor_mod(circuit)
    for edit door in doors { door.position = (door.position - start).floor_mod(circuit) }
  }

  home_with(pair_for(here, is_odd, doors), plot, frontage, neighbors)
}

// A home that has no number yet.
pub data Gate { plot: Tile, frontage: Step }

// Numbers these as if the whole route had been drawn first.
pub fn afresh(gates: [Gate], route: [Step]) -> List<Home> {
  proved require every gate in gates { homes.borders(gate.frontage, gate.plot) }
  claim is_permutation(result.map(home => Gate { plot: home.plot, frontage: home.frontage }), gates)
  claim every j in 0..result.size {
    every i in 0..j { result[i].number != result[j].number }
  }

  measure = Ruler(route)
  in_order = gates.sorted_by(gate => measure.position(gate.frontage, gate.plot))
  pairs = pairs_afresh(in_order, measure)

  // Letters go in order along the street, so a set-back house ahead of number 1 makes that 1A.
  var numbered = List<Home>()
  for at, gate in in_order {
    numbered.push(home_with(pairs[at], gate.plot, gate.frontage, numbered))
  }

  numbered
}

// A plot that has a pair saved for it gets that. Then the set-back row is fitted in, in order.
fn pairs_afresh(in_order: [Gate], measure: Ruler) -> List<Int> {
  doors = in_order.map(gate => {
    position = measure.position(gate.frontage, gate.plot)
    Door { position, pair: position / 2, is_odd: is_on_left(gate.frontage, gate.plot) }
  })

  var settled = doors.filter(door => not door.is_set_back()), pairs = List<Int>()
  for door in doors {
    pair = if door.is_set_back() {
      pair_for(door.position, door.is_odd, settled)
    } else {
      door.pair
    }

    if door.is_set_back() { settled.push(Door { ..door, pair }) }
    pairs.push(pair)
  }

  pairs
}

// The home gets its side's number from the pair, or else the next letter that's free.
fn home_with(pair: Int, plot: Tile, frontage: Step, neighbors: [Home]) -> Home {
  proved require homes.borders(frontage, plot)
  claim result.plot == plot and result.frontage == frontage
  claim every neighbor in neighbors { neighbor.number != result.number }

  var number = Number { value: 2 * pair + if is_on_left(frontage, plot) { 1 } else { 2 } }
  while neighbors.any(home => home.number == number) { number = next_on_its_side(number) }

  Home(plot, frontage, number)
}

// Numbers come in pairs that face each other. Pair 0 is 1 and 2, pair 1 is 3 and 4, and so on.
data Door { position: Int, pair: Int, is_odd: Bool }

fn Door.is_set_back(self) -> Bool { @position % 2 == 0 }

// Where number 1 would be, counting back from this door.
fn Door.origin(self) -> Int { 2 * (@position / 2 - @pair) }

fn Door.has_saved_pair(self, circuit: Int) -> Bool { @pair == @position % circuit / 2 }

// The stretch of a ring from one door to the next. Across the ring's start, `to` is a lap on.
data Gap { from: Door, to: Door }

fn Gap.width(self) -> Int { @to.position - @from.position }
fn Gap.fall(self) -> Int { @from.pair - @to.pair }

// How much wider the gap is than its numbers allow for. Round a ring, these add up to its circuit.
fn Gap.shortfall(self) -> Int { @to.origin() - @from.origin() }

fn Gap.has(self, other: Gap, circuit: Int) -> Bool {
  (other.from.position - @from.position).floor_mod(circuit) + other.width() <= @width()
}

fn gaps_between(doors: [Door], circuit: Int) -> List<Gap> {
  var lap = doors.sorted_by(door => (door.position, door.pair))
  first = lap.first() else return []
  lap.push(Door { ..first, position: first.position + circuit })
  List.filled_by(doors.size, i => Gap { from: lap[i], to: lap[i + 1] })
}

// Where to cut a ring open, so that a new house on this side is numbered as on any other street.
fn start_of_ring(doors: [Door], is_odd: Bool, circuit: Int) -> Int {
  gaps = gaps_between(doors, circuit)
  steepest = gaps.max_by(gap => (gap.fall(), gap.width())) else return 0

  // The council's own numbers never leap ahead, though each set-back house can put them out a plot.
  drift = 2 * doors.count(door => door.is_set_back())
  if steepest.is_as_drawn(circuit, drift) and gaps.all(gap => gap.shortfall() >= -drift) {
    return max(steepest.to.origin(), steepest.from.position + 1)
  }

  own = doors.filter(door => door.is_odd == is_odd)
  side = gaps_between(if own.is_empty() { doors } else { own[..] }, circuit)
  if begins_as_drawn(side, circuit) { return 0 }

  // Doors across the road may divide this side's gap.
  wide = seam(side, circuit)
  narrow = seam(gaps.filter(gap => wide.has(gap, circuit)), circuit)

  // A house in the gap counts from its nearer end, but never back past 1. A door that has its saved
  // number keeps those that were saved before it.
  share = if narrow.to.has_saved_pair(circuit) { 0 } else { narrow.width() / 2 }
  max(narrow.from.position + share + 1, narrow.to.origin())
}

// The numbers go once round and start again in this gap, at the ring's own start. That's a plot
// sooner if the street was built on before it was closed.
fn Gap.is_as_drawn(self, circuit: Int, drift: Int) -> Bool {
  (@shortfall() - circuit).abs() <= drift
    and @to.origin() + drift > @from.position
    and (@to.origin() + 2 + drift).floor_mod(circuit) <= 2 + 2 * drift
}

// The numbers fall to their lowest at a house that has the one that was saved for its plot, and
// they don't count straight on across the ring's start.
fn begins_as_drawn(gaps: [Gap], circuit: Int) -> Bool {
  lowest = gaps.map(gap => gap.to.pair).min()
  gaps.last()?.shortfall() != 0
    and gaps.any(
      gap => (gap.fall() > 0 or gap.shortfall() == circuit)
        and gap.to.pair == lowest
        and gap.to.has_saved_pair(circuit)
    )
}

// The gap where the numbers have gone just once round, or else the widest where they fall or run
// up against the highest.
fn seam(gaps: [Gap], circuit: Int) -> Gap {
  highest = gaps.map(gap => gap.to.pair).max()
  gaps.max_by(gap => {
    is_break = gap.fall() > 0 or (gap.to.pair == highest and gap.shortfall() > 0)
    (gap.shortfall() == circuit, is_break, gap.width(), gap.fall())
  }) else panic("there's a gap after each door")
}

// Each plot along the street has a pair of its own, so numbers are saved for the empty ones. Where
// there's none to spare, the home shares its neighbor's, and will be told apart by a letter.
fn pair_for(here: Int, is_odd: Bool, doors: [Door]) -> Int {
  nearest = doors.min_by(door => (door.position - here).abs()) else return here / 2
  wanted = nearest.pair + (here - nearest.position) / 2

  same_side =
    doors.filter(door => door.is_odd == is_odd).sorted_by(door => (door.position, door.pair))
  before = same_side.last_where(door => door.position <= here)?.pair else -1
  after = same_side.first_where(door => door.position > here)?.pair else Int.max_value()
  if before + 1 < after { wanted.clamp(before + 1, after - 1) } else { max(before, 0) }
}

fn next_on_its_side(number: Number) -> Number {
  if number.suffix == 26 { return Number { value: number.value + 2 } }
  Number { ..number, suffix: number.suffix + 1 }
}
