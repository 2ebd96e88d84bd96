// The numbers that new houses get on a ring.
import json
import random

import ./grid { Step, Tile }
import ./homes { Home, Number }
import ./junctions { pairs_of }
import ./numbering { Gate }
import ./routes
import ./sketch { at, built, doors, houses, road, steps, tiles }
import ./town { SavedTown, Town }

fn reloaded(town: Town) -> Town { json.decode<SavedTown>(json.encode(town.saved())).restored() }

const square = road([(2, 5), (12, 5), (12, 10), (2, 10), (2, 5)])
const rest_of_the_way: List<(Int, Int)> = [(7, 4), (13, 4), (13, 11), (1, 11), (1, 4)]

// Every other number, as the doors along one side have them.
fn counting(from: Int, to: Int) -> Text {
  List.filled_by((to - from) / 2 + 1, i => "{from + 2 * i}").join(" ")
}

fn with_four_houses() -> Town { built([square, houses([(3, 4), (6, 4)])]) }

test "after 221B on a ring, the houses count on from 7 all the way round" {
  chosen = with_four_houses().with_house_numbered(at(5, 4), "221B")
  town = each(chosen, reloaded(chosen)).after(houses(rest_of_the_way))
  expect doors(town, [(3, 4), (6, 4)]) == "1 3 221B 7"
  expect doors(town, rest_of_the_way) == counting(9, 73)
}

test "a ring can start at 100, and counts from there both ways and on both sides" {
  first = built([square, houses([(6, 6)])])
  expect doors(first, [(6, 6)]) == "8"
  town = first.with_house_numbered(at(6, 6), "100")
    .after(houses([(7, 6), (8, 6)]))
    .after(houses([(5, 6)]))
    .after(houses([(6, 4)]))
  expect doors(town, [(5, 6), (8, 6)]) == "98 100 102 104" and doors(town, [(6, 4)]) == "99"
}

test "1001 follows 999 on a ring" {
  first = built([square, houses([(3, 4)])]).with_house_numbered(at(3, 4), "999")
  expect doors(first.after(houses([(4, 4), (6, 4)])), [(3, 4), (6, 4)]) == "999 1001 1003 1005"
}

test "a small ring that's made from a longer street counts on from its home" {
  town = built([
    road([(0, 5), (24, 5)]),
    houses([(22, 4)]),
    :clear(tiles([(0, 5), (20, 5)])),
    road([(24, 5), (24, 8), (21, 8), (21, 5)]),
    houses([(23, 4), (24, 4)]),
  ])
  expect doors(town, [(22, 4), (24, 4)]) == "45 47 49"
}

// A Square or a Circus, which goes either way round.
fn any_ring(edit rng: random.Rng) -> List<Step> {
  (cut, wide, tall) = (rng.below(3), 2 + rng.below(8), 2 + rng.below(5))
  (east, south) = (2 + 2 * cut + wide, 2 + 2 * cut + tall)
  route = steps([
    (2 + cut, 2), (east - cut, 2), (east, 2 + cut), (east, south - cut), (east - cut, south),
    (2 + cut, south), (2, south - cut), (2, 2 + cut), (2 + cut, 2),
  ])
  starting_anywhere(if rng.below(2) == 0 { route } else { routes.reversed(route) }, edit rng)
}

// A ring starts at its oldest road, which can be any of them.
fn starting_anywhere(ring: [Step], edit rng: random.Rng) -> List<Step> {
  first = rng.below(ring.size)
  ring[first..].list() + ring[..first].list()
}

// The plots that a street saves numbers for, in the order of those numbers.
fn gates_along(route: [Step]) -> List<Gate> {
  (line, pairs) = (routes.tiles(route), pairs_of(route))
  plots = Set.of(line.flat_map(tile => tile.neighbors())).keys().filter(plot => not line.has(plot))
  plots
    .filter_map(plot => Gate { plot, frontage: try homes.nearest_frontage(route, plot, pairs) })
    .filter(gate => homes.standing(gate.frontage, gate.plot) != :set_back)
    .sorted_by(gate => home_at(gate, route, []).number.value)
}

fn home_at(gate: Gate, route: [Step], neighbors: [Home]) -> Home {
  numbering.new_home(gate.plot, gate.frontage, route, neighbors)
}

// Gives one of the homes a number from 3 up that's for its side, if that's free.
fn choose(edit street: List<Home>, index: Int, edit rng: random.Rng) {
  home = street[index]
  value = 2 * rng.below([10, 60, 497][rng.below(3)]) + if home.number.is_odd() { 3 } else { 4 }
  number = Number { value, suffix: [0, 2][rng.below(2)] }
  if street.any(other => other.number == number) { return }
  street[index] = Home(home.plot, home.frontage, number)
}

test "a ring that starts at 1 and 2 is numbered as if it were open, whatever else is chosen" (
  seed: u16,
) {
  var rng = random.new(seed)
  ring = any_ring(edit rng)
  open = ring[..ring.size - 1]
  var gates = gates_along(open)
  var street = gates[..2].map(gate => home_at(gate, ring, []))
  if street.any(home => home.number.value > 2) { return }

  rng.shuffle(edit gates[2..])
  for gate in gates[2..] {
    home = home_at(gate, ring, street)
    expect home.number.text() == home_at(gate, open, street).number.text()
    street.push(home)
    if rng.below(6) == 0 { choose(edit street, street.size - 1, edit rng) }
  }
}

test "a row of houses carries on as it would have, wherever its street is closed into a ring" (
  seed: u16,
) {
  var rng = random.new(seed)
  way = any_ring(edit rng)
  (open, ring) = (way[..way.size - 1], starting_anywhere(way, edit rng))
  is_on_left = rng.below(2) == 0
  row = gates_along(open).filter(gate => homes.is_on_left(gate.frontage, gate.plot) == is_on_left)
  if row.size < 6 { return }

  // The row begins at any number, and may have one that's out of order, with a gap after it.
  var street: List<Home> = [home_at(row[0], open, [])]
  choose(edit street, 0, edit rng)
  for gate in row[1..5] { street.push(home_at(gate, open, street)) }
  if rng.below(2) == 0 { choose(edit street, 1 + rng.below(2), edit rng) }
  if rng.below(2) == 0 { _ = street.remove(3) }

  // A lowest number that counts back to the ring's own start says that the numbers begin there.
  lowest = street.min_by(home => home.number.value) else panic("the row has homes")
  saved = home_at(Gate { plot: lowest.plot, frontage: lowest.frontage }, ring, [])
  if lowest.number.value - saved.number.value is 0 | 2 { return }

  for gate in row[5..] {
    home = home_at(gate, ring, street)
    expect home.number.text() == home_at(gate, open, street).number.text()
    street.push(home)
  }
}
