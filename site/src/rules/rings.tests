// The numbers that new houses get on a ring.
import random

import ./grid { Step, Tile }
import ./homes { Home, Number }
import ./junctions { pairs_of }
import ./numbering { Gate }
import ./routes
import ./sketch { at, built, doors, houses, reloaded, road, steps, tiles }
import ./town { Town }

const square = road([(2, 5), (12, 5), (12, 10), (2, 10), (2, 5)])
const rest_of_the_way: List<(Int, Int)> = [(7, 4), (13, 4), (13, 11), (1, 11), (1, 4)]

// Every other number, as the doors along one side have them.
fn counting(from: Int, to: Int) -> Text {
  List.filled_by((to - from) / 2 + 1, i => "{from + 2 * i}").join(" ")
}

fn with_four_houses() -> Town { built([square, houses([(3, 4), (6, 4)])]) }

test "after 221B on a ring, the houses count on from 7 all the way round" {
  chosen = with_four_houses().with_house_numbered(at(5, 4), "221B")
  town = each(chosen, reloaded(chosen)).after(houses(rest_of_the_way))
  expect doors(town, [(3, 4), (6, 4)]) == "1 3 221B 7"
  expect doors(town, rest_of_the_way) == counting(9, 73)
}

test "a ring's numbers can begin at 100, and count from there both ways and on both sides" {
  first = built([square, houses([(6, 6)])])
  expect doors(first, [(6, 6)]) == "8"
  town = first.with_house_numbered(at(6, 6), "100")
    .after(houses([(7, 6), (8, 6)]))
    .after(houses([(5, 6)]))
    .after(houses([(6, 4)]))
  expect doors(town, [(5, 6), (8, 6)]) == "98 100 102 104" and doors(town, [(6, 4)]) == "99"
}

test "1001 follows 999 on a ring" {
  first = built([square, houses([(3, 4)])]).with_house_numbered(at(3, 4), "999")
  expect doors(first.after(houses([(4, 4), (6, 4)])), [(3, 4), (6, 4)]) == "999 1001 1003 1005"
}

test "a small ring that's made from a longer street counts on from its home" {
  town = built([
    road([(0, 5), (24, 5)]),
    houses([(22, 4)]),
    :clear(tiles([(0, 5), (20, 5)])),
    road([(24, 5), (24, 8), (21, 8), (21, 5)]),
    houses([(23, 4), (24, 4)]),
  ])
  expect doors(town, [(22, 4), (24, 4)]) == "45 47 49"
}

test "a number that's just a lap ahead, or first in its row, doesn't move a ring's cut" {
  (plot, typed) = each((at(5, 4), "81"), (at(3, 4), "221B"), (at(3, 4), "51B"), (at(6, 4), "7A"))
  town = with_four_houses().with_house_numbered(plot, typed).after(houses(rest_of_the_way))
  expect doors(town.after(houses([(2, 4)])), rest_of_the_way + [(2, 4)]) == counting(9, 75)
}

test "a ring's only home is counted on from all the way round, whatever its number" {
  first = each(5, 51, 75, 77, 153)
  town = built([square, houses([(3, 4)])]).with_house_numbered(at(3, 4), "{first}")
  way = [(4, 4)].list() + rest_of_the_way + [(2, 4)]
  expect doors(town.after(houses(way)), way) == counting(first + 2, first + 74)
}

test "a ring whose numbers begin high carries on past a first house that's a little higher" {
  town = built([square, houses([(3, 4)])])
    .with_house_numbered(at(3, 4), "101")
    .after(houses([(4, 4), (6, 4)]))
    .with_house_numbered(at(3, 4), "111")
  expect doors(town.after(houses([(7, 4), (10, 4)])), [(3, 4), (10, 4)])
    == "111 103 105 107 109 111A 113 115"
}

test "a house that gets its first number back doesn't break a row that crosses the ring's start" {
  town = built([square, houses([(5, 4)])])
    .with_house_numbered(at(5, 4), "101")
    .after(houses([(4, 4), (2, 4)]))
    .after(houses([(6, 4)]))
    .with_house_numbered(at(5, 4), "5")
  expect doors(town.after(houses([(7, 4)])), [(2, 4), (7, 4)]) == "95 97 99 5 103 105"
}

test "numbers that fall leave no room on a ring, except where it begins" {
  first = each(1, 101)
  town = built([square, houses([(3, 4)])])
    .with_house_numbered(at(3, 4), "{first}")
    .after(houses([(4, 4), (7, 4)].list() + rest_of_the_way))
    .after(:clear(tiles([(5, 4), (6, 4)])))
    .with_house_numbered(at(4, 4), "221B")
    .after(houses([(2, 4), (6, 4)]))
  expect doors(town, [(2, 4), (7, 4)]) == "{first + 74} {first} 221B 221 221A {first + 8}"
}

test "a full ring that's made longer has letters in its new part" {
  outside = [(2, 4), (7, 4), (7, 9), (1, 9), (1, 4)]
  town = built([
    road([(2, 5), (6, 5), (6, 8), (2, 8)]),
    houses([(2, 4)]),
    road([(2, 8), (2, 5)]),
    houses(outside),
    :clear(tiles([(6, 5), (7, 5), (7, 8), (6, 8), (6, 5)])),
    :clear(tiles([(6, 4), (7, 4)]) + tiles([(6, 9), (7, 9)])),
    road([(5, 5), (9, 5), (9, 8), (5, 8)]),
    houses([(6, 4), (10, 4), (10, 9), (6, 9)]),
  ])
  expect doors(town, [(5, 4), (10, 4), (10, 9), (5, 9)])
    == "7 9 11 13 15 17 19 21 23 23A 23B 23C 23D 23E 23F 25"
}

test "a ring that's drawn first begins again at its start, though set-back houses put it out" {
  town = built([
    road([(8, 2), (14, 8), (8, 14), (2, 8), (8, 2)]),
    houses([(2, 7), (2, 6), (3, 6), (3, 5), (4, 5), (4, 4)]),
    :clear(tiles([(2, 7), (3, 6)])),
    houses([(10, 3)]),
  ])
  expect doors(town, [(4, 4)]) == "51" and doors(town, [(10, 3)]) == "3"
}

// A Square or a Circus, which goes either way round.
fn any_ring(edit rng: random.Rng) -> List<Step> {
  (cut, wide, tall) = (rng.below(3), 2 + rng.below(8), 2 + rng.below(5))
  (east, south) = (2 + 2 * cut + wide, 2 + 2 * cut + tall)
  route = steps([
    (2 + cut, 2), (east - cut, 2), (east, 2 + cut), (east, south - cut), (east - cut, south),
    (2 + cut, south), (2, south - cut), (2, 2 + cut), (2 + cut, 2),
  ])
  starting_anywhere(if rng.below(2) == 0 { route } else { routes.reversed(route) }, edit rng)
}

// A ring starts at its oldest road, which can be any of them.
fn starting_anywhere(ring: [Step], edit rng: random.Rng) -> List<Step> {
  first = rng.below(ring.size)
  ring[first..].list() + ring[..first].list()
}

// The plots that a street saves numbers for, in the order of those numbers.
fn gates_along(route: [Step]) -> List<Gate> {
  (line, pairs) = (routes.tiles(route), pairs_of(route))
  plots = Set.of(line.flat_map(tile => tile.neighbors())).keys().filter(plot => not line.has(plot))
  plots
    .filter_map(plot => Gate { plot, frontage: try homes.nearest_frontage(route, plot, pairs) })
    .filter(gate => homes.standing(gate.frontage, gate.plot) != :set_back)
    .sorted_by(gate => home_at(gate, route, []).number.value)
}

fn home_at(gate: Gate, route: [Step], neighbors: [Home]) -> Home {
  numbering.new_home(gate.plot, gate.frontage, route, neighbors)
}

// Gives one of the homes a number from 3 up that's for its side, if that's free.
fn choose(edit street: List<Home>, index: Int, edit rng: random.Rng) {
  home = street[index]
  value = 2 * rng.below([10, 60, 497][rng.below(3)]) + if home.number.is_odd() { 3 } else { 4 }
  number = Number { value, suffix: [0, 2][rng.below(2)] }
  if street.any(other => other.number == number) { return }
  street[index] = Home(home.plot, home.frontage, number)
}

test "a ring that begins at 1 and 2 is numbered as if it were open, whatever else is chosen" (
  seed: u16,
) {
  var rng = random.new(seed)
  ring = any_ring(edit rng)
  open = ring[..ring.size - 1]
  var gates = gates_along(open)
  var street = gates[..2].map(gate => home_at(gate, ring, []))
  if street.any(home => home.number.value > 2) { return }

  rng.shuffle(edit gates[2..])
  for gate in gates[2..] {
    home = home_at(gate, ring, street)
    expect home.number.text() == home_at(gate, open, street).number.text()
    street.push(home)
    if rng.below(6) == 0 { choose(edit street, street.size - 1, edit rng) }
  }
}

test "a row of houses carries on as it would have, wherever its street is closed into a ring" (
  seed: u16,
) {
  var rng = random.new(seed)
  way = any_ring(edit rng)
  (open, ring) = (way[..way.size - 1], starting_anywhere(way, edit rng))

  // The inside skips at the bends, so a plot there can be nearer to the row's other end.
  sides = gates_along(open).group_by(gate => homes.is_on_left(gate.frontage, gate.plot))
  row = sides.values().max_by(side => side.size) else panic("a ring has an outside")

  // The row begins at any number, and may have one that's out of order, with a gap after it.
  var street: List<Home> = [home_at(row[0], open, [])]
  choose(edit street, 0, edit rng)
  for gate in row[1..5] { street.push(home_at(gate, open, street)) }
  if rng.below(2) == 0 { choose(edit street, 1 + rng.below(2), edit rng) }
  if rng.below(2) == 0 { _ = street.remove(3) }

  // A number that counts back to 1 at the ring's own start says that the numbers begin there.
  for home in street {
    saved = home_at(Gate { plot: home.plot, frontage: home.frontage }, ring, [])
    if home.number.value - saved.number.value is 0 | 2 { return }
  }

  for gate in row[5..] {
    home = home_at(gate, ring, street)
    expect home.number.text() == home_at(gate, open, street).number.text()
    street.push(home)
  }
}
