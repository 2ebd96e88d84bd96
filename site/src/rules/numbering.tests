import random

import ./junctions { pairs_of }
import ./sketch { at, steps }

fn build(edit built: List<Home>, route: [Step], plots: [(Int, Int)]) -> Text {
  for (x, y) in plots {
    plot = at(x, y)
    frontage =
      homes.nearest_frontage(route, plot, pairs_of(route)) else panic("no road runs past the plot")
    built.push(new_home(plot, frontage, route, built))
  }

  built.map(home => home.number.text()).join(" ")
}

test "numbers are saved for empty plots, whatever order the houses come in" {
  var built = List<Home>()
  expect build(edit built, steps([(0, 5), (9, 5)]), [
    (4, 4), (0, 4), (4, 6), (1, 6), (2, 4), (9, 4),
  ]) == "9 1 10 4 5 19"
}

test "houses before number 1 take letters" {
  var built = List<Home>()
  expect build(edit built, steps([(5, 5), (9, 5)]), [(5, 4), (6, 6)]) == "1 4"
  expect build(edit built, steps([(0, 5), (9, 5)]), [(4, 4), (3, 4), (4, 6), (3, 6)])
    == "1 4 1A 1B 2 2A"
}

test "a house that's squeezed between two others takes a letter" {
  var built = List<Home>()
  expect build(edit built, steps([(0, 1), (4, 5)]), [(1, 1), (2, 2), (2, 1)]) == "1 3 1A"
}

test "after Z comes the next number on that side" {
  expect Number { value: 1, suffix: 26 }.text() == "1Z"
  expect next_on_its_side(Number { value: 1, suffix: 26 }).text() == "3"
}

// A straight street's numbering, where each door is known by how many half steps along it is.
fn straight_pair(here: Int, is_odd: Bool, doors: [(Int, Number)]) -> Int {
  pairs = doors.map(((place, number)) => (place, (number.value - 1) / 2, number.is_odd()))
  nearest = pairs.min_by(door => (door.0 - here).abs()) else return here / 2
  side = pairs.filter(door => door.2 == is_odd).sorted()
  low = side.last_where(door => door.0 <= here)?.1 else -1
  high = side.first_where(door => door.0 > here)?.1 else 1000
  if high - low < 2 { return max(low, 0) }
  (nearest.1 + (here - nearest.0) / 2).clamp(low + 1, high - 1)
}

test "a straight street is numbered by its half steps, even as it grows at both ends" (seed: u16) {
  var rng = random.new(seed)
  heading = Step { from: at(9, 9), to: at(9, 9).neighbors()[rng.below(8)] }
  (dx, dy) = (heading.dx(), heading.dy())
  var built = List<Home>()
  for reach in [2, 4, 6] {
    route = steps([(9 - reach * dx, 9 - reach * dy), (9 + reach * dx, 9 + reach * dy)])
    var plots = at(9, 9).within(8).filter(plot => not built.any(home => home.plot == plot))
    rng.shuffle(edit plots)
    for plot in plots[..plots.size / 2] {
      frontage = homes.nearest_frontage(route, plot, pairs_of(route)) else continue
      doors = built.map(home => (half_steps(route[0], home.plot), home.number))
      pair = straight_pair(half_steps(route[0], plot), is_on_left(frontage, plot), doors)
      home = new_home(plot, frontage, route, built)
      expect (home.number.value - 1) / 2 == pair
      built.push(home)
    }
  }
}

fn half_steps(first: Step, plot: Tile) -> Int {
  ahead = first.dx() * (plot.x - first.from.x) + first.dy() * (plot.y - first.from.y)
  if first.is_diagonal() { ahead } else { 2 * ahead }
}
