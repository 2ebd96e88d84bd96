import ./junctions
import ./numbering
import ./sketch { at, steps, tiles }

// The kind of a street that's drawn on a map whose top row is already a road.
fn kind(corners: [(Int, Int)], houses: [(Int, Int)] = [], trees: [(Int, Int)] = []) -> Kind {
  var land = Ground()
  land.pave(tiles([(0, 0), (20, 0)]))
  land.pave(tiles(corners))
  for tile in tiles(trees) { land.place(:trees, tile) }

  route = steps(corners)
  var lining = List<Home>()
  for (x, y) in houses {
    frontage = homes.nearest_frontage(route, at(x, y), junctions.pairs_of(route))
      else panic("no road runs past the plot")
    lining.push(numbering.new_home(at(x, y), frontage, route, lining))
  }

  kind_of(route, lining, land)
}

test "a ring is a square or a circus" {
  expect kind([(5, 5), (8, 5), (8, 8), (5, 8), (5, 5)]) == :square
  expect kind([(5, 5), (7, 5), (8, 6), (8, 8), (5, 8), (5, 5)]) == :circus
}

test "bends that go one way make a crescent, and both ways a lane" {
  expect kind([(2, 0), (4, 2), (7, 2), (9, 0)]) == :crescent
  expect kind([(2, 0), (4, 2), (7, 2), (9, 4)]) == :lane
  expect kind([(2, 0), (2, 4), (7, 4)]) == :road
}

test "an arc with kinks in it is still a crescent" {
  expect kind([(2, 0), (4, 2), (5, 2), (6, 3), (9, 3), (10, 2), (11, 2), (13, 0)]) == :crescent
}

test "a hook at the end of a long straight isn't a crescent" {
  expect kind([(2, 0), (2, 12), (3, 13), (5, 13)]) == :road
}

test "a close is short, and has one way out" {
  expect kind([(2, 0), (2, 5)]) == :close
  expect kind([(2, 0), (2, 6)]) == :road
  expect kind([(2, 3), (2, 5)]) == :road
  expect kind([(4, 0), (0, 4)]) == :road  // This one runs off the map.
  expect kind([(2, 0), (3, 1), (4, 0)]) == :passage
}

test "what lines a road can make it a terrace, a street or an avenue" {
  road = [(2, 5), (9, 5)]
  expect kind(road, houses: [(2, 4), (3, 4), (4, 4)]) == :road
  expect kind(road, houses: [(2, 4), (3, 4), (4, 4), (5, 4)]) == :terrace
  expect kind(road, houses: [(2, 4), (3, 4), (4, 4), (5, 6)]) == :street
  expect kind(road, trees: [(2, 4), (4, 4)]) == :road
  expect kind(road, trees: [(2, 4), (5, 4)]) == :avenue
}

test "a terrace can be on the even side" {
  expect kind([(2, 5), (9, 5)], houses: [(2, 6), (3, 6), (4, 6), (5, 6)]) == :terrace
}

test "a long avenue needs a tree for every two segments" {
  expect kind([(2, 5), (14, 5)], trees: [(2, 4), (6, 4)]) == :road
  expect kind([(2, 5), (14, 5)], trees: [(2, 4), (7, 4)]) == :avenue
}

test "a passage has three segments at most" {
  length = each(3, 4)
  var land = Ground()
  for y in [0, length] { land.pave(tiles([(0, y), (9, y)])) }
  land.pave(tiles([(4, 0), (4, length)]))
  expect kind_of(steps([(4, 0), (4, length)]), [], land)
    == if length == 3 { :passage } else { :road }
}
