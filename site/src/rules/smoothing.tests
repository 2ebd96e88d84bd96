import random

import ./sketch { built, houses, road, tiles }

const zigzag = [(1, 5), (2, 4), (3, 4), (4, 3), (7, 3)]

test "a zigzag and a notch are ironed out" {
  expect smoothed(tiles(zigzag), Ground()) == tiles([(1, 5), (3, 3), (7, 3)])
  expect smoothed(tiles([(1, 5), (2, 4), (2, 3), (3, 3), (4, 2)]), Ground())
    == tiles([(1, 5), (4, 2)])
}

test "a kink stays if it goes round a house, or meets a road" {
  expect smoothed(tiles(zigzag), built([houses([(3, 3)])]).land) == tiles(zigzag)
  expect smoothed(tiles(zigzag), built([road([(3, 4), (3, 8)])]).land) == tiles(zigzag)
}

test "a loop that's closed at a kink stays closed" {
  loop_with_a_tail = tiles(zigzag + [(7, 8), (3, 8), (3, 4)])
  land = built([:pave(smoothed(loop_with_a_tail, Ground()))]).land
  expect land.arm_count(sketch.at(3, 4)) == 3
}

test "corners and winding that were meant are left alone" {
  meant = tiles([(1, 5), (3, 5), (4, 4), (5, 4), (6, 5), (8, 5), (8, 8), (10, 8), (10, 11)])
  expect smoothed(meant, Ground()) == meant
}

test "a smoothed road is unbroken, keeps its ends and stays near the stroke" (corners: List<Tile>) {
  stroke = grid.line(corners)
  smooth = smoothed(stroke, Ground())
  expect smooth.first() == stroke.first() and smooth.last() == stroke.last()
  for i in 1..smooth.size {
    expect smooth[i].distance(smooth[i - 1]) == 1
      and stroke.any(tile => tile.distance(smooth[i]) <= 1)
  }
}

// The junctions and dead ends of a road, and how many arms each has.
fn forks_and_ends(line: [Tile]) -> Map<Tile, Int> {
  var land = Ground()
  land.pave(line)
  Map.of(line, tile => (tile, land.arm_count(tile))).filter((_, arms) => arms != 2)
}

test "smoothing neither makes nor breaks a junction where a stroke meets itself" (seed: u16) {
  var rng = random.new(seed)
  for _ in 0..20 {
    var corners: List<Tile> = [sketch.at(9, 9)]
    for i in 0..12 {
      nearby = corners[i].within(3)
      corners.push(nearby[rng.below(nearby.size)])
    }

    stroke = grid.line(corners)
    expect forks_and_ends(smoothed(stroke, Ground())) == forks_and_ends(stroke)
  }
}
