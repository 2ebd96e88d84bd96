import ./sketch { at, steps, tiles }

fn paved(strokes: [List<(Int, Int)>]) -> Ground {
  var ground = Ground {}
  for stroke in strokes { ground.pave(tiles(stroke)) }
  ground
}

test "tiles that are dropped one at a time join up" {
  expect paved([[(0, 0)], [(2, 0)], [(1, 0)], [(3, 1)]]).links.values()
    == [[at(1, 0)], [at(1, 0), at(3, 1)], [at(0, 0), at(2, 0)], [at(2, 0)]]
}

test "a dropped tile doesn't cut a corner" {
  expect paved([[(0, 0)], [(1, 0)], [(1, 1)]]).roads == steps([(0, 0), (1, 0), (1, 1)])
}

test "a dead end joins the road ahead of it, whichever came first" {
  expect paved([[(0, 0), (4, 0)], [(2, 3), (2, 1)]]).arm_count(at(2, 0)) == 3
  expect paved([[(2, 3), (2, 1)], [(0, 0), (4, 0)]]).arm_count(at(2, 0)) == 3
}

test "two dead ends that just miss each other are joined" {
  expect paved([[(0, 0), (2, 0)], [(3, 1), (5, 1)]]).are_joined(at(2, 0), at(3, 1))
}

test "roads that run side by side stay apart" {
  expect paved([[(0, 0), (4, 0)], [(0, 1), (3, 1)]]).roads.size == 7
}

test "drawing over a road changes nothing" {
  expect paved([[(0, 0), (4, 0)], [(4, 0), (0, 0)]]) == paved([[(0, 0), (4, 0)]])
}

test "a road fells trees, bridges water and breaks off at a house" {
  var ground = Ground {}
  ground.place(:trees, at(1, 0))
  ground.place(:water, at(2, 0))
  ground.place(:house, at(4, 0))
  ground.pave(tiles([(0, 0), (6, 0)]))
  expect ground.roads == steps([(0, 0), (3, 0)]) + steps([(5, 0), (6, 0)])
  expect ground.tiles_with(:trees) == [] and ground.tiles_with(:house) == [at(4, 0)]

  ground.clear(at(2, 0))
  expect ground.tiles_with(:water) == [at(2, 0)] and ground.roads.size == 2
}

test "only water can be put on a road" {
  var ground = paved([[(0, 0), (2, 0)]])
  for piece in [Piece.trees, :house, :landmark(:mill)] { ground.place(piece, at(1, 0)) }
  expect ground.pieces.is_empty()
  ground.place(:water, at(1, 0))
  expect ground.tiles_with(:water) == [at(1, 0)]
}

type Corner = Int where 0 <= it < 5
type Work = pave(List<(Corner, Corner)>) | place(Piece, Corner, Corner) | clear(Corner, Corner)

test "the links match the segments, and no building stands in a road" (works: List<Work>) {
  var ground = Ground {}
  for work in works {
    match work {
      :pave(corners) => ground.pave(grid.line(corners.map(((x, y)) => at(x, y))))
      :place(piece, x, y) => ground.place(piece, at(x, y))
      :clear(x, y) => ground.clear(at(x, y))
    }
  }

  expect ground.links.values().sum(joined => Int(joined.size)) == 2 * ground.roads.size
  for road in ground.roads {
    expect ground.are_joined(road.from, road.to) and ground.are_joined(road.to, road.from)
  }

  expect ground.links.all((tile, _) => not ground.has_building(tile))
}
