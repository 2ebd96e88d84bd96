import ../rules/sketch { at, tiles }

fn dragged(points: [(Int, Int)]) -> List<Tile> {
  var stroke = Stroke(at(0, 0))
  for (x, y) in points { stroke.move_to(Point { x: F64(x), y: F64(y) }) }
  stroke.tiles()
}

test "a diagonal drag that clips corners stays diagonal" {
  expect dragged([(45, 35), (62, 50), (75, 85), (90, 102)]) == tiles([(0, 0), (2, 2)])
}

test "a quick drag leaves no gaps, and stops at the edge of the map" {
  expect dragged([(20, 5000)]) == tiles([(0, 0), (0, 19)])
}

test "going back shortens the stroke" {
  expect dragged([(220, 20), (100, 20)]) == tiles([(0, 0), (2, 0)])
}
