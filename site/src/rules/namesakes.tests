import ./sketch { steps, tiles }

fn found_with(piece: ground.Piece, corners: [(Int, Int)]) -> List<Namesake> {
  var land = Ground()
  for tile in tiles(corners) { land.place(piece, tile) }
  around(steps([(5, 5), (9, 5)]), 0, land, river_tiles(land))
}

test "a landmark counts from two tiles away, but not three" {
  expect found_with(:landmark(:mill), [(11, 7)]) == [:landmark(:mill), :worthy]
  expect found_with(:landmark(:mill), [(12, 5)]) == [:worthy]
}

test "water is a pond until it reaches the edge" {
  expect found_with(:water, [(6, 1), (6, 3)]) == [:pond, :worthy]
  expect found_with(:water, [(6, 0), (6, 3)]) == [:river, :worthy]
  expect found_with(:water, [(6, 0), (6, 5)]) == [:river, :bridge, :worthy]
}

test "it takes three trees to make a wood" {
  expect found_with(:trees, [(5, 3), (6, 3)]) == [:worthy]
  expect found_with(:trees, [(5, 3), (7, 3)]) == [:woods, :worthy]
}

test "it takes sixteen homes to make a high street" {
  route = steps([(5, 5), (9, 5)])
  expect around(route, 15, Ground(), Set()) == [:worthy]
  expect around(route, 16, Ground(), Set()) == [:bustle, :worthy]
}

test "the nearer of two landmarks comes first" {
  var land = Ground()
  land.place(:landmark(:mill), sketch.at(4, 3))
  land.place(:landmark(:inn), sketch.at(9, 6))
  expect around(steps([(5, 5), (9, 5)]), 0, land, Set())
    == [:landmark(:inn), :landmark(:mill), :worthy]
}
