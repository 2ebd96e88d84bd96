import ./sketch { steps }

fn traced(roads: [Step]) -> List<Route> { trace(roads, junctions.pairs_of(roads)) }

test "a side road is a route of its own" {
  main = steps([(0, 0), (4, 0)])
  side = steps([(2, 0), (2, 3)])
  expect traced(main + side) == [main, side]
}

test "a straighter road takes over a corner" {
  corner = steps([(0, 0), (2, 0), (2, 2)])
  expect traced(corner) == [corner]
  expect traced(corner + steps([(4, 0), (2, 0)]))
    == [steps([(0, 0), (4, 0)]), steps([(2, 0), (2, 2)])]
}

test "a route is traced both ways from its oldest segment" {
  expect traced(steps([(3, 0), (5, 0)]) + steps([(3, 0), (0, 0)])) == [steps([(0, 0), (5, 0)])]
}

test "a ring is one route, and so is a road that crosses itself" {
  ring = steps([(0, 0), (2, 0), (2, 2), (0, 2), (0, 0)])
  expect traced(ring).map(route => route.size) == [8]
  knot = steps([(0, 2), (4, 2), (4, 0), (2, 0), (2, 4)])
  expect traced(knot) == [knot]
}
