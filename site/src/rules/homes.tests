import ./sketch { at, steps }

fn plots_beside(step: Step) -> List<Tile> {
  step.from.within(3).filter(plot => runs_past(step, plot))
}

test "a road runs past the plots at its sides, and not those at its ends" {
  expect plots_beside(steps([(5, 5), (6, 5)])[0]) == [at(5, 4), at(6, 4), at(5, 6), at(6, 6)]
  expect plots_beside(steps([(5, 5), (6, 6)])[0])
    == [at(6, 4), at(6, 5), at(7, 5), at(4, 6), at(5, 6), at(5, 7)]
}

test "north is on the left of someone who's walking east" {
  east = steps([(5, 5), (6, 5)])[0]
  expect is_on_left(east, at(5, 4)) and not is_on_left(east, at(5, 6))
}

test "a house faces the nearer of two roads" {
  slant = steps([(5, 3), (6, 4)])
  roads = steps([(3, 5), (7, 5)]) + slant
  expect nearest_frontage(roads, at(5, 4), junctions.pairs_of(roads)) == slant[0]
}
