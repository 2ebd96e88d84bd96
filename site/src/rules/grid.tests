import ./sketch { at, steps }

test "squares are lettered across and numbered down" {
  expect [at(0, 0), at(3, 3), at(4, 3), at(3, 4), at(27, 19)].map(tile => tile.square())
    == ["A1", "A1", "B1", "A2", "G5"]
}

test "a corner of the map has three neighbors" {
  expect at(27, 0).neighbors() == [at(26, 0), at(26, 1), at(27, 1)]
}

test "turns are counted in eighths, to the right" {
  east = steps([(4, 5), (5, 5)])[0]
  clockwise = [(6, 5), (6, 6), (5, 6), (4, 6), (4, 5), (4, 4), (5, 4), (6, 4)]
  expect clockwise.map(to => east.turn_to(steps([(5, 5), to])[0])) == [0, 1, 2, 3, 4, -3, -2, -1]
}

test "a line runs diagonally, and then straight" {
  expect line([at(0, 0), at(3, 1)]) == [at(0, 0), at(1, 1), at(2, 1), at(3, 1)]
}
