import ./sketch { steps }

fn offered(corners: [(Int, Int)]) -> Text {
  expect choices(routes.reversed(steps(corners))) == choices(steps(corners))
  choices(steps(corners))
    .map(choice => "{choice.start.name} {choice.first.from.x},{choice.first.from.y}")
    .join(" / ")
}

test "each end is named for where it lies from the other, whichever way the street runs" {
  expect offered([(2, 5), (9, 7)]) == "west 2,5 / east 9,7"
  expect offered([(2, 6), (8, 6), (8, 4), (2, 4)]) == "north 2,4 / south 2,6"
  expect offered([(2, 10), (6, 10), (6, 14)]) == "north_west 2,10 / south_east 6,14"
  expect offered([(8, 3), (4, 5)]) == "south_west 4,5 / north_east 8,3"
}

test "a ring goes clockwise or anticlockwise" {
  square = [(4, 4), (8, 4), (8, 8), (4, 8), (4, 4)]
  expect start_of(steps(square)) == :clockwise
  expect offered(square) == "clockwise 4,4 / anticlockwise 4,4"
}

test "a figure of eight goes by its larger loop, and has both choices if they're equal" {
  expect start_of(steps([(4, 4), (9, 4), (9, 9), (4, 9), (4, 2), (2, 2), (2, 4), (4, 4)]))
    == :clockwise
  expect offered([(4, 4), (6, 4), (6, 6), (4, 6), (4, 2), (2, 2), (2, 4), (4, 4)])
    == "clockwise 4,4 / anticlockwise 4,4"
}
