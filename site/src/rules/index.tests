import ./sketch { built, houses, road }

test "a street's squares take in its farthest tiles, and not just its ends" {
  town = built([road([(6, 6), (6, 2), (13, 2), (13, 9), (2, 9), (2, 7)])])
  expect squares(town.streets[0]) == "A1–D3"
  expect squares(built([road([(5, 5), (7, 5)])]).streets[0]) == "B2"
}

test "doors are listed by number and then by letter, whatever order they were saved in" {
  town = built([
    road([(5, 5), (12, 5)]),
    houses([(10, 4)]),
    houses([(5, 4), (6, 4)]),
    road([(5, 5), (1, 5)]),
    houses([(4, 4), (3, 4)]),
    :clear(sketch.tiles([(5, 4)])),
    houses([(2, 4)]),
  ])
  expect doors(town.streets[0], true) == ["1", "1A", "1B", "3", "11"]
}
