import ../rules/sketch { built, houses, road }

test "stripes lie across each arm, and further out in a fork" {
  town = built([
    road([(0, 5), (9, 5)]),
    road([(5, 5), (8, 8)]),
    houses([(3, 4), (7, 4), (7, 3), (3, 3)]),
  ])
  expect zebras(town.land).map(zebra => (zebra.at.text(), zebra.heading))
    == [("198 220", 180.0), ("257 220", 0.0), ("246.2 246.2", 45.0)]
}
