import ./ground { Piece }
import ./sketch { at, built, houses, road, tiles }

test "a junction is busy once eight houses are within two tiles" {
  quiet = built([
    road([(0, 5), (9, 5)]),
    road([(5, 5), (5, 9)]),
    houses([(2, 4), (8, 4)]),
    houses([(3, 6), (4, 6)]),
  ])
  expect junctions(quiet.land) == [:on_tile(at(5, 5))] and busy_junctions(quiet.land) == []
  expect busy_junctions(quiet.after(houses([(7, 7)])).land) == [:on_tile(at(5, 5))]
}

test "a landmark counts as four houses, and diagonals that cross are one junction" {
  quiet = built([
    road([(1, 1), (8, 8)]),
    road([(8, 1), (1, 8)]),
    houses([(4, 3), (5, 3)]),
    houses([(4, 6)]),
    :place(:landmark(:school), tiles([(3, 4)])),
  ])
  expect busy_junctions(quiet.land) == []
  expect busy_junctions(quiet.after(houses([(5, 6)])).land)
    == [:between(Step { from: at(4, 4), to: at(5, 5) })]
}

test "trees and water send nobody across" {
  seven = built([
    road([(0, 5), (9, 5)]),
    road([(5, 5), (5, 9)]),
    houses([(3, 4), (7, 4)]),
    houses([(3, 6), (4, 6)]),
  ])
  expect busy_junctions(seven.after(:place(each(Piece.trees, :water), tiles([(6, 6)]))).land) == []
}

test "where diagonals cross, a house has to be within two tiles of all four round the crossing" {
  seven = built([
    road([(1, 1), (8, 8)]),
    road([(8, 1), (1, 8)]),
    houses([(4, 3), (5, 3)]),
    houses([(4, 6)]),
    :place(:landmark(:school), tiles([(3, 4)])),
  ])
  expect busy_junctions(seven.after(houses([each((2, 4), (7, 4), (4, 2), (4, 7))])).land) == []
}
