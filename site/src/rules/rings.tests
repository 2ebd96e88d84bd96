// The numbers that new houses get on a ring.
import json

import ./sketch { at, built, doors, houses, road, tiles }
import ./town { SavedTown, Town }

fn reloaded(town: Town) -> Town { json.decode<SavedTown>(json.encode(town.saved())).restored() }

const square = road([(2, 5), (12, 5), (12, 10), (2, 10), (2, 5)])
const rest_of_the_way: List<(Int, Int)> = [(7, 4), (13, 4), (13, 11), (1, 11), (1, 4)]

// Every other number, as the doors along one side have them.
fn counting(from: Int, to: Int) -> Text {
  List.filled_by((to - from) / 2 + 1, i => "{from + 2 * i}").join(" ")
}

fn with_four_houses() -> Town { built([square, houses([(3, 4), (6, 4)])]) }

test "after 221B on a ring, the houses count on from 7 all the way round" {
  chosen = with_four_houses().with_house_numbered(at(5, 4), "221B")
  town = each(chosen, reloaded(chosen)).after(houses(rest_of_the_way))
  expect doors(town, [(3, 4), (6, 4)]) == "1 3 221B 7"
  expect doors(town, rest_of_the_way) == counting(9, 73)
}

test "a ring can start at 100, and counts from there both ways and on both sides" {
  first = built([square, houses([(6, 6)])])
  expect doors(first, [(6, 6)]) == "8"
  town = first.with_house_numbered(at(6, 6), "100")
    .after(houses([(7, 6), (8, 6)]))
    .after(houses([(5, 6)]))
    .after(houses([(6, 4)]))
  expect doors(town, [(5, 6), (8, 6)]) == "98 100 102 104" and doors(town, [(6, 4)]) == "99"
}

test "1001 follows 999 on a ring" {
  first = built([square, houses([(3, 4)])]).with_house_numbered(at(3, 4), "999")
  expect doors(first.after(houses([(4, 4), (6, 4)])), [(3, 4), (6, 4)]) == "999 1001 1003 1005"
}

test "a small ring that's made from a longer street counts on from its home" {
  town = built([
    road([(0, 5), (24, 5)]),
    houses([(22, 4)]),
    :clear(tiles([(0, 5), (20, 5)])),
    road([(24, 5), (24, 8), (21, 8), (21, 5)]),
    houses([(23, 4), (24, 4)]),
  ])
  expect doors(town, [(22, 4), (24, 4)]) == "45 47 49"
}
