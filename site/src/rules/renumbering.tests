// Renumbering a street on request, and the old addresses that it leaves.

import ./sketch { added_notices, at, built, dated, doors, found, houses, reloaded, road, tiles }
import ./town { Change, Town }

fn one_by_one(plots: [(Int, Int)]) -> List<Change> { plots.map(plot => houses([plot])) }

fn numbers(town: Town, plots: [(Int, Int)]) -> Text {
  plots.map(plot => doors(town, [plot])).join(" ")
}

fn extended_backward() -> Town {
  built(
    [road([(6, 5), (12, 5)]), houses([(6, 4), (8, 4)]), houses([(7, 6)]), road([(6, 5), (2, 5)])]
      + one_by_one([(2, 4), (3, 4), (4, 6)])
  )
}

fn from_the_west() -> Town {
  extended_backward().with_street_renumbered(1, :west).after(houses([(5, 4)]))
}

test "a street that was extended backward is renumbered in a day, with numbers saved" {
  before = extended_backward()
  expect doors(before, [(2, 4), (8, 4)]) == "1A 1B ? ? 1 3 5"
  after = before.with_street_renumbered(1, :west)
  expect doors(after, [(2, 4), (8, 4)]) == "1 3 ? ? 9 11 13"
  expect numbers(after, [(4, 6), (7, 6)]) == "6 12"

  added = dated(added_notices(before, after))
  expect added.size == 7 and added.all(line => line.starts_with("8: "))
  expect added.has("8: 1A Lovelace Street is now 1 Lovelace Street.")

  expect doors(from_the_west(), [(5, 4)]) == "7"
  expect from_the_west().with_street_renumbered(1, :west) == from_the_west()
}

test "after a renumbering and a reload, old addresses lead to the right doors" {
  town = reloaded(from_the_west())
  expect found(town, "1a  lovelace street") == ["2,4 is now 1 Lovelace Street"]
  expect found(town, "1 Lovelace Street") == ["2,4 has it", "6,4 is now 9 Lovelace Street"]
  expect found(town, "5 Lovelace Road") == ["8,4 is now 13 Lovelace Street"]
  expect found(town, "4 Lovelace Road") == []
  expect town.old_addresses(at(6, 4)) == ["1 Lovelace Road", "1 Lovelace Street"]
}

test "a street that's renumbered from its other end carries on that way" {
  town = from_the_west().with_street_renumbered(1, :east)
  expect doors(town, [(2, 4), (8, 4)]) == "22 20 ? 16 14 12 10"
  expect numbers(town, [(4, 6), (7, 6)]) == "17 11"
  expect found(town, "1 Lovelace Street")
    == ["2,4 is now 22 Lovelace Street", "6,4 is now 14 Lovelace Street"]

  longer = reloaded(town).after(road([(2, 5), (0, 5)])).after(houses([(1, 4)]))
  expect doors(longer, [(1, 4), (8, 4)]) == "24 22 20 ? 16 14 12 10"
  expect numbers(longer, [(4, 6), (7, 6)]) == "17 11"
}

test "a renumbered street keeps its direction with no homes, even from a dead end" {
  close = built([road([(0, 0), (9, 0)]), road([(4, 0), (4, 4)]), houses([(5, 4)])])
  expect doors(close, [(5, 4)]) == "9"
  emptied = reloaded(close.with_street_renumbered(2, :south).after(:clear(tiles([(5, 4)]))))
  expect doors(emptied.after(houses([(5, 4), (5, 3)])), [(5, 4), (5, 3)]) == "2 4"
  longer = emptied.after(road([(4, 4), (4, 6)]))
  expect doors(longer.after(houses([(5, 6), (5, 5)])), [(5, 6), (5, 5)]) == "2 4"
}

test "both parts of a split keep the new direction, and a join with homes can turn it" {
  town = built([road([(0, 5), (9, 5)]), houses([(8, 4)])]).with_street_renumbered(1, :east)
  split = town.after(:clear(tiles([(4, 5)])))
  expect doors(split.after(houses([(0, 4), (3, 4)])), [(0, 4), (3, 4)]) == "8 6 4 2"

  var joined = town.after(:clear(tiles([(8, 4)])))
  for change in [road([(12, 5), (15, 5)]), houses([(12, 4)]), road([(9, 5), (12, 5)])] {
    joined = joined.after(change)
  }

  expect doors(joined, [(12, 4)]) == "1"
}

test "old addresses go with an erased house, and outlast an erased road" {
  town = from_the_west().after(:clear(tiles([(2, 4)]))).after(houses([(2, 4)]))
  expect found(town, "1 Lovelace Street") == ["2,4 has it", "6,4 is now 9 Lovelace Street"]
  expect town.old_addresses(at(2, 4)) == [] and found(town, "1A Lovelace Street") == []

  roadless = town.after(:clear(tiles([(2, 5), (12, 5)])))
  expect found(roadless, each("9 Lovelace Street", "1 Lovelace Road")) == ["6,4 is waiting"]
}

test "the set-back row is numbered last, with letters where there's no room" {
  plots = [(5, 3), (6, 4), (4, 3), (5, 4), (6, 5)]
  before = built([road([(3, 3), (8, 8)])] + one_by_one(plots))
  expect numbers(before, plots) == "3 5 1 3A 7"
  after = before.with_street_renumbered(1, :north_west)
  expect numbers(after, plots) == "1A 3A 1 3 5" and before.moves_to(after).size == 4
  expect found(after, "3A Lovelace Terrace") == ["6,4 has it", "5,4 is now 3 Lovelace Terrace"]
}

test "a set-back house that comes before number 1 takes it, so that the side still rises" {
  plots = [(4, 2), (4, 3), (5, 3), (5, 4)]
  before = built([road([(3, 3), (8, 8)])] + one_by_one(plots.reversed()))
  expect numbers(before.with_street_renumbered(1, :north_west), plots) == "1 1A 1B 3"
}

test "a home inside a bend is numbered by the leg that it faces" {
  town = built([road([(2, 10), (6, 10), (6, 14)]), houses([(4, 11), (5, 11), (5, 12)])])
  expect doors(town, [(4, 11), (5, 11), (5, 12)]) == "6 8 18"
  expect doors(town.with_street_renumbered(1, :south_east), [(4, 11), (5, 11), (5, 12)])
    == "17 15 5"
}

test "a ring is renumbered either way round, from the second tile of its oldest road" {
  plots = [(5, 3), (9, 6), (6, 9), (3, 6), (6, 5)]
  before = built([road([(4, 4), (8, 4), (8, 8), (4, 8), (4, 4)])] + one_by_one(plots))
  expect numbers(before, plots) == "1 15 27 39 4"
  after = reloaded(before.with_street_renumbered(1, :anticlockwise))
  expect numbers(after, plots) == "2 36 24 12 47"
  expect after.with_street_renumbered(1, :anticlockwise) == after
  expect numbers(after.with_street_renumbered(1, :clockwise), plots) == "1 15 27 39 4"
}
