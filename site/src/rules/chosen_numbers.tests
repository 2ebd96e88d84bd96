// Choosing a house's number, and what becomes of it afterward.

import ./refusals { Refusal }
import ./sketch { added_notices, at, built, dated, doors, found, houses, reloaded, road, tiles }
import ./town { Town }

fn terrace() -> Town { built([road([(2, 5), (12, 5)]), houses([(2, 4), (5, 4)])]) }

fn with_221b() -> Town { terrace().with_house_numbered(at(4, 4), " 221b ") }

test "a house takes the number that's typed, in one day and with one notice" {
  (before, after) = (terrace(), with_221b())
  expect doors(after, [(2, 4), (5, 4)]) == "1 3 221B 7"
  added = dated(added_notices(before, after))
  expect added == ["3: 5 Lovelace Terrace is now 221B Lovelace Terrace."]
  expect after.old_addresses(at(4, 4)) == ["5 Lovelace Terrace"]
  expect found(after, "5 Lovelace Terrace") == ["4,4 is now 221B Lovelace Terrace"]
}

test "it keeps the number through a renaming, a reload, extensions and building" {
  var town = reloaded(with_221b().with_street_named(1, "Baker Street"))
  for change in [road([(12, 5), (15, 5)]), road([(2, 5), (0, 5)]), houses([(6, 4)])] {
    town = town.after(change)
  }

  expect doors(town, [(2, 4), (6, 4)]) == "1 3 221B 7 9"
  expect found(town, "221b baker street") == ["4,4 has it"]
}

test "a renumbering replaces it with the rest" {
  after = with_221b().with_street_renumbered(1, :west)
  expect with_221b().moves_to(after).size == 1 and doors(after, [(2, 4), (5, 4)]) == "1 3 5 7"
}

test "a house that's left waiting loses it" {
  waiting = with_221b().after(:clear(tiles([(4, 5)])))
  expect doors(waiting, [(4, 4)]) == "?"
  expect doors(waiting.after(road([(4, 5)])), [(2, 4), (5, 4)]) == "1 3 5 7"
}

test "later houses count on from it, on both sides" {
  first = built([road([(2, 5), (12, 5)]), houses([(2, 6)])])
  expect doors(first, [(2, 6)]) == "2"
  town = first.with_house_numbered(at(2, 6), "100").after(houses([(3, 6)])).after(houses([(3, 4)]))
  expect doors(town, [(2, 6), (3, 6)]) == "100 102" and doors(town, [(3, 4)]) == "101"
}

test "a house that's built between numbers that fall takes a letter" {
  gapped = with_221b().after(:clear(tiles([(5, 4)]))).after(houses([(7, 4)]))
  town = gapped.with_house_numbered(at(7, 4), "5").after(houses([(5, 4), (6, 4)]))
  expect doors(town, [(2, 4), (7, 4)]) == "1 3 221B 221 221A 5"
}

test "keeping the present number changes nothing, even if it's past 999" {
  expect with_221b().with_house_numbered(at(4, 4), each("221B", " 221b")) == with_221b()

  long = terrace().with_house_numbered(at(5, 4), "999").after(houses([(6, 4), (7, 4)]))
  expect doors(long, [(5, 4), (7, 4)]) == "999 1001 1003"
  expect long.with_house_numbered(at(6, 4), "1001 ") == long
  expect long.with_house_numbered(at(6, 4), "1005") fails Refusal.number_out_of_range
}

test "a number for the other side is refused, even for a street's only home" {
  expect terrace().with_house_numbered(at(2, 4), each("2", "100A")) fails Refusal.wrong_side(true)
  alone = built([road([(2, 5), (12, 5)]), houses([(2, 6)])])
  expect alone.with_house_numbered(at(2, 6), "1") fails Refusal.wrong_side(false)
}

test "a number is refused while another house in the street has it, and only then" {
  town = with_221b().after(road([(2, 9), (12, 9)])).after(houses([(2, 8)]))
  expect town.with_house_numbered(at(2, 4), "221b") fails Refusal.number_taken(
    "221B Lovelace Terrace"
  )
  expect doors(town.with_house_numbered(at(2, 4), "221"), [(2, 4), (5, 4)]) == "221 3 221B 7"
  expect doors(town.with_house_numbered(at(2, 8), "221B"), [(2, 8)]) == "221B"
  expect found(town.with_house_numbered(at(2, 4), "5"), "5 Lovelace Terrace")
    == ["2,4 has it", "4,4 is now 221B Lovelace Terrace"]
}
