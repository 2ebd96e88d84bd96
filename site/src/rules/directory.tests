import ./sketch { built, found, houses, road, tiles }

// Three streets, each with a number 1, at the start of rows 1, 5 and 9.
fn three_streets() -> Town {
  built([2, 6, 10].flat_map(y => [road([(2, y), (9, y)]), houses([(2, y - 1)])].list()))
}

test "an address is found whatever its capitals and spaces, but only when it's whole" {
  town = three_streets().with_street_named(2, "École Lane")
  expect found(town, "  1   éCOLE  lane ") == ["2,5 has it"]
  expect found(town, "1 brunel road") == ["2,5 is now 1 École Lane"]
  expect found(town, each("1 École", "11 École Lane", "1A École Lane", "École Lane", "")) == []
}

// The street is called Alpha for a day.
fn passing_through(town: Town, id: Int) -> Town {
  town.with_street_named(id, "Alpha").with_street_released(id)
}

test "the house that has an address comes first, and then whichever gave it up last" {
  var town = three_streets()
  for id in [3, 1, 2] { town = passing_through(town, id) }
  expect found(town, "1 Alpha").map(line => line.cut(' ').0) == ["2,5", "2,1", "2,9"]
  town = passing_through(town, 3).with_street_named(1, "ALPHA")
  expect found(town, "1 Alpha")
    == ["2,1 has it", "2,9 is now 1 Austen Road", "2,5 is now 1 Brunel Road"]
}

test "a house that had an address in two spellings is listed once, by the later" {
  town = passing_through(passing_through(three_streets(), 1), 2)
    .with_street_named(1, "ALPHA")
    .after(:clear(tiles([(2, 2), (9, 2)])))
  expect found(town, "1 alpha") == ["2,1 is waiting", "2,5 is now 1 Brunel Road"]
}

test "a street's name isn't taken for an address" {
  expect is_address(each("1 Alpha", " 12b  Mill Road", "3 1st Road"))
  expect not is_address(each("", "12", "12 ", "1st Road", "Mill Road", "A Road"))
}
