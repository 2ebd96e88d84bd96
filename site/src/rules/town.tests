import ./sketch { built, houses, road, tiles }

// The addresses from west to east.
fn west_to_east(town: Town) -> Text {
  sorted =
    town.addresses().values().sorted_by(address => (address.home.plot.x, address.home.plot.y))
  sorted.map(address => address.text()).join(", ")
}

test "a house waits for a road to run past it" {
  town = built([houses([(4, 4)]), road([(0, 5), (3, 5)])])
  expect west_to_east(town) == ""
  expect west_to_east(town.after(road([(4, 5)]))) == "9 Lovelace Road"
}

test "a street grows at both ends, and its homes keep their numbers" {
  town = built([
    road([(5, 5), (8, 5)]),
    houses([(5, 4), (6, 4)]),
    road([(1, 5), (5, 5)]),
    road([(8, 5), (12, 5)]),
    houses([(4, 4)]),
    houses([(9, 6)]),
  ])
  expect west_to_east(town)
    == "1A Lovelace Street, 1 Lovelace Street, 3 Lovelace Street, 10 Lovelace Street"
}

test "a close is numbered from its mouth, whichever way it was drawn" {
  town = built([road([(0, 0), (9, 0)]), road([(4, 4), (4, 0)]), houses([(5, 4)]), houses([(3, 2)])])
  expect west_to_east(town) == "6 Brunel Close, 9 Brunel Close"
}

test "a street that's cut in two keeps its name where most people live, and all its numbers" {
  town = built([road([(0, 5), (9, 5)]), houses([(1, 4)]), houses([(7, 4), (8, 4)])])
  expect west_to_east(town.after(:clear(tiles([(6, 5)]))))
    == "3 Brunel Road, 15 Lovelace Road, 17 Lovelace Road"
}

test "when two streets become one, the one that was extended keeps its numbers" {
  town = built([
    road([(0, 5), (3, 5)]),
    houses([(0, 4)]),
    road([(7, 5), (9, 5)]),
    houses([(7, 4), (8, 4)]),
  ])
  expect west_to_east(town.after(road([(3, 5), (7, 5)])))
    == "1 Lovelace Road, 15 Lovelace Road, 17 Lovelace Road"
  expect west_to_east(town.after(road([(6, 5), (4, 5)])))
    == "1A Brunel Road, 1 Brunel Road, 3 Brunel Road"
}

test "when two streets are evenly matched, the older keeps both its numbers and its name" {
  east: List<Change> = [road([(6, 5), (9, 5)]), houses([(6, 4)])]
  west: List<Change> = [road([(1, 5), (4, 5)]), houses([(1, 4)])]
  expect west_to_east(built(east + west + [road([(5, 5)])])) == "1A Lovelace Road, 1 Lovelace Road"
  expect west_to_east(built(west + east + [road([(5, 5)])])) == "1 Lovelace Road, 11 Lovelace Road"
}

test "a street can't be extended so that it runs backward past its own homes" {
  town = built([road([(0, 5), (4, 5), (4, 9)]), houses([(1, 4)]), houses([(3, 8)])])
  expect town.after(road([(4, 9), (8, 9), (8, 5), (4, 5)])) fails Refusal.doubles_back(
    "Lovelace Road"
  )
}

test "that road is refused even if the home could have gone to a nearer street" {
  town = built([
    road([(0, 5), (4, 5), (4, 9), (8, 9)]),
    houses([(1, 4)]),
    houses([(3, 10)]),
    road([(2, 8), (2, 12)]),
  ])
  expect town.after(road([(4, 5), (10, 5), (10, 9), (8, 9)])) fails Refusal.doubles_back(
    "Lovelace Lane"
  )
}

test "that road is refused even if the nearer street would give the home the same number" {
  town = built([
    road([(2, 5), (4, 5), (4, 9), (8, 9)]),
    houses([(2, 4)]),
    houses([(3, 10)]),
    road([(2, 19), (2, 8)]),
  ])
  expect west_to_east(town) == "1 Lovelace Lane, 20 Lovelace Lane"
  expect town.after(road([(8, 9), (10, 9), (10, 5), (4, 5)])) fails Refusal.doubles_back(
    "Lovelace Lane"
  )
}

test "a road that splits and joins streets, and renumbers within one, is refused for that reason" {
  town = built([
    road([(4, 6), (6, 7), (4, 6)]),
    houses([(3, 6)]),
    road([(3, 4), (5, 5)]),
    houses([(6, 5), (6, 3)]),
  ])
  expect town.after(road([(5, 6), (3, 5), (1, 4)])) fails Refusal.splits_and_joins("Austen Road")
}

// A street along the fifth row, with homes from its number 1 up, which may be drawn either way.
fn terrace(west: Int, is_eastward: Bool, homes: Int) -> List<Change> {
  if is_eastward {
    [road([(west, 5), (west + 3, 5)]), houses([(west, 4), (west + homes - 1, 4)])]
  } else {
    [road([(west + 3, 5), (west, 5)]), houses([(west + 3, 6), (west + 4 - homes, 6)])]
  }
}

test "in a join, the street that's drawn from keeps its addresses, or else the fuller or the older" {
  (west_homes, east_homes) = (each(1, 2), each(1, 2))
  west = terrace(1, each(true, false), west_homes)
  east = terrace(6, each(true, false), east_homes)
  is_west_older = each(true, false)
  town = built(if is_west_older { west + east } else { east + west })

  start = each(4, 5, 6)
  joined = town.after(road([(start, 5), (10 - start, 5)]))
  is_even = west_homes == east_homes
  west_wins = if start != 5 {
    start == 4
  } else if is_even {
    is_west_older
  } else {
    west_homes > east_homes
  }

  later = joined.addresses()
  expect joined.streets.size == 1
  for plot, was in town.addresses() {
    is_kept = later[plot].street == was.street and later[plot].home == was.home
    expect is_kept == ((plot.x < 5) == west_wins)
  }
}

test "a chosen name has to be new, and lasts until it's released" {
  town = built([road([(0, 0), (4, 0)]), road([(0, 5), (4, 5)])])
  expect town.with_street_named(2, " lovelace  ROAD") fails Refusal.name_taken("Lovelace Road")
  expect town.with_street_named(2, "  ") fails Refusal.blank_name
  expect town.with_street_named(2, "a".repeat(29)) fails Refusal.long_name

  named = town.with_street_named(2, " The  Shambles ").after(:place(:water, tiles([(2, 6)])))
  expect named.street(2)?.name.text == "The Shambles"
  expect named.with_street_released(2).street(2)?.name.text == "Pond Road"
}

test "a name can have 28 characters of any kind, and a street can change its own capitals" {
  town = built([road([(0, 0), (4, 0)])])
  expect town.with_street_named(1, "é".repeat(28)) succeeds
  expect town.with_street_named(1, "LOVELACE Road").street(1)?.name.text == "LOVELACE Road"
}

test "a street with no homes keeps its name on the longer piece" {
  cut = each(3, 6)
  town = built([road([(0, 5), (9, 5)]), :clear(tiles([(cut, 5)]))])
  expect town.street_at(sketch.at(9 - cut, 5))?.name.text == "Lovelace Road"
}

test "a stroke that starts just off a street's end is drawn from that street" {
  town = built([
    road([(0, 5), (3, 5)]),
    houses([(0, 4)]),
    road([(7, 5), (9, 5)]),
    houses([(7, 4), (8, 4)]),
  ])
  expect west_to_east(town.after(road([(4, 5), (6, 5)])))
    == "1 Lovelace Road, 15 Lovelace Road, 17 Lovelace Road"
}

test "a closed street's id isn't given to the next one" {
  line = [(0, 5), (3, 5)]
  expect built([road(line), :clear(tiles(line)), road(line)]).streets.map(street => street.id)
    == [2]
}
