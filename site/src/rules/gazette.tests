import ./sketch { at, built, dated, houses, reloaded, road, save_of, tiles }
import ./town { Change }

fn record(changes: [Change]) -> List<Text> { dated(built(changes).notices) }

test "each renaming is recorded, and a day without one has no notice" {
  changes = [
    road([(0, 0), (9, 0)]),
    road([(2, 0), (2, 3)]),
    houses([(1, 2)]),
    :place(:landmark(:mill), tiles([(4, 5)])),
    road([(2, 3), (3, 4), (5, 4), (6, 3), (6, 0)]),
  ]
  expect record(changes) == [
    "1: Lovelace Road is opened.",
    "2: Brunel Close is opened.",
    "4: Brunel Close is renamed Mill Close.",
    "5: Mill Close is renamed Mill Crescent.",
  ]

  grown = built(changes)
  expect former_names(grown.notices, joins(grown.notices), grown.streets[1])
    == ["Brunel Close", "Mill Close"]
}

test "a change that does nothing takes no day" {
  expect built([road([(0, 0), (9, 0)]), road([(0, 0), (3, 0)]), houses([(1, 0)])])
    == built([road([(0, 0), (9, 0)])])
}

test "splitting, joining and closing are recorded" {
  whole = [(0, 0), (9, 0)]
  expect record([road(whole), :clear(tiles([(6, 0)])), road([(6, 0)]), :clear(tiles(whole))]) == [
    "1: Lovelace Road is opened.",
    "2: Part of Lovelace Road becomes Brunel Road.",
    "3: Brunel Road becomes part of Lovelace Road.",
    "4: Lovelace Road is closed.",
  ]
}

// The longer piece carries on the street, but the name goes with the mill.
test "when a name stays with the shorter piece, only the other piece is said to change" {
  mill: Change = :place(:landmark(:mill), tiles([(0, 1)]))
  cut = [mill, road([(12, 0), (0, 0)]), :clear(tiles([(4, 0)]))]
  expect record(cut + [road([(4, 0)])]) == [
    "2: Mill Road is opened.",
    "3: Part of Mill Road becomes Lovelace Road.",
    "4: Lovelace Road becomes part of Mill Road.",
  ]
}

test "each home that's renumbered has a notice" {
  apart = [road([(0, 5), (3, 5)]), houses([(0, 4)]), road([(7, 5), (9, 5)]), houses([(7, 4)])]
  expect record(apart + [road([(3, 5), (7, 5)])])[2..] == [
    "5: Brunel Road becomes part of Lovelace Road.",
    "5: 1 Brunel Road is now 15 Lovelace Road.",
  ]
}

test "a home's move is saved as it always has been" {
  town = built([road([(0, 5), (3, 5)]), houses([(0, 4)])]).with_house_numbered(at(0, 4), "9")
  expect save_of(town).contains(`{"renumbered":["1 Lovelace Road","9 Lovelace Road"]}`)
  expect reloaded(town) == town
}

test "a home that goes to another street has a notice, even if it gets the same number there" {
  south = [(1, 5), (7, 5)]
  expect record([road(south), houses([(4, 4)]), road([(7, 3), (1, 3)]), :clear(tiles(south))])[2..]
    == ["4: Lovelace Road is closed.", "4: 7 Lovelace Road is now 7 Brunel Road."]
}

test "every home that a join renumbers is listed under the street that it joins" {
  town = built([
    road([(0, 5), (3, 5)]),
    houses([(0, 4)]),
    road([(7, 5), (9, 5)]),
    houses([(7, 4), (8, 4)]),
    road([(3, 5), (7, 5)]),
  ])
  expect town.notices[3..].map(notice => "{notice.street}: {notice.event.headline()}")
    == ["1: 1 Brunel Road is now 15 Lovelace Road.", "1: 3 Brunel Road is now 17 Lovelace Road."]
}

test "a street's former names are those that it had or absorbed, and not its own or a neighbor's" {
  mill = tiles([(0, 9)])
  town = built([
    road([(0, 7), (3, 7)]),
    road([(5, 7), (7, 7)]),
    road([(0, 1), (9, 1)]),
    road([(3, 7), (5, 7)]),
    :place(:landmark(:mill), mill),
    :clear(mill),
  ])
  expect town.streets.map(street => street.name.text) == ["Lovelace Road", "Austen Road"]
  expect town.streets.map(street => former_names(town.notices, joins(town.notices), street))
    == [["Brunel Road", "Mill Road"], []]
}
