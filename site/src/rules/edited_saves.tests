// Saves that the page didn't write as they are. Opening one has to give a town that keeps the
// rules.

import ./sketch { at, built, doors, houses, road, tiles }
import ./streets { Street }
import ./town { SavedTown }

const street = road([(2, 5), (6, 5)])

test "a saved home whose house isn't on the map loses its address, and its neighbor keeps its own" {
  lived_in = built([street, houses([(3, 4), (4, 4)])])
  land = lived_in.after(:clear(tiles([(3, 4)]))).land
  opened = SavedTown { ..lived_in.saved(), land }.restored()
  expect doors(opened, [(3, 4), (4, 4)]) == "? 5" and opened.waiting_count() == 0
}

test "a saved home that's beyond a dead end waits" {
  cornered = built([street, road([(6, 5), (6, 6)]), houses([(6, 4), (7, 4)])])
  expect doors(cornered, [(6, 4), (7, 4)]) == "9 11"
  land = cornered.after(:clear(tiles([(6, 6)]))).land
  expect doors(SavedTown { ..cornered.saved(), land }.restored(), [(6, 4), (7, 4)]) == "9 ?"
}

test "a house that's saved in two streets stays in the first" {
  other = road([(2, 3), (6, 3)])
  south = built([street, houses([(4, 4)]), other])
  north = built([other, houses([(4, 4), (5, 4)]), street])
  opened = SavedTown {
    ..south.saved(),
    land: south.after(houses([(5, 4)])).land,
    streets: [south.streets[0], Street { ..south.streets[1], layout: north.streets[0].layout }],
  }.restored()

  expect opened.streets.map(own => own.layout.homes.map(home => home.number.text()))
    == [["5"], ["8"]]
}

test "two saved streets with one id are told apart, and a new street doesn't take either's" {
  saved = built([street, road([(2, 9), (6, 9)])]).saved()
  alike = saved.streets.map(own => Street { ..own, id: 4 })
  opened = SavedTown { ..saved, streets: alike, next_id: 1 }.restored()
  expect opened.after(road([(2, 12), (6, 12)])).streets.map(own => own.id) == [4, 5, 6]
}
