// Houses round a bend, and what becomes of them when the roads change.
import ./sample { sample_town }
import ./sketch { at, built, dated, doors, houses, road, tiles, town_in }

const bend = road([(10, 5), (14, 5), (14, 9)])
const outside: List<(Int, Int)> = [(10, 4), (15, 4), (15, 9)]

test "a corner house takes the number between its neighbors'" {
  town = built([bend, houses(outside)])
  expect doors(town, outside) == "1 3 5 7 9 11 13 15 17 19 21"
}

test "a right angle between two slanting roads has a corner too" {
  town = built([road([(2, 2), (5, 5), (8, 2)]), houses([(2, 3), (5, 6), (8, 3)])])
  expect doors(town, [(2, 3), (5, 6), (8, 3)]) == "2 4 6 8 10 12 14"
}

test "houses beyond a dead end wait, until the road turns and leaves one on its corner" {
  town = built([bend, houses([(13, 10), (15, 10)])])
  expect doors(town, [(13, 10), (15, 10)]) == "? ? ?"
  expect town.after(road([(14, 9), (18, 9)])).waiting_count() == 0
}

test "a corner house keeps its number whichever way a new road straightens the bend" {
  for end in [(18, 5), (17, 8), (14, 1), (11, 2)] {
    town = built([bend, houses([(15, 4)]), road([(14, 5), end])])
    expect doors(town, [(15, 4)]) == "11"
    expect town.street_at(at(15, 4))?.id == town.street_at(at(end.0, end.1))?.id
  }
}

test "a corner house faces the slanting road that takes its street on" {
  town = built([bend, houses([(15, 4)]), road([(14, 5), (17, 8)]), houses([(15, 5)])])
  expect town.addresses()[at(15, 4)].home.frontage.to == at(15, 6)
  expect doors(town, [(15, 4), (15, 5)]) == "11 13"
}

test "a corner house waits again if either leg of its bend is dug up" {
  for leg in [(13, 5), (14, 6)] {
    expect built([bend, houses([(15, 4)]), :clear(tiles([leg]))]).waiting_count() == 1
  }
}

test "a home keeps its number when erasing leaves it on a corner" {
  town = built([
    road([(14, 5), (18, 5)]),
    houses([(15, 4)]),
    road([(14, 5), (10, 5)]),
    road([(14, 5), (14, 9)]),
  ])
  expect doors(town, [(15, 4)]) == "3"
  expect doors(town.after(:clear(tiles([(15, 5)]))), [(15, 4)]) == "3"
}

test "a corner house goes to a road that's nearer than the bend, but not to a set-back row" {
  beside = built([bend, road([(10, 3), (18, 3)]), houses([(15, 4)])])
  expect beside.street_at(at(15, 4))?.id == 2
  set_back = built([road([(14, 1), (18, 5)]), bend, houses([(15, 4)])])
  expect set_back.street_at(at(15, 4))?.id == 2
}

test "a corner house that loses its number in a join goes to its nearest road, like any other" {
  town = built([
    bend,
    houses([(15, 4)]),
    road([(12, 3), (18, 3)]),
    road([(14, 16), (14, 12)]),
    houses([(13, 16)]),
  ])
  moves = town.moves_to(town.after(road([(14, 12), (14, 9)])))
  expect moves.map(move => "{move.was.text()} to {move.now.text()}")
    == ["11 Lovelace Road to 8 Brunel Road"]
}

test "a join that takes a corner house's number isn't refused for the leg that's left behind" {
  town =
    built([bend, houses([(10, 4)]), houses([(15, 4)]), road([(14, 2), (14, 0)]), houses([(13, 0)])])
  expect town.moves_to(town.after(road([(14, 2), (14, 5)]))).map(move => move.was.home.plot)
    == [at(15, 4)]
}

// This was saved before corner houses had addresses. It has 15 homes, and three corners waiting.
const old_square: [u8] = embed "../old_saves/square.json"

test "if its corner houses earn an old save's street a new name, the gazette says so, once" {
  opened = town_in(old_square)
  expect dated(opened.notices)
    == ["1: Lovelace Square is opened.", "4: Lovelace Square is renamed High Square."]
  expect opened.saved().restored() == opened
}

test "houses that are dragged backward round a bend get the same numbers" {
  town = built([bend, houses(outside.reversed())])
  expect doors(town, outside) == "1 3 5 7 9 11 13 15 17 19 21"
}

test "a crescent saves a number for each plot round its outside" {
  crescent = road([(3, 10), (3, 8), (5, 6), (8, 6), (10, 8), (10, 10)])
  row: List<(Int, Int)> = [(2, 10), (2, 8), (5, 5), (8, 5), (11, 8), (11, 10)]
  town = built([crescent, houses(each(row, row.reversed()))])
  expect doors(town, row) == "1 3 5 7 9 11 13 15 17 19 21 23 25 27"
}

test "a square's numbers go once round it, from 1" {
  town = built([
    road([(3, 3), (7, 3), (7, 7), (3, 7), (3, 3)]),
    houses([(3, 2), (8, 2), (8, 8), (2, 8), (2, 2)]),
  ])
  expect doors(town, [(4, 2), (8, 2), (8, 8), (2, 8), (2, 2), (3, 2)])
    == "1 3 5 7 9 11 13 15 17 19 21 23 25 27 29 31 33 35 37 39 41 43 45 47"
}

test "the sample's Market Square has a number saved at each corner" {
  corners = [at(19, 12), at(19, 18), at(12, 18), at(12, 12)]
  addresses = sample_town().after(:place(:house, corners)).addresses()
  expect corners.map(plot => addresses[plot].text())
    == ["11 Market Square", "23 Market Square", "37 Market Square", "49 Market Square"]
}

test "a street that's extended into a ring has plain numbers for its new side" {
  town = built([
    road([(3, 3), (7, 3), (7, 7), (3, 7)]),
    houses([(3, 2), (5, 2)]),
    road([(3, 7), (3, 3)]),
    houses([(2, 2), (2, 8)]),
  ])
  expect doors(town, [(2, 8), (2, 2), (5, 2)]) == "35 37 39 41 43 45 47 1 3 5"
}

test "an old save's ring keeps its numbers, and still has those that it saved below its lowest" {
  town = town_in(old_square).after(houses([(5, 2)]))
  expect doors(town, [(3, 2), (8, 2), (8, 8), (2, 8), (2, 7)])
    == "31 33 3 5 7 7A 9 11 13 15 17 17A 19 21 23 25 27 27A 29"
}

test "a set-back plot has a number saved if its street hooks round to share a side with it" {
  hook = road([(5, 5), (7, 7), (8, 7), (9, 6), (9, 5), (8, 5)])

  // The plot is in this older road's set-back row as well.
  rival = road([(7, 3), (8, 4), (9, 3)])
  town = built([rival, hook, houses([(6, 5), (7, 6), (7, 5)])])
  expect doors(town, [(6, 5), (7, 5), (7, 6)]) == "1 3 5"
}

test "a plot that a street hooks round still goes to a nearer road" {
  hook = road([(5, 5), (7, 7), (8, 7), (9, 6), (9, 5), (8, 5)])
  town = built([road([(4, 4), (12, 4)]), hook, houses([(7, 5)])])
  expect town.street_at(at(7, 5))?.id == 1
}
