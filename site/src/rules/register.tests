import ./saves
import ./sketch { at, built, houses, road, save_of, tiles, town_in }
import ./town { SavedTown }

const street = road([(2, 5), (9, 5)])

test "a house remembers a renaming by the council, but none from before it was built" {
  town = built([street, houses([(2, 4), (4, 4)]), houses([(5, 6)])])
  expect town.old_addresses(at(3, 4)) == ["3 Lovelace Road"]
  expect town.old_addresses(at(5, 6)) == []
}

test "old addresses are listed once, by when they first went, and without the present one" {
  var town = built([street, houses([(2, 4)])])
  for name in ["Beta", "Alpha", "Beta", "Gamma"] { town = town.with_street_named(1, name) }
  expect town.old_addresses(at(2, 4)) == ["1 Lovelace Road", "1 Beta", "1 Alpha"]
  town = town.with_street_released(1)
  expect town.old_addresses(at(2, 4)) == ["1 Beta", "1 Alpha", "1 Gamma"]
  town = town.with_street_named(1, "Delta")
  expect town.old_addresses(at(2, 4)) == ["1 Lovelace Road", "1 Beta", "1 Alpha", "1 Gamma"]
}

test "a house remembers a split, a join and an erased road" {
  var town = built([street, houses([(2, 4)]), houses([(8, 4), (9, 4)]), :clear(tiles([(5, 5)]))])
  expect town.old_addresses(at(2, 4)) == ["1 Lovelace Road"]
  town = town.after(road([(6, 5), (4, 5)]))
  expect town.old_addresses(at(2, 4)) == ["1 Brunel Road"]
  town = town.after(:clear(tiles([(2, 5), (9, 5)])))
  expect town.old_addresses(at(2, 4)) == ["1 Lovelace Road", "1 Brunel Road"]
}

test "a new house inherits nothing from one that was erased, even in an edited save" {
  named = built([street, houses([(2, 4)])]).with_street_named(1, "Alpha")
  erased = named.after(:clear(tiles([(2, 4)])))
  edited = SavedTown { ..erased.saved(), given_up: named.given_up }.restored()
  expect each(erased, edited).after(houses([(2, 4)])).old_addresses(at(2, 4)) == []
}

// Its street is renamed from Lovelace Square as it's opened.
const old_square: [u8] = embed "../old_saves/square.json"

test "in a town that's already saved, each house begins with its present address alone" {
  opened = town_in(old_square)
  expect opened.addresses().all((plot, _) => opened.old_addresses(plot) == [])
  expect opened.with_street_named(1, "Alpha").old_addresses(at(3, 2)) == ["31 High Square"]
}

test "the day that an address was given up has the same limit as any other" {
  save = save_of(built([street, houses([(2, 4)])]).with_street_named(1, "Alpha"))
  dated = `"1 Lovelace Road":`
  expect saves.from_text(save.replace("{dated}3", "{dated}1000000000000")) is not none
  expect saves.from_text(save.replace("{dated}3", "{dated}1000000000001")) is none
}
