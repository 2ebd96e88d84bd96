// Names and addresses that are typed differently, but that nobody could tell apart.
import json
import random

import ./directory
import ./index
import ./refusals { Refusal }
import ./sketch { at, built, doors, found, houses, road, town_in }
import ./town { Change, SavedTown, Town }

const mill: Change = :place(:landmark(:mill), [at(7, 7)])

fn names_of(town: Town) -> List<Text> { town.streets.map(street => street.name.text) }

fn two_streets() -> Town {
  built([road([(2, 5), (12, 5)]), road([(2, 10), (12, 10)]), houses([(2, 4)]), houses([(2, 9)])])
}

test "a second Baker Street is refused, whatever is between its words" {
  town = two_streets().with_street_named(1, "Baker Street")
  typed = each("Baker\u{a0}Street", "Baker\u{3000}Street", "Baker\u{200b} Street")
  expect town.with_street_named(2, typed) fails Refusal.name_taken("Baker Street")
}

test "a name that shows nothing is refused as an empty one is" {
  typed = each("\u{200b}", "\u{200b} \u{2060}", "\u{3164}", "\u{2800}")
  expect two_streets().with_street_named(2, typed) fails Refusal.blank_name
}

test "a pasted name is found with any space after the number, and so is its old address" {
  town = two_streets().with_street_named(1, "Baker\u{a0}Street")
  typed = each("1 Baker Street", "1\u{a0}Baker Street", "1\u{3000}Baker Street")
  expect found(town, typed) == ["2,4 has it"]
  expect found(town.with_street_named(1, "Abbey Road"), typed) == ["2,4 is now 1 Abbey Road"]
}

test "a curly apostrophe finds Miller's Road, and can't name a second" {
  town = built([mill, road([(2, 5), (12, 5)]), road([(2, 9), (12, 9)]), houses([(2, 10)])])
  expect names_of(town) == ["Mill Road", "Miller's Road"]
  expect found(town, "2 Miller’s Road") == ["2,10 has it"]
  expect town.with_street_named(1, "Miller’s Road") fails Refusal.name_taken("Miller's Road")
}

test "the council passes over a name that's been chosen with a curly apostrophe" {
  town = built([mill, road([(2, 5), (12, 5)]), road([(2, 15), (12, 15)])])
    .with_street_named(2, "Miller’s Road")
    .after(road([(2, 9), (12, 9)]))
  expect names_of(town) == ["Mill Road", "Miller’s Road", "Granary Road"]
}

test "old names and addresses that look alike are listed once, and not beside the present one" {
  var town = two_streets()
  for name in ["Baker\u{a0}Street", "Baker Street", "Abbey\u{200b} Road", "Abbey Road"] {
    town = town.with_street_named(1, name)
  }

  entries = index.entries(town, with_former_names: true).filter(entry => not entry.see.is_empty())
  expect entries.map(entry => entry.name) == ["Lovelace Road", "Baker\u{a0}Street"]
  expect town.old_addresses(at(2, 4)) == ["1 Lovelace Road", "1 Baker\u{a0}Street"]
}

test "another alphabet, or a space or an apostrophe that's left out, makes another name" {
  town = two_streets().with_street_named(1, "Baker's Row")
  expect town.with_street_named(2, each("B\u{430}ker's Row", "Baker'sRow", "Bakers Row")) succeeds
}

// These were saved when a name could still look just like another.
const two_bakers: [u8] = embed "../old_saves/two_bakers.json"
const two_millers: [u8] = embed "../old_saves/two_millers.json"

test "two chosen names that look alike both stay in a saved town, and both are found" {
  opened = town_in(two_bakers)
  expect opened.saved() == json.decode<SavedTown>(two_bakers)
  town = each(opened, opened.after(road([(12, 10), (15, 10)])))
  expect names_of(town) == ["Baker Street", "Baker\u{a0}Street"]
  expect found(town, "1 Baker Street") == ["2,4 has it", "2,9 has it"]
}

test "in a saved town, the council's name gives way to a chosen one that looks like it" {
  town = town_in(two_millers)
  expect names_of(town) == ["Miller’s Road", "Mill Road"]
  expect town.notices.last()?.event.headline() == "Miller's Road is renamed Mill Road."
  expect doors(town, [(2, 6)]) == "2" and doors(town, [(2, 10)]) == "2"
  expect found(town, "2 Miller's Road") == ["2,6 has it", "2,10 is now 2 Mill Road"]
  expect town.saved().restored() == town
}

const spaces = "  \t\u{a0}\u{1680}\u{2002}\u{2007}\u{2009}\u{200a}\u{2028}\u{202f}\u{205f}\u{3000}"
const unseen = "\u{1}\u{ad}\u{34f}\u{180e}\u{200b}\u{200d}\u{200f}\u{202a}\u{2060}\u{fe0f}\u{feff}"

fn one_of(choices: Str, edit rng: random.Rng) -> Char {
  all = choices.chars.list()
  all[rng.below(all.size)]
}

// The same to the eye, apart from capitals and extra spaces. It has three more characters at most.
fn disguised(text: Str, edit rng: random.Rng) -> Text {
  var typed = text.chars.list()
  for edit letter in typed {
    letter = match letter {
      ' ' => one_of(spaces, edit rng)
      '\'' => one_of("'‘’", edit rng)
      else => one_of("{letter}{"{letter}".upper_ascii()}", edit rng)
    }
  }

  for _ in 0..rng.below(3) {
    typed.insert(rng.below(typed.size + 1), one_of(unseen, edit rng))
  }

  if rng.below(3) == 0 {
    typed.insert([0, typed.size][rng.below(2)], one_of(spaces, edit rng))
  }

  typed.map(letter => "{letter}").join("")
}

test "however a name is typed, it's one street's alone, and leads to its houses" (seed: u16) {
  var rng = random.new(seed)
  name = ["Mill Road", "Miller's Road", "Granary Road"][rng.below(3)]
  var town = built([road([(2, 15), (12, 15)]), houses([(2, 14)]), mill])
    .with_street_named(1, disguised(name, edit rng))

  // The council would like all three of those names for these.
  for y in [5, 9] { town = town.after(road([(2, y), (12, y)])) }
  town = town.after(road([(9, 7), (15, 7)]))
  expect town.streets.size == 4 and not names_of(town)[1..].has(name)
  expect town.with_street_named(2, disguised(name, edit rng)) fails Refusal.name_taken(_)

  typed = disguised("1 {name}", edit rng)
  expect directory.is_address(typed) and found(town, typed) == ["2,14 has it"]
  expect found(town.with_street_named(1, "Abbey Road"), typed) == ["2,14 is now 1 Abbey Road"]
}
