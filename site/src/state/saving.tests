// What the page makes of a save whose numbers have been edited by hand.
import test_tabs { css, open_tab }

import ../hands { door, draw, lettered, opened_on, put_save }
import ../rules/saves
import ../rules/sketch { built, houses, road, save_of }

with test_tabs

const unreadable = "The saved town couldn't be read, so this is the sample."

// Its day is 4, its street's id is 1, and its next id is 3.
const joined: [u8] = embed "../old_saves/joined.json"

test "a save with a huge day or id is unreadable, and drawing goes on" {
  (sound, damaged) = each(
    (`"day":4,"next_id"`, `"day":9223372036854775807,"next_id"`),
    (`"id":1`, `"id":9223372036854775807`),
  )
  tab = opened_on(joined.utf8_lossy().replace(sound, damaged))
  expect tab.has_text(css(".toast"), unreadable) and lettered(tab).size == 8
  draw(tab, "Road", [(1, 9), (1, 12)])
  expect lettered(tab).size == 9 and tab.texts(css(".hint")) == ["Lovelace Close is opened."]
}

test "a save with a huge house number is unreadable, and building goes on" {
  save = save_of(built([road([(1, 5), (8, 5)]), houses([(3, 4)])]))
  tab = opened_on(save.replace(`"value":5`, `"value":9223372036854775807`))
  expect tab.has_text(css(".toast"), unreadable) and lettered(tab).size == 8
  draw(tab, "House", [(14, 10)])
  expect door(tab, 14, 10) == "30"
}

// A small town's save, once for each number in it, with that one changed. The map's size is already
// a limit on each x and y.
fn saves_with(number: Int) -> List<Text> {
  save = save_of(built([road([(1, 5), (8, 5)]), houses([(3, 4)])]))
  var found = List<Text>()
  for colon in 3..save.size - 1 {
    if save[colon] != ':' or not save[colon + 1].is_digit() { continue }
    (head, tail) = (save[..colon + 1], save[colon + 1..])
    if head.ends_with(`"x":`) or head.ends_with(`"y":`) { continue }
    found.push("{head}{number}{tail[tail.skip(0, digits)..]}")
  }

  found
}

const digits = ascii_set("0123456789")

test "whichever number is damaged, the page opens, draws, and opens again with what was drawn" {
  set_time_limit(2m)
  damaged = saves_with(each(Int.max_value(), Int.max_value() - 1, Int.min_value()))
  expect damaged.size == 7
  tab = open_tab("/")
  for save in damaged {
    put_save(tab, save)
    tab.reload()
    streets = lettered(tab).size
    draw(tab, "Road", [(0, 19), (3, 19)])
    draw(tab, "House", [(7, 4), (7, 6)])
    tab.click("Gazette")
    drawn = tab.texts(css("#map text"))
    tab.reload()
    expect lettered(tab).size == streets + 1 and tab.texts(css("#map text")) == drawn
  }
}

fn readable(number: Int) -> Text {
  saves_with(number).map(save => if saves.from_text(save) is none { "no" } else { "yes" }).join(" ")
}

test "a number may be a trillion from zero, and no farther" {
  // In order: the street's id, the house's number and letter, the notice's day and street, the
  // town's day, and its next id. The house is on the odd side.
  expect readable(999_999_999_999) == "yes yes no yes yes yes yes"
  expect readable(1_000_000_000_001) == "no no no no no no no"
  expect readable(-1_000_000_000_000) == "yes no no yes yes yes yes"
  expect readable(-1_000_000_000_001) == "no no no no no no no"

  // A street with this id would put the next id over the limit.
  expect readable(1_000_000_000_000) == "no no no yes yes yes yes"
}

test "a town at the limit opens, and a change that would make it unreadable is refused" {
  lived_in = built([road([(1, 5), (8, 5)]), houses([(3, 4)])])
  (sound, edited) = each(
    (`"day":2`, `"day":1000000000000`),
    (`"next_id":2`, `"next_id":1000000000000`),
    (`"value":5`, `"value":999999999999`),
  )
  tab = opened_on(save_of(lived_in).replace(sound, edited))
  number = door(tab, 3, 4)
  if number == "5" { draw(tab, "Road", [(1, 9), (8, 9)]) } else { draw(tab, "House", [(4, 4)]) }
  expect tab.has_text(css(".toast"), "This town has run out of numbers") and tab.is_disabled("Undo")
  expect not tab.has_text(css(".hint"), "is opened")
  tab.reload()
  expect lettered(tab) == ["Lovelace Road"] and tab.texts(css(".house")) == [number]
}
