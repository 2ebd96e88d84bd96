import test_tabs { BrowserTab, css, open_tab }

import ../hands {
  blank_map, choose, door, draw, headlines, house_numbers, lettered, opened_on, put_save,
  rename_town, stored_save,
}

with test_tabs

test "each stroke is one step to undo, and a stroke that does nothing is none" {
  tab = blank_map()
  draw(tab, "Road", [(2, 5), (9, 5)])
  draw(tab, "House", [(2, 4), (4, 4)])
  draw(tab, "House", [(3, 5)])
  tab.click("Undo")
  expect door(tab, 2, 4) == "" and lettered(tab) == ["Lovelace Road"]
  tab.click("Redo")
  expect door(tab, 4, 4) == "5" and tab.is_disabled("Redo")
}

test "the town outlasts a reload, and isn't replaced without asking" {
  tab = blank_map()
  draw(tab, "Road", [(2, 5), (9, 5)])
  tab.reload()
  choose(tab, "Open the sample town")
  tab.click("Cancel")
  expect lettered(tab) == ["Lovelace Road"]
  choose(tab, "Open the sample town")
  tab.click("Replace")
  expect lettered(tab).size == 8
  tab.click("Undo")
  expect lettered(tab) == ["Lovelace Road"]
}

test "a town whose map has been erased still has its gazette, and isn't replaced without asking" {
  tab = blank_map()
  draw(tab, "Road", [(2, 5), (9, 5)])
  draw(tab, "Erase", [(2, 5), (9, 5)])
  choose(tab, "Open the sample town")
  expect tab.is_visible("Replace New Town?")
}

test "the page asks before it replaces any town that it couldn't make again, and no other" {
  set_time_limit(2m)
  tab = open_tab("/")
  choose(tab, each("Start a blank map", "Open the sample town"))
  untouched = stored_save(tab)
  each((), rename_town(tab, "Much Scribbling"), draw(tab, "Trees", [(0, 0)]))
  is_own_work = stored_save(tab) != untouched
  choose(tab, each("Start a blank map", "Open the sample town"))
  expect tab.is_visible(css("dialog")) == is_own_work
}

test "Undo brings back a replaced town for as many changes as the page promised" {
  set_time_limit(5m)
  tab = blank_map()
  draw(tab, "Road", [(2, 5), (9, 5)])
  choose(tab, "Start a blank map")
  promise = tab.texts(css("dialog p")).join("")
  tab.click("Replace")

  // A promise that names no limit has to hold for any number.
  limit = promise.words().filter_map(word => word.to_int()).first() else 250
  tab.press_in(css("#map"), "down")
  for i in 1..limit {
    // This plants a tree and erases it, by turns.
    tab.press(if i % 2 == 1 { "t" } else { "e" })
    tab.press("enter")
  }

  for _ in 0..limit { tab.press("ctrl+z") }
  expect lettered(tab) == ["Lovelace Road"]
}

test "two tabs share the town, and neither can undo the other's work" {
  first = blank_map()
  draw(first, "Road", [(2, 5), (9, 5)])
  second = open_tab("/")
  draw(second, "House", [(3, 4)])
  expect door(first, 3, 4) == "3" and first.is_disabled("Undo")
}

test "a saved town in which two streets share a name is put right" {
  tab = blank_map()
  draw(tab, "Road", [(2, 5), (9, 5)])
  draw(tab, "Road", [(2, 9), (9, 9)])
  text = stored_save(tab) else panic("the town was saved")
  put_save(tab, text.replace("Brunel", "Lovelace"))
  tab.reload()
  expect lettered(tab) == ["Lovelace Road", "1st Road"]
}

// This was saved before corner houses had addresses, so the one at (15, 4) is waiting.
const old_bend: [u8] = embed "../old_saves/bend.json"

test "an old save keeps its numbers, and its corner house gets one when it's opened" {
  tab = opened_on(old_bend.utf8_lossy())
  expect house_numbers(tab) == "1 3 5 7 9 9A 11 13 15 17 19"

  draw(tab, "Road", [(14, 5), (14, 1)])
  tab.reload()
  expect house_numbers(tab) == "1 3 5 7 9 9A 11 13 15 17 19"
  expect lettered(tab).size == 2
}

test "the page says when a saved town can't be read" {
  tab = opened_on("scribble")
  expect tab.has_text(css(".toast"), "couldn't be read") and lettered(tab).size == 8
}

test "drawing goes on when the browser has no room to save" {
  tab = blank_map()
  tab.set_storage_full(true)
  draw(tab, "Road", [(2, 5), (9, 5)])
  draw(tab, "House", [(3, 4)])
  expect door(tab, 3, 4) == "3"
}

// Two streets in line, each of which has a number 1, and a stroke from the first to the second.
fn joining_two_streets() -> BrowserTab {
  tab = blank_map()
  draw(tab, "Road", [(1, 5), (4, 5)])
  draw(tab, "Road", [(8, 5), (12, 5)])
  draw(tab, "House", [(1, 4)])
  draw(tab, "House", [(8, 4), (9, 4)])
  draw(tab, "Road", [(4, 5), (8, 5)])
  tab
}

test "no home is renumbered unless the person agrees" {
  tab = joining_two_streets()
  expect tab.is_visible("Renumber 2 homes?")
  expect tab.has_text(css("dialog"), "3 Brunel Road would become 17 Lovelace Road.")
  tab.click("Cancel")
  expect door(tab, 8, 4) == "1" and lettered(tab) == ["Lovelace Road", "Brunel Road"]

  draw(tab, "Road", [(4, 5), (8, 5)])
  tab.click("Renumber")
  expect [door(tab, 1, 4), door(tab, 8, 4)] == ["1", "15"] and lettered(tab) == ["Lovelace Road"]
}

test "erasing asks too, before it moves a home to another street" {
  tab = blank_map()
  draw(tab, "Road", [(1, 5), (9, 5)])
  draw(tab, "House", [(4, 4)])
  draw(tab, "Road", [(1, 3), (9, 3)])
  draw(tab, "Erase", [(4, 5)])
  expect tab.has_text(css("dialog"), "7 Lovelace Road would become 8 Brunel Road.")
  tab.click("Cancel")
  expect door(tab, 4, 4) == "7" and lettered(tab).size == 2

  draw(tab, "Erase", [(4, 5)])
  tab.click("Renumber")
  expect door(tab, 4, 4) == "8" and lettered(tab).size == 3
}

test "erasing a house's only road leaves it waiting, with no question and no notice about it" {
  tab = blank_map()
  draw(tab, "Road", [(1, 5), (9, 5)])
  draw(tab, "House", [(9, 4)])
  expect door(tab, 9, 4) == "17"
  draw(tab, "Erase", [(9, 5)])
  expect door(tab, 9, 4) == "?" and not tab.is_visible(css("dialog"))
  expect headlines(tab) == ["Lovelace Road is opened."]
}

test "erasing asks even if the home would have the same number in the other street" {
  tab = blank_map()
  draw(tab, "Road", [(1, 5), (9, 5)])
  draw(tab, "House", [(4, 4)])
  draw(tab, "Road", [(7, 3), (1, 3)])
  draw(tab, "Erase", [(4, 5)])
  expect tab.has_text(css("body"), "7 Lovelace Road would become 7 Brunel Road.")
}

test "the question doesn't say that a home is changing streets when it's staying in its own" {
  tab = blank_map()
  draw(tab, "Road", [(1, 5), (8, 5), (8, 9), (4, 9), (4, 5)])
  draw(tab, "House", [(1, 4)])
  draw(tab, "House", [(3, 8)])
  draw(tab, "Erase", [(5, 5)])
  expect tab.texts(css("dialog p"))
    == ["Not every home can keep its address. 8 Lovelace Crescent would become 35 Lovelace Lane."]
}

test "an answer that comes after another tab's change doesn't erase that change" {
  tab = joining_two_streets()
  draw(open_tab("/"), "House", [(2, 6)])
  tab.click("Renumber")
  expect door(tab, 2, 6) == "4" and door(tab, 8, 4) == "1"
  expect tab.has_text(css(".toast"), "Another tab has changed the town")
}

test "a road that would swap its own street's sides is refused, with the reason" {
  tab = blank_map()
  draw(tab, "Road", [(1, 5), (4, 5), (4, 9)])
  draw(tab, "House", [(1, 4)])
  draw(tab, "House", [(3, 8)])
  draw(tab, "Road", [(4, 9), (8, 9), (8, 5), (4, 5)])
  expect tab.has_text(css(".toast"), "would turn Lovelace Road back on itself")
  expect door(tab, 3, 8) == "18" and lettered(tab) == ["Lovelace Road"]
}
