import test_tabs { open_tab }

import ../hands { blank_map, choose, door, draw, lettered }

with test_tabs

test "each stroke is one step to undo, and a stroke that does nothing is none" {
  tab = blank_map()
  draw(tab, "Road", [(2, 5), (9, 5)])
  draw(tab, "House", [(2, 4), (4, 4)])
  draw(tab, "House", [(3, 5)])
  tab.click("Undo")
  expect door(tab, 2, 4) == "" and lettered(tab) == ["Lovelace Road"]
  tab.click("Redo")
  expect door(tab, 4, 4) == "5" and tab.is_disabled("Redo")
}

test "the town outlasts a reload, and isn't replaced without asking" {
  tab = blank_map()
  draw(tab, "Road", [(2, 5), (9, 5)])
  tab.reload()
  choose(tab, "Open the sample town")
  tab.click("Cancel")
  expect lettered(tab) == ["Lovelace Road"]
  choose(tab, "Open the sample town")
  tab.click("Replace")
  expect lettered(tab).size == 8
  tab.click("Undo")
  expect lettered(tab) == ["Lovelace Road"]
}

test "two tabs share the town, and neither can undo the other's work" {
  first = blank_map()
  draw(first, "Road", [(2, 5), (9, 5)])
  second = open_tab("/")
  draw(second, "House", [(3, 4)])
  expect door(first, 3, 4) == "3" and first.is_disabled("Undo")
}

test "a saved town in which two streets share a name isn't opened" {
  tab = blank_map()
  draw(tab, "Road", [(2, 5), (9, 5)])
  draw(tab, "Road", [(2, 9), (9, 9)])
  text = tab.stored(:local, "town") else panic("the town was saved")
  tab.store(:local, "town", text.replace("Brunel", "Lovelace"))
  tab.reload()
  expect lettered(tab)[0] == "High Street"
}

test "drawing goes on when the browser has no room to save" {
  tab = blank_map()
  tab.set_storage_full(true)
  draw(tab, "Road", [(2, 5), (9, 5)])
  draw(tab, "House", [(3, 4)])
  expect door(tab, 3, 4) == "3"
}
