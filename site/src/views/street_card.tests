import test_tabs { css, open_tab }

import ../hands { blank_map, draw, house_card, lettered, rename_street, save_name, search }

with test_tabs

test "looking at a house gives its street's story and doors, in order" {
  tab = open_tab("/")
  draw(tab, "House", [(14, 7)])
  draw(tab, "Look", [(16, 2)])
  expect tab.texts(css(".reason"))
    == ["“Mill” for the mill nearby, and “Crescent” because it keeps curving the same way."]
  expect tab.texts(css(".formerly")) == ["Formerly Austen Close, Austen Crescent."]
  expect tab.texts(css(".odd li")).join(" ") == "7 9 11 13 15 17 19 21 23 25"
  expect tab.texts(css(".even li")).join(" ") == "6 18 20"
}

test "a street that's extended backward keeps its numbers, and lists its letters among them" {
  tab = blank_map()
  draw(tab, "Road", [(5, 5), (9, 5)])
  draw(tab, "House", [(5, 4), (6, 4)])
  draw(tab, "Road", [(5, 5), (2, 5)])
  draw(tab, "House", [(4, 4), (3, 4)])
  draw(tab, "Look", [(7, 5)])
  expect tab.texts(css(".odd li")) == ["1", "1A", "1B", "3"]
}

test "the card of a street that's undone doesn't come back for the next street" {
  tab = blank_map()
  draw(tab, "Road", [(5, 5), (9, 5)])
  tab.click("Lovelace Road")
  expect tab.count(css(".nameplate")) == 1
  tab.click("Undo")
  draw(tab, "Road", [(5, 8), (9, 8)])
  expect tab.count(css(".nameplate")) == 0
}

test "a street can be given any name but another's, and handed back" {
  tab = open_tab("/")
  tab.click("Pond Close")
  rename_street(tab, "high street")
  expect tab.is_visible("There's already a street called High Street.")
  save_name(tab, "Duck End")
  expect lettered(tab)[3] == "Duck End" and not tab.is_visible("New name")
  tab.click("Let the council name it")
  expect lettered(tab)[3] == "Pond Close"
}

test "a name that's half typed isn't carried to the next street" {
  tab = open_tab("/")
  tab.click("Pond Close")
  tab.click("Rename")
  tab.type("New name", "Duck")
  draw(tab, "Look", [(8, 16)])
  tab.click("Rename")
  expect tab.value("New name") == "Church Street"
}

test "the town can be renamed, but not to nothing" {
  tab = open_tab("/")
  tab.click("Rename the town")
  tab.type("New name", " ")
  tab.press("enter")
  expect tab.is_visible("Type a name first.")
  tab.type("New name", "Much Scribbling")
  tab.press("enter")
  expect tab.texts(css("h1")) == ["Much Scribbling"]
}

test "a street that's extended to meet another keeps the name that was chosen for it" {
  tab = blank_map()
  draw(tab, "Road", [(2, 5), (8, 5)])
  draw(tab, "Road", [(12, 5), (18, 5)])
  draw(tab, "House", [(15, 4)])
  tab.click("Lovelace Road")
  rename_street(tab, "Baker Street")
  draw(tab, "Road", [(8, 5), (12, 5)])
  expect lettered(tab) == ["Baker Street"]
  expect tab.texts(css(".hint")) == ["Brunel Road becomes part of Baker Street."]
  expect search(tab, "7 Brunel Road") == ["7 Baker Street had that address until day 5 D2"]
  tab.click("7 Baker Street")
  expect house_card(tab) == ["7 Baker Street", "Formerly 7 Brunel Road."]
  expect tab.texts(css(".reason, .formerly"))
    == ["You chose this name, so it stays.", "Formerly Lovelace Road, Brunel Road."]
}
