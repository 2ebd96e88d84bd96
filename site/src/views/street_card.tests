import test_tabs { BrowserTab, css, open_tab }

import ../hands {
  blank_map, draw, headlines, house_card, house_numbers, lettered, rename_street, rename_town,
  save_name, search, stored_save,
}
import ../rules/sketch { save_of }
import ../rules/town { Town }

with test_tabs

test "looking at a house gives its street's story and doors, in order" {
  tab = open_tab("/")
  draw(tab, "House", [(14, 7)])
  draw(tab, "Look", [(16, 2)])
  expect tab.texts(css(".reason"))
    == ["“Mill” for the mill nearby, and “Crescent” because it keeps curving the same way."]
  expect tab.texts(css(".formerly")) == ["Formerly Austen Close, Austen Crescent."]
  expect tab.texts(css(".odd li")).join(" ") == "7 9 11 13 15 17 19 21 23 25"
  expect tab.texts(css(".even li")).join(" ") == "6 18 20"
}

test "a street that's extended backward keeps its numbers, and lists its letters among them" {
  tab = blank_map()
  draw(tab, "Road", [(5, 5), (9, 5)])
  draw(tab, "House", [(5, 4), (6, 4)])
  draw(tab, "Road", [(5, 5), (2, 5)])
  draw(tab, "House", [(4, 4), (3, 4)])
  draw(tab, "Look", [(7, 5)])
  expect tab.texts(css(".odd li")) == ["1", "1A", "1B", "3"]
}

test "the card of a street that's undone doesn't come back for the next street" {
  tab = blank_map()
  draw(tab, "Road", [(5, 5), (9, 5)])
  tab.click("Lovelace Road")
  expect tab.count(css(".nameplate")) == 1
  tab.click("Undo")
  draw(tab, "Road", [(5, 8), (9, 8)])
  expect tab.count(css(".nameplate")) == 0
}

test "a street can be given any name but another's, and handed back" {
  tab = open_tab("/")
  tab.click("Pond Close")
  rename_street(tab, "high street")
  expect tab.is_visible("There's already a street called High Street.")
  save_name(tab, "Duck End")
  expect lettered(tab)[3] == "Duck End" and not tab.is_visible("New name")
  tab.click("Let the council name it")
  expect lettered(tab)[3] == "Pond Close"
}

test "a name that's half typed isn't carried to the next street" {
  tab = open_tab("/")
  tab.click("Pond Close")
  tab.click("Rename")
  tab.type("New name", "Duck")
  draw(tab, "Look", [(8, 16)])
  tab.click("Rename")
  expect tab.value("New name") == "Church Street"
}

test "the town can be renamed, but not to nothing" {
  tab = open_tab("/")
  tab.click("Rename the town")
  tab.type("New name", " ")
  tab.press("enter")
  expect tab.is_visible("Type a name first.")
  tab.type("New name", "Much Scribbling")
  tab.press("enter")
  expect tab.texts(css("h1")) == ["Much Scribbling"]
}

test "the town's name has to show and to fit, and changing it takes no day" {
  tab = blank_map()
  rename_town(tab, "\u{200b}")
  expect tab.texts(css("form [role=alert]")) == ["Type a name first."]
  save_name(tab, "a".repeat(29))
  expect tab.texts(css("form [role=alert]")) == ["A name can have 28 characters at most."]
  save_name(tab, "  Much   Scribbling ")
  expect tab.texts(css("h1")) == ["Much Scribbling"] and headlines(tab) == []
  expect stored_save(tab) == save_of(Town("Much Scribbling"))
  draw(tab, "Road", [(2, 5), (12, 5)])
  expect tab.texts(css(".day")) == ["Day 1"]
}

test "a chosen name stays with the fuller part of a split, and takes the other back in a join" {
  tab = blank_map()
  draw(tab, "Road", [(2, 5), (12, 5)])
  for plot in [(3, 4), (10, 4), (11, 4)] { draw(tab, "House", [plot]) }
  tab.click("Lovelace Road")
  rename_street(tab, "Baker Street")
  draw(tab, "Erase", [(6, 5)])
  expect not tab.is_visible(css("dialog"))
  expect [card_of(tab, (10, 4))[0], card_of(tab, (11, 4))[0]]
    == ["17 Baker Street", "19 Baker Street"]
  expect card_of(tab, (3, 4)) == ["3 Lovelace Road", "Formerly 3 Baker Street."]

  draw(tab, "Road", [(6, 5)])
  expect not tab.is_visible(css("dialog")) and house_numbers(tab) == "3 17 19"
  expect card_of(tab, (3, 4)) == ["3 Baker Street", "Formerly 3 Lovelace Road."]
}

fn card_of(tab: BrowserTab, plot: (Int, Int)) -> List<Text> {
  draw(tab, "Look", [plot])
  house_card(tab)
}

// Baker Street is extended to meet Brunel Road, which has a house at (15, 4).
fn baker_joined_to_brunel() -> BrowserTab {
  tab = blank_map()
  draw(tab, "Road", [(2, 5), (8, 5)])
  draw(tab, "Road", [(12, 5), (18, 5)])
  draw(tab, "House", [(15, 4)])
  tab.click("Lovelace Road")
  rename_street(tab, "Baker Street")
  draw(tab, "Road", [(8, 5), (12, 5)])
  tab
}

test "a street that's extended to meet another keeps the name that was chosen for it" {
  tab = baker_joined_to_brunel()
  expect lettered(tab) == ["Baker Street"]
  expect tab.texts(css(".hint")) == ["Brunel Road becomes part of Baker Street."]
  expect search(tab, "7 Brunel Road") == ["7 Baker Street had that address until day 5 D2"]
  tab.click("7 Baker Street")
  expect house_card(tab) == ["7 Baker Street", "Formerly 7 Brunel Road."]
  expect tab.texts(css(".reason, .formerly"))
    == ["You chose this name, so it stays.", "Formerly Lovelace Road, Brunel Road."]
}

test "a chosen name that's handed back after a join is an old name, after the one that it beat" {
  tab = baker_joined_to_brunel()
  draw(tab, "Look", [(15, 4)])
  tab.click("Let the council name it")
  expect lettered(tab) == ["Lovelace Road"]
  expect tab.texts(css(".formerly")) == ["Formerly Brunel Road, Baker Street."]
  expect house_card(tab) == ["7 Lovelace Road", "Formerly 7 Brunel Road, 7 Baker Street."]
}
