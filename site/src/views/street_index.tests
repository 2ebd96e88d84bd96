import test_tabs { BrowserTab, css, open_tab }

import ../hands { blank_map, draw }

with test_tabs

fn rows(tab: BrowserTab) -> List<Text> {
  tab.texts(css(".index td")).chunks(3).map(cells => cells.join(" | "))
}

test "the index lists the streets in order, with their squares and homes" {
  tab = open_tab("/")
  expect tab.texts(css(".census")) == ["8 streets · 61 addresses · 2 busy corners"]
  expect rows(tab) == [
    "Butter Road | E3–E4 | 2",
    "Castle Lane | G3–G5 | 3",
    "Church Street | C1–C5 | 5",
    "High Street | A3–G3 | 21",
    "Market Square | D4–E5 | 9",
    "Mill Crescent | D1–F3 | 12",
    "Pond Close | B4–C4 | 5",
    "Vicarage Avenue | A2–C2 | 4",
  ]
}

test "an old name leads to the new one" {
  tab = open_tab("/")
  tab.click("Old names")
  tab.type("Find a street", "austen")
  expect rows(tab) == [
    "Austen Close see Mill Crescent | D1–F3 | 12",
    "Austen Crescent see Mill Crescent | D1–F3 | 12",
  ]
}

test "the index follows the drawing" {
  tab = blank_map()
  expect tab.has_text(css(".index"), "No streets yet.")
  draw(tab, "Road", [(5, 5), (7, 5)])
  draw(tab, "House", [(6, 4), (6, 2)])
  expect rows(tab) == ["Lovelace Road | B2 | 1"]
  expect tab.texts(css(".census"))
    == ["1 street · 1 address · 0 busy corners · 2 houses waiting for a road"]
}

test "a street that's looked up is marked on the map, as far as its junction" {
  tab = open_tab("/")
  tab.click("Pond Close")
  expect tab.attribute(css(".chosen"), "d") == "M318 580L180 580"

  // At a junction, the street that goes through is the one that's meant.
  draw(tab, "Look", [(8, 14)])
  expect tab.attribute(css(".chosen"), "d") == "M340 60L340 740"
  draw(tab, "Look", [(10, 16)])
  expect tab.count(css(".chosen")) == 0
}

// Brunel Road is renamed Mill Road, and then Lovelace Road is joined to it.
fn joined_to_mill_road() -> BrowserTab {
  tab = blank_map()
  draw(tab, "Road", [(1, 5), (8, 5)])
  draw(tab, "Road", [(12, 5), (20, 5)])
  draw(tab, "Mill", [(16, 4)])
  draw(tab, "Road", [(8, 5), (12, 5)])
  tab
}

// This is the same town, as it was saved when a join still lost old names.
const old_join: [u8] = embed "../old_saves/joined.json"

test "a join keeps both streets' old names, through a reload and in a town that's already saved" {
  tab = joined_to_mill_road()
  each((), tab.reload(), tab.store(:local, "town", old_join.utf8_lossy()))
  saved = tab.stored(:local, "town")
  tab.click("Old names")
  expect rows(tab) == [
    "Brunel Road see Mill Road | A2–F2 | 0",
    "Lovelace Road see Mill Road | A2–F2 | 0",
    "Mill Road | A2–F2 | 0",
  ]

  tab.click("Brunel Road")
  expect tab.texts(css(".formerly")) == ["Formerly Brunel Road, Lovelace Road."]
  expect tab.stored(:local, "town") == saved
}

test "a street that reuses a name inherits nothing, and a second join lists each name once" {
  tab = joined_to_mill_road()
  draw(tab, "Road", [(1, 12), (8, 12)])
  tab.click("Lovelace Road")
  expect tab.has_text(css(".nameplate"), "Lovelace Road") and tab.count(css(".formerly")) == 0

  draw(tab, "Road", [(8, 12), (20, 12), (20, 5)])
  draw(tab, "Look", [(3, 5)])
  expect tab.has_text(css(".nameplate"), "Mill Crescent")
  expect tab.texts(css(".formerly")) == ["Formerly Brunel Road, Lovelace Road, Mill Road."]
}
