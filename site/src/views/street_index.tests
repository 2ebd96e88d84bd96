import test_tabs { BrowserTab, css, open_tab }

import ../hands { blank_map, draw }

with test_tabs

fn rows(tab: BrowserTab) -> List<Text> {
  tab.texts(css(".index td")).chunks(3).map(cells => cells.join(" | "))
}

test "the index lists the streets in order, with their squares and homes" {
  tab = open_tab("/")
  expect tab.texts(css(".census")) == ["8 streets · 61 addresses · 2 busy corners"]
  expect rows(tab) == [
    "Butter Road | E3–E4 | 2",
    "Castle Lane | G3–G5 | 3",
    "Church Street | C1–C5 | 5",
    "High Street | A3–G3 | 21",
    "Market Square | D4–E5 | 9",
    "Mill Crescent | D1–F3 | 12",
    "Pond Close | B4–C4 | 5",
    "Vicarage Avenue | A2–C2 | 4",
  ]
}

test "an old name leads to the new one" {
  tab = open_tab("/")
  tab.click("Old names")
  tab.type("Find a street", "austen")
  expect rows(tab) == [
    "Austen Close see Mill Crescent | D1–F3 | 12",
    "Austen Crescent see Mill Crescent | D1–F3 | 12",
  ]
}

test "the index follows the drawing" {
  tab = blank_map()
  expect tab.has_text(css(".index"), "No streets yet.")
  draw(tab, "Road", [(5, 5), (7, 5)])
  draw(tab, "House", [(6, 4), (6, 2)])
  expect rows(tab) == ["Lovelace Road | B2 | 1"]
  expect tab.texts(css(".census"))
    == ["1 street · 1 address · 0 busy corners · 2 houses waiting for a road"]
}

test "a street that's looked up is marked on the map, as far as its junction" {
  tab = open_tab("/")
  tab.click("Pond Close")
  expect tab.attribute(css(".chosen"), "d") == "M318 580L180 580"

  // At a junction, the street that goes through is the one that's meant.
  draw(tab, "Look", [(8, 14)])
  expect tab.attribute(css(".chosen"), "d") == "M340 60L340 740"
  draw(tab, "Look", [(10, 16)])
  expect tab.count(css(".chosen")) == 0
}
