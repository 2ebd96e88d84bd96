import test_tabs { BrowserTab, css, open_blank_tab, open_tab }

import ../hands {
  blank_map, draw, house_card, opened_on, put_save, rename_street, search, stored_save,
}
import ../rules/sketch { built, road, save_of }

with test_tabs

fn rows(tab: BrowserTab) -> List<Text> {
  tab.texts(css(".index td")).chunks(3).map(cells => cells.join(" | "))
}

test "the index lists the streets in order, with their squares and homes" {
  tab = open_tab("/")
  expect tab.texts(css(".census")) == ["8 streets · 61 addresses · 2 busy corners"]
  expect rows(tab) == [
    "Butter Road | E3–E4 | 2",
    "Castle Lane | G3–G5 | 3",
    "Church Street | C1–C5 | 5",
    "High Street | A3–G3 | 21",
    "Market Square | D4–E5 | 9",
    "Mill Crescent | D1–F3 | 12",
    "Pond Close | B4–C4 | 5",
    "Vicarage Avenue | A2–C2 | 4",
  ]
}

test "an old name leads to the new one" {
  tab = open_tab("/")
  tab.click("Old names")
  tab.type("Find a street", "austen")
  expect rows(tab) == [
    "Austen Close see Mill Crescent | D1–F3 | 12",
    "Austen Crescent see Mill Crescent | D1–F3 | 12",
  ]
}

test "the index follows the drawing" {
  tab = blank_map()
  expect tab.has_text(css(".index"), "No streets yet.")
  draw(tab, "Road", [(5, 5), (7, 5)])
  draw(tab, "House", [(6, 4), (6, 2)])
  expect rows(tab) == ["Lovelace Road | B2 | 1"]
  expect tab.texts(css(".census"))
    == ["1 street · 1 address · 0 busy corners · 2 houses waiting for a road"]
}

test "a street that's looked up is marked on the map, as far as its junction" {
  tab = open_tab("/")
  tab.click("Pond Close")
  expect tab.attribute(css(".chosen"), "d") == "M318 580L180 580"

  // At a junction, the street that goes through is the one that's meant.
  draw(tab, "Look", [(8, 14)])
  expect tab.attribute(css(".chosen"), "d") == "M340 60L340 740"
  draw(tab, "Look", [(10, 16)])
  expect tab.count(css(".chosen")) == 0
}

// Brunel Road is renamed Mill Road, and then Lovelace Road is joined to it.
fn joined_to_mill_road() -> BrowserTab {
  tab = blank_map()
  draw(tab, "Road", [(1, 5), (8, 5)])
  draw(tab, "Road", [(12, 5), (20, 5)])
  draw(tab, "Mill", [(16, 4)])
  draw(tab, "Road", [(8, 5), (12, 5)])
  tab
}

// This is the same town, as it was saved when a join still lost old names.
const old_join: [u8] = embed "../old_saves/joined.json"

test "a join keeps both streets' old names, through a reload and in a town that's already saved" {
  tab = joined_to_mill_road()
  each((), tab.reload(), put_save(tab, old_join.utf8_lossy()))
  saved = stored_save(tab)
  tab.click("Old names")
  expect rows(tab) == [
    "Brunel Road see Mill Road | A2–F2 | 0",
    "Lovelace Road see Mill Road | A2–F2 | 0",
    "Mill Road | A2–F2 | 0",
  ]

  tab.click("Brunel Road")
  expect tab.texts(css(".formerly")) == ["Formerly Brunel Road, Lovelace Road."]
  expect stored_save(tab) == saved
}

test "a street that reuses a name inherits nothing, and a second join lists each name once" {
  tab = joined_to_mill_road()
  draw(tab, "Road", [(1, 12), (8, 12)])
  tab.click("Lovelace Road")
  expect tab.has_text(css(".nameplate"), "Lovelace Road") and tab.count(css(".formerly")) == 0

  draw(tab, "Road", [(8, 12), (20, 12), (20, 5)])
  draw(tab, "Look", [(3, 5)])
  expect tab.has_text(css(".nameplate"), "Mill Crescent")
  expect tab.texts(css(".formerly")) == ["Formerly Brunel Road, Lovelace Road, Mill Road."]
}

test "an address finds its house and then its former holders, with Old names or without" {
  tab = blank_map()
  draw(tab, "Road", [(1, 5), (8, 5)])
  draw(tab, "House", [(1, 4)])
  draw(tab, "Erase", [(1, 5), (8, 5)])
  draw(tab, "Road", [(1, 9), (8, 9)])
  draw(tab, "House", [(1, 8)])
  draw(tab, "Mill", [(8, 11)])
  draw(tab, "Road", [(1, 17), (8, 17)])
  draw(tab, "House", [(1, 16)])
  each((), tab.click("Old names"))
  expect search(tab, " 1  lovelace ROAD") == [
    "1 Lovelace Road has that address now A5",
    "1 Mill Road had that address until day 6 A3",
    "Waiting for a road had that address until day 3 A2",
  ]
  expect not tab.is_visible("No house has that address, or used to.")

  tab.click("Waiting for a road")
  expect house_card(tab) == ["Waiting for a road", "Formerly 1 Lovelace Road."]
  expect tab.attribute(css(".mark"), "transform") == "translate(60 180)"
}

test "the index says when no house has had an address, and still finds a street that looks like one" {
  tab = open_tab("/")
  expect search(tab, "99 Pond Close") == [] and rows(tab) == []
  expect tab.is_visible("No house has that address, or used to.")
  tab.type("Find a street", "Pond")
  expect not tab.is_visible("No house has that address, or used to.")
  tab.click("Pond Close")
  rename_street(tab, "5 Ways")
  tab.click("Back")
  expect search(tab, "5 ways") == [] and rows(tab) == ["5 Ways | B4–C4 | 5"]
}

// This was saved when a no-break space could still give a town a second Baker Street.
const two_bakers: [u8] = embed "../old_saves/two_bakers.json"

test "a saved town keeps both its Baker Streets, and the search finds the houses of both" {
  tab = opened_on(two_bakers.utf8_lossy())
  expect rows(tab) == ["Baker Street | A2–D2 | 1", "Baker Street | A3–D3 | 1"]
  for typed in ["1 Baker Street", "1\u{a0}Baker Street", "\u{200b}1\u{3000}Baker Street"] {
    expect search(tab, typed)
      == ["1 Baker Street has that address now A2", "1 Baker Street has that address now A3"]
  }
}

test "Millers Road can stand beside Miller's Road, and each address finds only its own house" {
  tab = blank_map()
  draw(tab, "Mill", [(7, 7)])
  for y in [5, 9] { draw(tab, "Road", [(2, y), (12, y)]) }
  for plot in [(2, 6), (2, 10)] { draw(tab, "House", [plot]) }
  tab.click("Mill Road")
  rename_street(tab, "Millers Road")
  tab.click("Back")
  expect search(tab, "2 Millers Road") == ["2 Millers Road has that address now A2"]
  expect search(tab, "2 Miller’s Road") == ["2 Miller's Road has that address now A3"]
}

test "a street and its old name are found whatever is unseen in them or in the search" {
  tab = open_tab("/")
  tab.click("Pond Close")
  for name in ["Ot\u{200b}ter’s\u{2003}End", "Du\u{2060}ck End"] { rename_street(tab, name) }

  tab.click("Back")
  tab.click("Old names")
  for typed in ["duck end", "d\u{200b}uck\u{2009}end", "otter's end", "Otter‘s\u{a0}End "] {
    tab.type("Find a street", typed)
    expect rows(tab).size == 1 and rows(tab)[0].ends_with("End | B4–C4 | 5")
    tab.click("Homes")
    expect tab.value("Find a street") == typed
  }

  tab.type("Find a street", "swan\u{a0}end")
  tab.click("Clear filters")
  expect tab.value("Find a street") == ""
}

test "typing a search keeps the order that was chosen, and scrolls back to the first row" {
  ends = List.filled_by(40, i => (i / 10 * 6, i % 10 * 2))
  town = built(ends.map(((x, y)) => road([(x, y), (x + 3, y)])))
  tab = opened_on(save_of(town))
  tab.click("Street")
  top = tab.bounding_box(css(".entries tbody")).y
  tab.scroll_by(css(".entries"), 0.0, 900.0)
  expect tab.bounding_box(css(".entries tbody")).y < top
  tab.type("Find a street", "road ")
  expect tab.bounding_box(css(".entries tbody")).y == top and rows(tab)[0].starts_with("Wren Road")
  tab.type("Find a street", "road")
  expect tab.value("Find a street") == "road"
}

test "Back returns to the search and the tick as they were left" {
  tab = open_tab("/")
  tab.click("Old names")
  (typed, entry) = each(("austen ", "Austen Close"), ("7  high street", "7 High Street"))
  tab.type("Find a street", typed)
  listed = tab.texts(css(".index"))
  tab.click(entry)
  tab.click("Back")
  expect tab.value("Find a street") == typed and tab.is_checked("Old names")
  expect tab.texts(css(".index")) == listed
}

test "on a phone, choosing a house scrolls back to the map and moves it to the house" {
  tab = open_blank_tab()
  tab.resize(360, 640)
  tab.visit("/")
  tab.type("Find a street", "7 High Street")
  tab.click("7 High Street")
  (map, mark) = (tab.bounding_box(css("#map")), tab.bounding_box(css(".mark")))
  expect 0.0 <= mark.x and mark.x + mark.width <= 360.0
  expect 0.0 <= map.y <= mark.y and mark.y + mark.height <= map.y + map.height <= 640.0
}
