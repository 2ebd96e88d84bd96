import test_tabs { BrowserTab, css }

import ../hands { blank_map, draw, hold, house_card }

with test_tabs

// The mill renames the street, so the house at (3, 4) was 3 Lovelace Road.
fn looking_at_a_house() -> BrowserTab {
  tab = blank_map()
  draw(tab, "Road", [(2, 5), (9, 5)])
  draw(tab, "House", [(3, 4)])
  draw(tab, "Mill", [(8, 7)])
  draw(tab, "Look", [(3, 4)])
  tab
}

test "looking at a house gives its addresses and its street, and marks it but not on paper" {
  tab = looking_at_a_house()
  expect house_card(tab) == ["3 Mill Road", "Formerly 3 Lovelace Road."]
  expect tab.has_text(css(".nameplate"), "Mill Road")
  expect tab.attribute(css(".mark"), "transform") == "translate(140 180)"
  expect tab.is_visible(css(".mark"))
  tab.set_printing(true)
  expect not tab.is_visible(css(".mark"))
  tab.set_printing(false)

  draw(tab, "Look", [(5, 5)])
  expect house_card(tab) == [] and tab.count(css(".mark")) == 0
}

test "the card follows its house into another street, or none" {
  tab = looking_at_a_house()
  draw(tab, "Erase", [(2, 5), (9, 5)])
  expect house_card(tab) == ["Waiting for a road", "Formerly 3 Lovelace Road, 3 Mill Road."]
  expect tab.count(css(".nameplate")) == 0
  draw(tab, "Road", [(1, 3), (5, 3)])
  expect house_card(tab) == ["6 Lovelace Road", "Formerly 3 Lovelace Road, 3 Mill Road."]
  expect tab.has_text(css(".nameplate"), "Lovelace Road")
}

test "a change that's dropped or undone leaves no old address" {
  tab = looking_at_a_house()
  tab.click("Erase")
  hold(tab, [(2, 5), (9, 5)])
  tab.press("escape")
  tab.pointer_up()
  tab.click("Undo")
  expect house_card(tab) == ["3 Lovelace Road"]
}

test "the card of a house that's erased doesn't come back for the next on its plot" {
  tab = looking_at_a_house()
  draw(tab, "Erase", [(3, 4)])
  draw(tab, "House", [(3, 4)])
  expect house_card(tab) == [] and tab.has_text(css(".nameplate"), "Mill Road")
}
