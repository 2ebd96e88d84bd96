import test_tabs { css }

import ../hands { blank_map, draw }

with test_tabs

test "the gazette has every renaming, newest first, and each leads to its street" {
  tab = blank_map()
  tab.click("Gazette")
  expect tab.has_text(css("aside"), "There's nothing to report yet.")
  draw(tab, "Road", [(2, 5), (6, 5)])
  draw(tab, "Mill", [(4, 7)])
  draw(tab, "House", [(4, 4)])
  draw(tab, "Road", [(6, 5), (8, 7), (8, 9)])
  expect tab.texts(css(".day")) == ["Day 4", "Day 2", "Day 1"]
  expect tab.texts(css(".headline")) == [
    "Mill Road is renamed Mill Crescent.",
    "Lovelace Road is renamed Mill Road.",
    "Lovelace Road is opened.",
  ]

  tab.click("Lovelace Road is opened.")
  expect tab.has_text(css(".nameplate"), "Mill Crescent")
  tab.click("Back")
  tab.click("Undo")
  expect tab.texts(css(".day")) == ["Day 2", "Day 1"]
}
