import test_tabs { css, open_tab }

import ../hands { blank_map, door, draw, hold, house_numbers, lettered, point }

with test_tabs

test "a road is named while it's being drawn, and its houses are numbered" {
  tab = open_tab("/")
  hold(tab, [(1, 9), (1, 12)])
  expect lettered(tab)[8..] == ["Lovelace Close"]
  tab.pointer_up()
  draw(tab, "House", [(2, 11), (2, 12)])
  draw(tab, "House", [(0, 12)])
  expect [door(tab, 2, 11), door(tab, 2, 12), door(tab, 0, 12)] == ["5", "7", "8"]
  expect tab.count(css(".odd[data-plot='2,12']")) == 1
    and tab.count(css(".even[data-plot='0,12']")) == 1
}

test "a landmark that's dragged is built once, and renames the street beside it" {
  tab = open_tab("/")
  draw(tab, "Inn", [(1, 13), (3, 13)])
  expect tab.count(css("#map [data-landmark=inn]")) == 1 and lettered(tab)[3] == "Red Lion Close"
  draw(tab, "Erase", [(3, 13)])
  expect lettered(tab)[3] == "Pond Close"
}

test "a click lands on the right tile when the map is zoomed and moved" {
  tab = open_tab("/")
  tab.click("Zoom in")
  expect tab.attribute(css("#map"), "viewBox") == "267 187 586 426"
  draw(tab, "Look", [(14, 11), (15, 11)])
  expect tab.attribute(css("#map"), "viewBox") != "267 187 586 426"
  draw(tab, "House", [(14, 10)])
  expect door(tab, 14, 10) == "30"
}

test "a second finger drops the stroke, and pinches the map" {
  tab = open_tab("/")
  tab.finger_down(css("#map"), 420.0, 500.0)
  tab.finger_move(css("#map"), 420.0, 620.0)
  expect lettered(tab).size == 9
  tab.finger_down(css("#map"), 500.0, 620.0, finger: 2)
  tab.finger_move(css("#map"), 600.0, 620.0, finger: 2)
  tab.finger_up(finger: 2)
  tab.finger_up()
  expect lettered(tab).size == 8 and not tab.is_disabled("Zoom out")
}

test "tiles that are dropped with the keyboard join into a street" {
  tab = open_tab("/")
  tab.focus(css("#map"))
  for key in ["down", "enter", "down", "enter"] { tab.press(key) }
  expect lettered(tab)[8..] == ["Lovelace Cl"]
}

test "the line under the map says what a stroke does, and whose door is pointed at" {
  tab = open_tab("/")
  hold(tab, [(4, 14), (2, 12), (1, 12)])
  expect tab.texts(css(".hint")) == ["Pond Close is renamed Pond Lane."]
  tab.pointer_up()
  point(tab, 5, 15)
  expect tab.texts(css(".hint")) == ["This is 7 Pond Lane, in square B4."]

  tab.click("House")
  hold(tab, [(9, 16), (9, 18)])
  expect tab.texts(css(".hint")) == ["Welcome to 31 Church Street, and 2 more."]
  tab.pointer_up()
  draw(tab, "House", [(5, 0)])
  expect tab.has_text(css(".hint"), "once a road runs past") and door(tab, 5, 0) == "?"
}

test "a wobbly arc is drawn as a smooth crescent" {
  tab = blank_map()
  draw(tab, "Road", [(1, 5), (2, 4), (3, 4), (4, 3), (7, 3), (9, 5)])
  expect lettered(tab) == ["Lovelace Crescent"]
  expect tab.attribute(css(".surface"), "d")
    == "M60 220L127.3 152.7Q140 140 158 140L282 140Q300 140 312.7 152.7L380 220"
}

test "a garden path leads to the house's own street, and a road over water has a bridge" {
  tab = blank_map()
  draw(tab, "Road", [(1, 5), (6, 5)])
  draw(tab, "House", [(2, 4)])
  draw(tab, "Road", [(3, 5), (3, 2)])
  draw(tab, "Water", [(5, 5)])
  expect tab.attribute(css(".garden-paths"), "d") == "M100 180L100 220"
  expect tab.attribute(css(".bridges"), "d") == "M220 220L194 220M220 220L246 220"
}

test "a corner house is counted as a home in the census, the index and its street's card" {
  tab = blank_map()
  draw(tab, "Road", [(10, 5), (14, 5), (14, 9)])
  draw(tab, "House", [(10, 4), (15, 4), (15, 9)])
  expect house_numbers(tab) == "1 3 5 7 9 11 13 15 17 19 21"
  expect tab.texts(css(".census")) == ["1 street · 11 addresses · 0 busy corners"]
  expect tab.texts(css(".index td")) == ["Lovelace Terrace", "C2–D3", "11"]
  draw(tab, "Look", [(15, 4)])
  expect tab.texts(css(".odd li")).join(" ") == "1 3 5 7 9 11 13 15 17 19 21"
}

test "a corner house's path leads to the bend, and then to the road that goes straight on" {
  tab = blank_map()
  draw(tab, "Road", [(10, 5), (14, 5), (14, 9)])
  draw(tab, "House", [(15, 4)])
  expect door(tab, 15, 4) == "11"
  expect tab.attribute(css(".garden-paths"), "d") == "M620 180L580 220"
  draw(tab, "Road", [(14, 5), (18, 5)])
  expect door(tab, 15, 4) == "11" and not tab.is_visible(css("dialog"))
  expect tab.attribute(css(".garden-paths"), "d") == "M620 180L620 220"
}

test "a home whose road is erased faces the earlier of two stretches that are equally near" {
  tab = blank_map()
  draw(tab, "Road", [(4, 2), (4, 6), (6, 6), (6, 2)])
  draw(tab, "House", [(5, 5)])
  expect door(tab, 5, 5) == "7"
  draw(tab, "Erase", [(4, 5)])
  expect door(tab, 5, 5) == "7" and not tab.is_visible(css("dialog"))

  // The path runs south to (5, 6), and not east to (6, 5).
  expect tab.attribute(css(".garden-paths"), "d") == "M220 220L220 260"
}

test "a ring that hooks past a plot doesn't begin its numbers again before it has gone round" {
  tab = blank_map()
  draw(tab, "Road", [
    (10, 10), (11, 10), (12, 9), (11, 8), (10, 7), (9, 8), (10, 9), (11, 9), (12, 10), (11, 11),
    (10, 10),
  ])
  draw(tab, "House", [(12, 11)])
  draw(tab, "House", [(10, 11)])
  expect [door(tab, 12, 11), door(tab, 10, 11)] == ["31", "35"]
  expect tab.texts(css(".index td"))[0] == "Lovelace Circus"
}
