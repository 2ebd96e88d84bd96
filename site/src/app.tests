import json
import test_tabs { css, open_blank_tab, open_tab }

import ./hands { draw, house_card, house_numbers, lettered, opened_on }
import ./rules/sample { sample_town }
import ./rules/town { SavedTown }

with test_tabs

test "a first visit opens on a town in which every house has a number" {
  tab = open_tab("/")
  expect tab.count(css(".house")) == 61 and tab.count(css(".house.waiting")) == 0
}

test "the sample's streets are lettered, and its busy corners have crossings" {
  tab = open_tab("/")
  expect tab.texts(css(".street-name")) == [
    "High Street", "Church Street", "Mill Crescent", "Pond Close", "Vicarage Avenue",
    "Market Square", "Butter Road", "Castle Lane",
  ]

  // There are four at the crossroads, and three by the church.
  expect tab.count(css(".zebra")) == 7
}

test "names, stripes and the margin's references are drawn where they belong" {
  tab = open_tab("/")
  expect tab.attribute(css("textPath", text: "Pond Close"), "href") == "#baseline-4"
  expect tab.attribute(css("#baseline-4"), "d")?.starts_with("M176 580L") == true
  expect tab.count(css(".zebra[transform='translate(340 402) rotate(90)']")) == 1
  expect tab.texts(css(".reference[y='-13']")).join("") == "ABCDEFG"
  expect tab.texts(css(".reference[x='-13']")).join("") == "12345"
  expect tab.texts(css(".reference[x='240']")) == ["B", "B"]
}

test "the sample offers a blank map, and only the sample does" {
  tab = open_tab("/")
  tab.click("Blank map")
  expect tab.count(css(".house")) == 0 and not tab.is_visible("Blank map")
}

test "the README's first street comes out as it says" {
  tab = open_tab("/")
  tab.click("Blank map")
  draw(tab, "Road", [(9, 10), (19, 10)])
  expect lettered(tab) == ["Lovelace Road"]
  for x in 9..=11 { draw(tab, "House", [(x, 9)]) }
  expect house_numbers(tab) == "1 3 5"
  draw(tab, "House", [(9, 11)])
  expect house_numbers(tab) == "1 3 5 2" and lettered(tab) == ["Lovelace Street"]
  draw(tab, "Look", [(9, 9)])
  expect house_card(tab) == ["1 Lovelace Street", "Formerly 1 Lovelace Road."]
  expect tab.has_text(css(".reason"), "built up on both sides") and tab.is_visible("Rename")
}

test "on a phone the page fits, and the map starts close enough for a finger" {
  tab = open_blank_tab()
  tab.resize(360, 740)
  tab.visit("/")
  expect not tab.overflows_horizontally(css("html")) and not tab.is_disabled("Zoom out")
}

test "clicking and typing at random breaks nothing" {
  set_time_limit(2m)
  open_tab("/").run_random_steps(40)
}

test "a sample that was saved before houses had old addresses is still the sample" {
  save = json.encode(SavedTown { ..sample_town().saved(), given_up: Map() })
  tab = opened_on(save)
  tab.click("Blank map")
  expect tab.count(css(".house")) == 0
}
