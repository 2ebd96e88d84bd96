import test_tabs { BrowserTab, css, open_blank_tab, open_tab }

import ../hands {
  blank_map, door, draw, hold, house_card, house_numbers, opened_on, search, stored_save,
}
import ../rules/sketch { built, houses, road, save_of }
import ../rules/town { Town }

with test_tabs

fn question(tab: BrowserTab) -> Text { tab.texts(css(".board section p")).join("") }

fn ask(tab: BrowserTab, street: Str, start: Str) {
  tab.click(street)
  tab.click("Renumber")
  tab.click(start)
}

test "a street that was extended backward is renumbered, and its old addresses are found" {
  tab = blank_map()
  draw(tab, "Road", [(6, 5), (12, 5)])
  draw(tab, "House", [(6, 4), (8, 4)])
  draw(tab, "House", [(7, 6)])
  draw(tab, "Road", [(6, 5), (2, 5)])
  for plot in [(2, 4), (3, 4), (4, 6)] { draw(tab, "House", [plot]) }
  ask(tab, "Lovelace Street", "From the west end")
  expect question(tab) == "7 homes would change, as the map shows."
  tab.click("Renumber")
  expect question(tab) == "" and tab.has_text(css(".hint"), "There's more in the gazette.")
  draw(tab, "House", [(5, 4)])
  expect house_numbers(tab) == "9 11 13 12 1 3 6 7"
  tab.click("Renumber")
  tab.click("From the west end")
  expect question(tab) == "Nothing would change." and tab.is_disabled("Renumber")

  tab.reload()
  expect search(tab, "1 Lovelace Street") == [
    "1 Lovelace Street has that address now A2",
    "9 Lovelace Street had that address until day 8 B2",
  ]
  draw(tab, "Look", [(6, 4)])
  expect house_card(tab) == ["9 Lovelace Street", "Formerly 1 Lovelace Road, 1 Lovelace Street."]
}

test "a joined street is renumbered, and one Undo takes it all back" {
  town = built([
    road([(1, 12), (7, 12)]),
    road([(10, 12), (16, 12)]),
    houses([(5, 11), (7, 11)]),
    houses([(10, 11), (12, 11)]),
    road([(7, 12), (10, 12)]),
  ])
  tab = opened_on(save_of(town))
  saved = stored_save(tab)
  ask(tab, "Lovelace Terrace", "From the west end")
  expect question(tab) == "3 homes would change, as the map shows."
  tab.click("Renumber")
  expect house_numbers(tab) == "9 11 13 19 21 23"
  tab.click("Back")
  for address in ["1 Brunel Road", "1 Lovelace Terrace"] {
    expect search(tab, address).map(line => line.cut_text(" had").0) == ["19 Lovelace Terrace"]
  }

  tab.click("Undo")
  expect house_numbers(tab) == "9 11 13 1 3 5"
  expect search(tab, "19 Lovelace Terrace") == [] and stored_save(tab) == saved
}

const plots: List<(Int, Int)> = [(2, 9), (7, 9), (7, 14), (3, 11), (5, 13)]

fn numbers_round_the_bend(tab: BrowserTab) -> Text {
  plots.map(((x, y)) => door(tab, x, y)).join(" ")
}

fn bend() -> Town {
  built([road([(2, 10), (6, 10), (6, 14)])] + plots.map(plot => houses([plot])))
}

fn asking_about_a_bend() -> BrowserTab {
  tab = opened_on(save_of(bend()))
  ask(tab, "Lovelace Street", "From the south-east end")
  expect numbers_round_the_bend(tab) == "22 12 2 19 3"
  tab
}

test "the map shows the new numbers first, and canceling changes nothing" {
  tab = asking_about_a_bend()
  expect tab.texts(css(".start[transform='translate(260 580)']")) == ["SE"]
  expect tab.texts(css(".start[transform='translate(100 420)']")) == ["NW"]
  tab.click("Cancel")
  expect numbers_round_the_bend(tab) == "1 11 21 4 20" and tab.count(css(".start")) == 0
  expect stored_save(tab) == save_of(bend())
  tab.click("Back")
  expect search(tab, "22 Lovelace Street") == []

  tab.type("Find a street", "")
  ask(tab, "Lovelace Street", "From the south-east end")
  tab.click("Renumber")
  tab.reload()
  expect numbers_round_the_bend(tab) == "22 12 2 19 3"
}

test "Escape, a tool, Back and another tab's change each cancel it for good" {
  set_time_limit(2m)
  tab = asking_about_a_bend()
  each(
    tab.press("escape"),
    tab.click("House"),
    tab.click("Back"),
    draw(open_tab("/"), "Trees", [(0, 0)]),
  )
  expect question(tab) == "" and numbers_round_the_bend(tab) == "1 11 21 4 20"
  draw(tab, "Look", [(4, 10)])
  expect question(tab) == "" and tab.is_visible("Renumber")
}

test "meanwhile the map takes no drawing, an end can be clicked, and the paper has the old numbers" {
  tab = asking_about_a_bend()
  expect tab.is_visible(css(".start path"))
  tab.set_printing(true)
  expect numbers_round_the_bend(tab) == "1 11 21 4 20" and not tab.is_visible(css(".start path"))
  tab.set_printing(false)

  hold(tab, [(10, 2), (14, 2)])
  tab.pointer_up()
  hold(tab, [(2, 10)])
  tab.pointer_up()
  expect question(tab) == "Nothing would change." and tab.is_disabled("Undo")
}

test "a ring offers its two ways round, and a street with no homes offers nothing" {
  town = built([
    road([(4, 4), (8, 4), (8, 8), (4, 8), (4, 4)]),
    houses([(9, 6)]),
    road([(1, 15), (9, 15)]),
  ])
  tab = opened_on(save_of(town))
  ask(tab, "Lovelace Square", "Anticlockwise")
  expect tab.texts(css(".segmented button")) == ["Clockwise", "Anticlockwise"]
  expect question(tab) == "1 home would change, as the map shows." and door(tab, 9, 6) == "36"
  expect tab.count(css(".start[transform='translate(220 180)'] path[transform='rotate(180)']")) == 1
  tab.click("Back")
  tab.click("Brunel Road")
  expect tab.is_visible("Rename") and not tab.is_visible("Renumber")
}

test "on a phone the question and the first new number are both on the screen, and apart" {
  tab = open_blank_tab()
  tab.resize(360, 640)
  tab.visit("/")
  (start, first) = each(("From the west end", "3,8"), ("From the east end", "18,8"))
  ask(tab, "High Street", start)
  house = tab.bounding_box(css(".house[data-plot='{first}']"))
  bar = tab.bounding_box(css(".board section"))
  expect 0.0 <= house.x and house.x + house.width <= 360.0 and house.width > 15.0
  expect 0.0 <= house.y and house.y + house.height <= bar.y and bar.y + bar.height <= 640.0
  expect not tab.bounding_box("Cancel").overlaps(tab.bounding_box("Zoom in"))
  expect not tab.overflows_horizontally(css("html"))
}
