// What goes on paper. These read the whole page, so they hold however it's put together.
import random
import test_tabs { BrowserTab, css, open_blank_tab, open_tab }

import ./hands { choose, draw, put_save, stored_save }
import ./rules/sketch { built, houses, road, save_of }

with test_tabs

// The browser's own Print command does just this, without the page's menu.
fn paper(tab: BrowserTab) -> Text {
  tab.set_printing(true)

  // A button is only its words on paper.
  printed = tab.screen().replace("[", "").replace("]", "")
  tab.set_printing(false)
  printed
}

// The first of these that isn't found after the one before it.
fn first_missing(text: Str, wanted: [Text]) -> Text? {
  var rest = text
  for words in wanted { rest = rest.cut_text(words).1 else return words }
  none
}

test "the paper has the map, the whole index and the gazette, and the sidebar is left as it was" {
  tab = open_tab("/")
  each(tab.type("Find a street", "Mill"), tab.click("Gazette"), tab.click("High Street"))
  sidebar = tab.texts(css("aside"))
  choose(tab, "Print the atlas")
  expect first_missing(paper(tab), [
    "(Map.",
    "Butter Road E3–E4 2",
    "Castle Lane G3–G5 3",
    "Church Street C1–C5 5",
    "High Street A3–G3 21",
    "Market Square D4–E5 9",
    "Mill Crescent D1–F3 12",
    "Pond Close B4–C4 5",
    "Vicarage Avenue A2–C2 4",
    "is renamed High Street.",
    "Lovelace Road is opened.",
  ]) is none
  expect tab.texts(css("aside")) == sidebar
}

test "nothing that's done in the sidebar changes the paper, and printing changes nothing there" {
  set_time_limit(2m)
  tab = open_tab("/")
  untouched = paper(tab)
  for control in [
    "Old names", "Homes", "Find a street", "Rename the town", "Mill Crescent", "Rename", "Back",
    "Gazette",
  ] {
    if control == "Find a street" { tab.type(control, "Mill") } else { tab.click(control) }
    screen = tab.screen()
    expect paper(tab) == untouched
    expect tab.screen() == screen
  }
}

test "lists that are too long for the sidebar are printed whole, and stay scrolled" {
  set_time_limit(2m)
  town = built(List.filled_by(70, i => road([(i % 7 * 4, i / 7 * 2), (i % 7 * 4 + 1, i / 7 * 2)])))
  tab = open_tab("/")
  put_save(tab, save_of(town))
  (section, box, list) =
    each(("Index", ".entries", ".entries table"), ("Gazette", ".leaf", ".leaf ol"))
  tab.click(section)
  tab.scroll_by(css(box), 0.0, 900.0)
  scrolled = tab.bounding_box(css(list)).y
  expect scrolled < 0.0

  printed = paper(tab)
  for street in town.streets {
    expect printed.contains("{street.name.text} {street.layout.route[0].from.square()} 0")
  }

  expect first_missing(printed, town.notices.reversed().map(notice => notice.event.headline()))
    is none
  expect tab.bounding_box(css(list)).y == scrolled
}

test "the keyboard's cursor isn't printed on the map" {
  tab = open_tab("/")
  tab.press_in(css("#map"), "down")
  expect tab.is_visible(css(".cursor"))
  choose(tab, "Print the atlas")
  tab.set_printing(true)
  expect not tab.is_visible(css(".cursor"))
}

fn shapes_on_paper(tab: BrowserTab) -> Int {
  tab.set_printing(true)
  count = tab.bounding_boxes(css("#map *")).size
  tab.set_printing(false)
  count
}

test "pointing at the map with any tool adds no shape to the paper" {
  tab = open_tab("/")
  untouched = shapes_on_paper(tab)
  for tool in ["Look", "Road", "House", "Trees", "Water", "Erase", "Mill"] {
    tab.click(tool)
    tab.press_in(css("#map"), "down")
    expect shapes_on_paper(tab) == untouched
  }
}

// The letters and figures of the margin that aren't cut off by the map's frame.
fn references_in_sight(tab: BrowserTab) -> Text {
  frame = tab.bounding_box(css("#map"))
  references = tab.texts(css(".reference"))
  var found = ""
  for i, box in tab.bounding_boxes(css(".reference")) {
    is_across = frame.x <= box.x and box.x + box.width <= frame.x + frame.width
    is_down = frame.y <= box.y and box.y + box.height <= frame.y + frame.height
    if is_across and is_down { found.add(references[i]) }
  }

  found
}

const every_reference = "AABBCCDDEEFFGG1122334455"

test "a phone starts zoomed in, and its browser prints the whole map all the same" {
  tab = open_blank_tab()
  tab.resize(390, 800)
  tab.visit("/")
  expect references_in_sight(tab) != every_reference
  expect first_missing(paper(tab), ["(Map.", "Vicarage Avenue A2–C2 4", "Lovelace Road is opened."])
    is none
  tab.set_printing(true)
  expect references_in_sight(tab) == every_reference
}

test "the browser and the menu both print the whole map, and leave the screen zoomed in" {
  tab = open_tab("/")
  tab.click("Zoom in")
  tab.click("Zoom in")
  zoomed = tab.bounding_box(css(".land"))
  each((), choose(tab, "Print the atlas"))
  tab.set_printing(true)
  expect references_in_sight(tab) == every_reference
  tab.set_printing(false)
  expect tab.bounding_box(css(".land")) == zoomed
}

test "the map is printed even while Help is open" {
  tab = open_tab("/")
  untouched = paper(tab)
  tab.click("Help")
  expect paper(tab) == untouched and tab.is_visible("How the council works")
}

// The edges of each shape on the map, as shares of its frame's width. The browser rounds the box
// of a piece of text to the pixel, so those are left out.
fn shapes(tab: BrowserTab) -> List<F64> {
  frame = tab.bounding_box(css("#map"))
  tab.bounding_boxes(css("#map :is(rect, path, circle)")).flat_map(box => {
    (left, top) = (box.x - frame.x, box.y - frame.y)
    [left, top, left + box.width, top + box.height].map(edge => edge / frame.width)
  })
}

// Whatever is going on, the paper has the words and shapes that it had when the page was opened.
fn expect_same_paper(tab: BrowserTab, meddle: fn()) {
  words = paper(tab)
  tab.set_printing(true)
  untouched = shapes(tab)
  tab.set_printing(false)

  meddle()
  (screen, land, saved) = (tab.screen(), tab.bounding_box(css(".land")), stored_save(tab))
  expect paper(tab) == words
  tab.set_printing(true)
  printed = shapes(tab)
  expect references_in_sight(tab) == every_reference and printed.size == untouched.size
  for i, edge in printed { expect (edge - untouched[i]).abs() < 0.001 }
  tab.set_printing(false)
  expect tab.screen() == screen and tab.bounding_box(css(".land")) == land
  expect stored_save(tab) == saved
}

test "no zooming or panning changes the paper, and printing changes neither" {
  set_time_limit(2m)
  tab = open_blank_tab()
  tab.resize(each(390, 1280), 900)
  tab.visit("/")
  var rng = random.new(each(1, 2, 3))
  expect_same_paper(tab, () => {
    tab.focus(css("#map"))
    for _ in 0..=rng.below(4) { tab.press("+") }

    // The map follows the keyboard's cursor.
    key = ["home", "end", "pageup", "pagedown", "left", "right"][rng.below(6)]
    for _ in 0..10 { tab.press(key) }
  })
}

test "no question that's waiting for an answer changes the paper" {
  set_time_limit(2m)
  tab = open_tab("/")
  town =
    built([road([(1, 5), (4, 5)]), road([(8, 5), (12, 5)]), houses([(1, 4)]), houses([(8, 4)])])
  put_save(tab, save_of(town))
  expect_same_paper(tab, () => {
    each(choose(tab, "Start a blank map"), draw(tab, "Road", [(4, 5), (8, 5)]))
    expect tab.is_visible(css("dialog"))
  })
}

test "the map fits on one sheet, whichever way the paper is turned" {
  tab = open_tab("/")

  // These are A4 and Letter, inside their margins.
  (width, height) = each((718, 1047), (1047, 718), (740, 980), (980, 740))
  tab.resize(width, height)
  tab.set_printing(true)
  expect tab.bounding_box(css("#map")).height <= F64(height)
  expect references_in_sight(tab) == every_reference
}
