import json
import random
import test_tabs { BrowserTab, css, open_blank_tab, open_tab }

import ../hands { blank_map, choose, door, draw, point }
import ../rules/sketch { built, houses, road }

with test_tabs

fn blank_map_on_a_phone() -> BrowserTab {
  tab = open_blank_tab()
  tab.add_touch_screen()
  tab.resize(390, 800)
  tab.visit("/")
  choose(tab, "Start a blank map")
  tab
}

fn tap(tab: BrowserTab, x: Int, y: Int) {
  tab.finger_down(css("#map"), F64(x * 40 + 20), F64(y * 40 + 20))
  tab.finger_up()
}

// Two streets that each have a number 1, and that a tile of road here would join.
fn streets_round_a_gap(tab: BrowserTab, x: Int, y: Int) {
  town = built([
    road([(x - 2, y), (x - 1, y)]),
    road([(x + 1, y), (x + 2, y)]),
    houses([(x - 2, y - 1)]),
    houses([(x + 1, y - 1)]),
  ])
  tab.store(:local, "town", json.encode(town.saved()))
}

test "a tap doesn't press the Renumber button that appears under the finger" {
  tab = blank_map_on_a_phone()
  streets_round_a_gap(tab, 17, 13)
  tap(tab, 17, 13)
  expect tab.is_visible("Renumber 1 home?")
  tab.tap("Cancel")
  expect door(tab, 18, 12) == "1"
}

test "wherever a tap raises a question, the town waits for the answer" {
  set_time_limit(2m)
  tab = blank_map_on_a_phone()

  // These are closer together than a button is large, and cover the middle of the screen.
  for y in 8..=16 {
    for x in 10..=18 by 2 {
      streets_round_a_gap(tab, x, y)
      saved = tab.stored(:local, "town")
      tap(tab, x, y)
      expect tab.is_visible("Renumber 1 home?") and tab.stored(:local, "town") == saved
      tab.press("escape")
    }
  }
}

fn press_all(tab: BrowserTab, keys: Str) {
  for key in keys.words() { tab.press_in(css("#map"), key) }
}

test "the keyboard can draw a road beside another without joining them" {
  tab = blank_map()
  draw(tab, "Road", [(10, 9), (20, 9)])
  press_all(tab, "down shift+left shift+left shift+left enter")
  expect tab.attribute(css(".surface"), "d") == "M420 380L820 380M820 420L700 420"
}

const moves: List<(Text, Int, Int)> = [
  ("left", -1, 0), ("right", 1, 0), ("up", 0, -1), ("down", 0, 1),
  ("home", -1, -1), ("pageup", 1, -1), ("end", -1, 1), ("pagedown", 1, 1),
]

test "any stroke that the pointer can make, the keyboard can make too" {
  set_time_limit(2m)
  var rng = random.new(1)
  tab = open_tab("/")
  for tool in ["Road", "Road", "House", "Trees", "Water", "Mill", "Erase"] {
    var way = moves
    rng.shuffle(edit way)
    var corners: List<(Int, Int)> = [(8, 12)]
    for i, (_, dx, dy) in way[..6] { corners.push((corners[i].0 + dx, corners[i].1 + dy)) }

    draw(tab, tool, corners)
    drawn = tab.stored(:local, "town")
    tab.click("Undo")
    point(tab, 8, 12)
    press_all(tab, way[..6].map(move => "shift+{move.0}").join(" ") + " enter")
    expect tab.stored(:local, "town") == drawn
    tab.click("Undo")
  }
}
