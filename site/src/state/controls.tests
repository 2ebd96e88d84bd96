import json
import test_tabs { BrowserTab, css, open_blank_tab }

import ../hands { blank_map, choose, door, draw }
import ../rules/sketch { built, houses, road }

with test_tabs

fn blank_map_on_a_phone() -> BrowserTab {
  tab = open_blank_tab()
  tab.add_touch_screen()
  tab.resize(390, 800)
  tab.visit("/")
  choose(tab, "Start a blank map")
  tab
}

fn tap(tab: BrowserTab, x: Int, y: Int) {
  tab.finger_down(css("#map"), F64(x * 40 + 20), F64(y * 40 + 20))
  tab.finger_up()
}

// Two streets that each have a number 1, and that a tile of road here would join.
fn streets_round_a_gap(tab: BrowserTab, x: Int, y: Int) {
  town = built([
    road([(x - 2, y), (x - 1, y)]),
    road([(x + 1, y), (x + 2, y)]),
    houses([(x - 2, y - 1)]),
    houses([(x + 1, y - 1)]),
  ])
  tab.store(:local, "town", json.encode(town.saved()))
}

test "a tap doesn't press the Renumber button that appears under the finger" {
  tab = blank_map_on_a_phone()
  streets_round_a_gap(tab, 17, 13)
  tap(tab, 17, 13)
  expect tab.is_visible("Renumber 1 home?")
  tab.tap("Cancel")
  expect door(tab, 18, 12) == "1"
}

test "wherever a tap raises a question, the town waits for the answer" {
  set_time_limit(2m)
  tab = blank_map_on_a_phone()

  // These are closer together than a button is large, and cover the middle of the screen.
  for y in 8..=16 {
    for x in 10..=18 by 2 {
      streets_round_a_gap(tab, x, y)
      saved = tab.stored(:local, "town")
      tap(tab, x, y)
      expect tab.is_visible("Renumber 1 home?") and tab.stored(:local, "town") == saved
      tab.press("escape")
    }
  }
}

fn press_all(tab: BrowserTab, keys: Str) {
  for key in keys.words() { tab.press_in(css("#map"), key) }
}

test "the keyboard can draw a road beside another without joining them" {
  tab = blank_map()
  draw(tab, "Road", [(10, 9), (20, 9)])
  press_all(tab, "down shift+left shift+left shift+left enter")
  expect tab.attribute(css(".surface"), "d") == "M420 380L820 380M820 420L700 420"
}
