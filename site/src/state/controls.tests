import test_tabs { BrowserTab, css, open_blank_tab, open_tab }

import ../hands { blank_map, choose, door, draw, point, put_save, stored_save }
import ../rules/sketch { built, houses, road, save_of }

with test_tabs

fn blank_map_on_a_phone() -> BrowserTab {
  tab = open_blank_tab()
  tab.add_touch_screen()
  tab.resize(390, 800)
  tab.visit("/")
  choose(tab, "Start a blank map")
  tab
}

fn tap(tab: BrowserTab, x: Int, y: Int) {
  tab.finger_down(css("#map"), F64(x * 40 + 20), F64(y * 40 + 20))
  tab.finger_up()
}

// Two streets that each have a number 1, and that a tile of road here would join.
fn streets_round_a_gap(tab: BrowserTab, x: Int, y: Int) {
  town = built([
    road([(x - 2, y), (x - 1, y)]),
    road([(x + 1, y), (x + 2, y)]),
    houses([(x - 2, y - 1)]),
    houses([(x + 1, y - 1)]),
  ])
  put_save(tab, save_of(town))
}

test "a tap doesn't press the Renumber button that appears under the finger" {
  tab = blank_map_on_a_phone()
  streets_round_a_gap(tab, 17, 13)
  tap(tab, 17, 13)
  expect tab.is_visible("Renumber 1 home?")
  tab.tap("Cancel")
  expect door(tab, 18, 12) == "1"
}

test "wherever a tap raises a question, the town waits for the answer" {
  set_time_limit(2m)
  tab = blank_map_on_a_phone()

  // These are closer together than a button is large, and cover the middle of the screen.
  for y in 8..=16 {
    for x in 10..=18 by 2 {
      streets_round_a_gap(tab, x, y)
      saved = stored_save(tab)
      tap(tab, x, y)
      expect tab.is_visible("Renumber 1 home?") and stored_save(tab) == saved
      tab.press("escape")
    }
  }
}

fn press_all(tab: BrowserTab, keys: Str) {
  for key in keys.words() { tab.press_in(css("#map"), key) }
}

test "the keyboard can draw a road beside another without joining them" {
  tab = blank_map()
  draw(tab, "Road", [(10, 9), (20, 9)])
  press_all(tab, "down shift+left shift+left shift+left enter")
  expect tab.attribute(css(".surface"), "d") == "M420 380L820 380M820 420L700 420"
}

test "any stroke that the pointer can make, the keyboard can make too" {
  set_time_limit(2m)

  // This ring has all eight moves, and takes in some of the sample's Market Square.
  ring = [(11, 13), (12, 13), (13, 14), (13, 15), (12, 16), (11, 16), (10, 15), (10, 14), (11, 13)]
  keys = "shift+right pagedown shift+down end shift+left home up shift+pageup enter"
  tab = open_tab("/")
  for tool in ["Road", "House", "Trees", "Water", "Mill", "Erase"] {
    draw(tab, tool, ring)
    drawn = stored_save(tab)
    tab.click("Undo")
    point(tab, 11, 13)
    press_all(tab, keys)
    expect stored_save(tab) == drawn
    tab.click("Undo")
  }
}

test "a stroke by the keyboard takes no notice of a passing mouse, and is dropped with the focus" {
  tab = blank_map()
  point(tab, 2, 2)
  press_all(tab, "shift+right")
  point(tab, 9, 9)
  tab.hover("Help")
  press_all(tab, "right enter")
  expect tab.attribute(css(".surface"), "d") == "M100 100L180 100"

  press_all(tab, "shift+down")
  expect tab.attribute(css(".surface"), "d") != "M100 100L180 100"
  tab.press("tab")
  expect tab.attribute(css(".surface"), "d") == "M100 100L180 100"
}
