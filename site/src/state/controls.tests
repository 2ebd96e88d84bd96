import test_tabs { BrowserTab, css, open_blank_tab }

import ../hands { choose, door, draw }

with test_tabs

fn blank_map_on_a_phone() -> BrowserTab {
  tab = open_blank_tab()
  tab.add_touch_screen()
  tab.resize(390, 800)
  tab.visit("/")
  choose(tab, "Start a blank map")
  tab
}

fn tap(tab: BrowserTab, x: Int, y: Int) {
  tab.finger_down(css("#map"), F64(x * 40 + 20), F64(y * 40 + 20))
  tab.finger_up()
}

// Two streets that each have a number 1, and that a tile of road here would join.
fn streets_round_a_gap(tab: BrowserTab, x: Int, y: Int) {
  draw(tab, "Road", [(x - 2, y), (x - 1, y)])
  draw(tab, "Road", [(x + 1, y), (x + 2, y)])
  draw(tab, "House", [(x - 2, y - 1)])
  draw(tab, "House", [(x + 1, y - 1)])
  tab.click("Road")
}

test "a tap doesn't press the Renumber button that appears under the finger" {
  tab = blank_map_on_a_phone()
  streets_round_a_gap(tab, 17, 13)
  tap(tab, 17, 13)
  expect tab.is_visible("Renumber 1 home?")
  tab.tap("Cancel")
  expect door(tab, 18, 12) == "1"
}
