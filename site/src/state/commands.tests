import test_tabs { css, open_tab }

import ../hands { blank_map, draw, hold, lettered, point }

with test_tabs

test "Escape, Undo and a change of tool each drop a stroke, and nothing else" {
  tab = blank_map()
  draw(tab, "Road", [(2, 2), (9, 2)])
  for key in ["escape", "ctrl+z", "h"] {
    hold(tab, [(2, 5), (9, 5)])
    expect lettered(tab).size == 2
    tab.press(key)
    point(tab, 10, 5)
    tab.pointer_up()
    expect lettered(tab) == ["Lovelace Road"] and tab.count(css(".house")) == 0
  }

  tab.press("ctrl+z")
  expect lettered(tab) == []
}

test "a letter picks a tool, unless it's typed in a field" {
  tab = open_tab("/")
  tab.press("w")
  tab.press_in("Find a street", "h")
  expect tab.texts(css(".tools [aria-pressed=true]")) == ["Water"]
}

test "help opens and closes" {
  tab = open_tab("/")
  tab.click("Help")
  expect tab.is_visible("it's a short dead end")
  expect tab.has_text(
    css("dialog"),
    each("press Renumber", "press Change number", "Type a whole address"),
  )
  tab.press("escape")
  expect not tab.is_visible("it's a short dead end")
}
