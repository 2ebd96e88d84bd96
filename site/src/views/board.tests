import test_tabs { css, open_tab }

import ../hands { door, draw, hold, lettered }

with test_tabs

test "a road is named while it's being drawn, and its houses are numbered" {
  tab = open_tab("/")
  hold(tab, [(1, 9), (1, 12)])
  expect lettered(tab)[8..] == ["Lovelace Close"]
  tab.pointer_up()
  draw(tab, "House", [(2, 11), (2, 12)])
  draw(tab, "House", [(0, 12)])
  expect [door(tab, 2, 11), door(tab, 2, 12), door(tab, 0, 12)] == ["5", "7", "8"]
  expect tab.count(css(".odd[data-plot='2,12']")) == 1
    and tab.count(css(".even[data-plot='0,12']")) == 1
}

test "a landmark that's dragged is built once, and renames the street beside it" {
  tab = open_tab("/")
  draw(tab, "Inn", [(1, 13), (3, 13)])
  expect tab.count(css("#map [data-landmark=inn]")) == 1 and lettered(tab)[3] == "Red Lion Close"
  draw(tab, "Erase", [(3, 13)])
  expect lettered(tab)[3] == "Pond Close"
}
