import test_tabs { css, open_blank_tab }

import ../hands { door, put_save }
import ../rules/sketch { at, built, houses, road, save_of }

with test_tabs

// W is the widest letter. The council counts on from 999, so its own numbers can be longer still.
test "the widest numbers are within their walls and legible, on screen and on paper" {
  set_time_limit(2m)
  var town = built([road([(2, 5), (12, 5)]), houses([(2, 4), (7, 4)])])
  for (x, typed) in [(2, "999W"), (3, "99W"), (4, "9W"), (5, "221B"), (6, "111I"), (7, "999")] {
    town = town.with_house_numbered(at(x, 4), typed)
  }

  tab = open_blank_tab()
  put_save(tab, save_of(town.after(houses([(8, 4)]))))
  tab.set_reduced_motion(true)
  tab.visit("/")
  tab.set_printing(each(false, true))
  expect door(tab, 2, 4) == "999W" and door(tab, 8, 4) == "1001"
  ordinary = tab.bounding_box(css(".house[data-plot='7,4'] text"))
  for x in 2..=8 {
    wall = tab.bounding_box(css(".house[data-plot='{x},4'] .wall"))
    number = tab.bounding_box(css(".house[data-plot='{x},4'] text"))
    expect wall.x < number.x and number.x + number.width < wall.x + wall.width
    expect wall.y < number.y + number.height / 2.0 < wall.y + wall.height

    // None is any smaller than three figures are.
    expect number.height >= ordinary.height - 0.1 and number.width >= ordinary.width
  }
}
