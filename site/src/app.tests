import test_tabs { css, open_tab }

with test_tabs

test "a first visit opens on a town in which every house has a number" {
  tab = open_tab("/")
  expect tab.count(css(".house")) == 61 and tab.count(css(".house.waiting")) == 0
}
