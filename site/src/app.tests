import test_tabs { css, open_tab }

with test_tabs

test "a first visit opens on a town in which every house has a number" {
  tab = open_tab("/")
  expect tab.count(css(".house")) == 61 and tab.count(css(".house.waiting")) == 0
}

test "the sample's streets are lettered, and its busy corners have crossings" {
  tab = open_tab("/")
  expect tab.texts(css(".street-name")) == [
    "High Street", "Church Street", "Mill Crescent", "Pond Close", "Vicarage Avenue",
    "Market Square", "Butter Road", "Castle Lane",
  ]

  // There are four at the crossroads, and three by the church.
  expect tab.count(css(".zebra")) == 7
}
