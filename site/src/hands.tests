// What a person does with the map, for the page tests.
import test_tabs { BrowserTab, css, open_tab }

pub fn blank_map() -> BrowserTab {
  tab = open_tab("/")
  choose(tab, "Start a blank map")
  tab
}

pub fn choose(tab: BrowserTab, item: Str) {
  tab.click("Town menu")
  tab.click(item)
}

pub fn point(tab: BrowserTab, x: Int, y: Int) {
  tab.point_at(css("#map"), F64(x * 40 + 20), F64(y * 40 + 20))
}

// Presses on the first tile and drags through the rest, without letting go.
pub fn hold(tab: BrowserTab, corners: [(Int, Int)]) {
  for i, (x, y) in corners {
    point(tab, x, y)
    if i == 0 { tab.pointer_down() }
  }
}

pub fn draw(tab: BrowserTab, tool: Str, corners: [(Int, Int)]) {
  tab.click(tool)
  hold(tab, corners)
  tab.pointer_up()
}

pub fn lettered(tab: BrowserTab) -> List<Text> { tab.texts(css(".street-name")) }

pub fn door(tab: BrowserTab, x: Int, y: Int) -> Text {
  tab.texts(css(".house[data-plot='{x},{y}']")).join("")
}

pub fn house_card(tab: BrowserTab) -> List<Text> { tab.texts(css(".address, .old-addresses")) }

// The houses that the index lists for an address.
pub fn search(tab: BrowserTab, address: Str) -> List<Text> {
  tab.type("Find a street", address)
  tab.texts(css(".holders li"))
}
