// What a person does with the page and reads from it, for the page tests.
import test_tabs { BrowserTab, css, open_blank_tab, open_tab }

pub fn blank_map() -> BrowserTab {
  tab = open_tab("/")
  choose(tab, "Start a blank map")
  tab
}

// A page that's already open takes this for another tab's change.
pub fn put_save(tab: BrowserTab, save: Str) { tab.store(:local, "town", save) }

pub fn stored_save(tab: BrowserTab) -> Text? { tab.stored(:local, "town") }

pub fn opened_on(save: Str) -> BrowserTab {
  tab = open_blank_tab()
  put_save(tab, save)
  tab.visit("/")
  tab
}

pub fn choose(tab: BrowserTab, item: Str) {
  tab.click("Town menu")
  tab.click(item)
}

pub fn point(tab: BrowserTab, x: Int, y: Int) {
  tab.point_at(css("#map"), F64(x * 40 + 20), F64(y * 40 + 20))
}

// Presses on the first tile and drags through the rest, without letting go.
pub fn hold(tab: BrowserTab, corners: [(Int, Int)]) {
  for i, (x, y) in corners {
    point(tab, x, y)
    if i == 0 { tab.pointer_down() }
  }
}

pub fn draw(tab: BrowserTab, tool: Str, corners: [(Int, Int)]) {
  tab.click(tool)
  hold(tab, corners)
  tab.pointer_up()
}

// Fills in the Rename form that's open.
pub fn save_name(tab: BrowserTab, name: Str) {
  tab.type("New name", name)
  tab.click("Save")
}

// Renames the street whose card is showing.
pub fn rename_street(tab: BrowserTab, name: Str) {
  tab.click("Rename")
  save_name(tab, name)
}

pub fn rename_town(tab: BrowserTab, name: Str) {
  tab.click("Rename the town")
  save_name(tab, name)
}

pub fn open_number_form(tab: BrowserTab, plot: (Int, Int)) {
  draw(tab, "Look", [plot])
  tab.click("Change number")
}

pub fn save_number(tab: BrowserTab, typed: Str) {
  tab.type("New number", typed)
  tab.click("Save")
}

pub fn lettered(tab: BrowserTab) -> List<Text> { tab.texts(css(".street-name")) }

pub fn door(tab: BrowserTab, x: Int, y: Int) -> Text {
  tab.texts(css(".house[data-plot='{x},{y}']")).join("")
}

// Every number on the map, in the order that the houses were built.
pub fn house_numbers(tab: BrowserTab) -> Text { tab.texts(css(".house")).join(" ") }

// This leaves the sidebar on the gazette.
pub fn headlines(tab: BrowserTab) -> List<Text> {
  if tab.is_visible("Back") { tab.click("Back") }
  tab.click("Gazette")
  tab.texts(css(".headline"))
}

pub fn house_card(tab: BrowserTab) -> List<Text> { tab.texts(css(".address, .old-addresses")) }

// The houses that the index lists for an address.
pub fn search(tab: BrowserTab, address: Str) -> List<Text> {
  tab.type("Find a street", address)
  tab.texts(css(".holders li"))
}
