// What goes on paper. These read the whole page, so they hold however it's put together.
import test_tabs { BrowserTab, css, open_tab }

import ./hands { choose }

with test_tabs

// The browser's own Print command does just this, without the page's menu.
fn paper(tab: BrowserTab) -> Text {
  tab.set_printing(true)

  // A button is only its words on paper.
  printed = tab.screen().replace("[", "").replace("]", "")
  tab.set_printing(false)
  printed
}

// The first of these that isn't found after the one before it.
fn first_missing(text: Str, wanted: [Text]) -> Text? {
  var rest = text
  for words in wanted { rest = rest.cut_text(words).1 else return words }
  none
}

test "the paper has the map, the whole index and the gazette, and the sidebar is left as it was" {
  tab = open_tab("/")
  each(tab.type("Find a street", "Mill"), tab.click("Gazette"), tab.click("High Street"))
  sidebar = tab.texts(css("aside"))
  choose(tab, "Print the atlas")
  expect first_missing(paper(tab), [
    "(Map.",
    "Butter Road E3–E4 2",
    "Castle Lane G3–G5 3",
    "Church Street C1–C5 5",
    "High Street A3–G3 21",
    "Market Square D4–E5 9",
    "Mill Crescent D1–F3 12",
    "Pond Close B4–C4 5",
    "Vicarage Avenue A2–C2 4",
    "is renamed High Street.",
    "Lovelace Road is opened.",
  ]) is none
  expect tab.texts(css("aside")) == sidebar
}
