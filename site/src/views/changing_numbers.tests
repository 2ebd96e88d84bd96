import test_tabs { BrowserTab, css, open_blank_tab, open_tab, role }

import ../hands {
  blank_map, door, draw, headlines, house_card, house_numbers, open_number_form, rename_street,
  save_number, search, stored_save,
}

with test_tabs

fn with_221b() -> BrowserTab {
  tab = blank_map()
  draw(tab, "Road", [(2, 5), (12, 5)])
  draw(tab, "House", [(2, 4), (5, 4)])
  open_number_form(tab, (4, 4))
  expect tab.value("New number") == "5"
  save_number(tab, " 221b ")
  tab
}

const notice = "5 Lovelace Terrace is now 221B Lovelace Terrace."

test "a chosen number is on the map, the cards and the gazette, and one Undo takes it back" {
  set_time_limit(2m)
  tab = with_221b()
  expect house_numbers(tab) == "1 3 221B 7" and not tab.is_visible("New number")
  expect house_card(tab) == ["221B Lovelace Terrace", "Formerly 5 Lovelace Terrace."]
  expect tab.texts(css(".odd li")) == ["1", "3", "7", "221B"]
  expect tab.texts(css(".hint")) == [notice]
  earlier: List<Text> = ["Lovelace Road is renamed Lovelace Terrace.", "Lovelace Road is opened."]
  expect headlines(tab) == [notice] + earlier
  tab.click("Undo")
  expect house_numbers(tab) == "1 3 5 7" and headlines(tab) == earlier
  tab.click("Redo")
  expect house_numbers(tab) == "1 3 221B 7" and headlines(tab) == [notice] + earlier

  tab.set_printing(true)
  expect house_numbers(tab) == "1 3 221B 7" and tab.has_text(css(".back-matter"), notice)
}

test "it outlasts a renaming, a reload, extensions and a new neighbor, and is found" {
  set_time_limit(2m)
  tab = with_221b()
  rename_street(tab, "Baker Street")
  tab.reload()
  draw(tab, "Road", [(12, 5), (15, 5)])
  draw(tab, "Road", [(2, 5), (0, 5)])
  draw(tab, "House", [(6, 4)])
  expect house_numbers(tab) == "1 3 221B 7 9"
  expect search(tab, "221b baker street") == ["221B Baker Street has that address now B2"]
}

test "Renumber replaces it" {
  set_time_limit(2m)
  tab = with_221b()
  tab.click("Renumber")
  tab.click("From the west end")
  expect tab.is_visible("1 home would change, as the map shows.")
  tab.click("Renumber")
  expect house_numbers(tab) == "1 3 5 7"
}

test "a refusal gives its reason, and refusing, keeping or canceling changes nothing" {
  set_time_limit(2m)
  tab = with_221b()
  saved = stored_save(tab)
  open_number_form(tab, (2, 4))
  malformed = "Type a whole number, with at most one letter straight after it, as in 221B."
  for (typed, reason) in [
    ("", "Type a number first."),
    ("0", "A number has to be from 1 to 999."),
    ("09", "A number can't begin with 0."),
    ("-9", malformed),
    ("1001", "A number has to be from 1 to 999."),
    ("9.5", malformed),
    ("9 A", malformed),
    ("9AB", malformed),
    ("B", malformed),
    ("100", "This house is on the odd side of its street, so it needs an odd number."),
    ("221b", "Another house is already 221B Lovelace Terrace."),
  ] {
    save_number(tab, typed)
    expect tab.texts(css("form [role=alert]")) == [reason] and tab.value("New number") == typed
  }

  save_number(tab, "1")
  tab.click("Change number")
  save_number(tab, " 1 ")
  tab.click("Change number")
  tab.type("New number", "9")
  tab.click("Cancel")
  expect house_numbers(tab) == "1 3 221B 7" and not tab.is_visible("New number")
  expect stored_save(tab) == saved
  tab.click("Undo")
  expect house_numbers(tab) == "1 3 5 7"
}

test "a house that's waiting for a road doesn't offer it" {
  set_time_limit(2m)
  tab = with_221b()
  expect tab.is_visible("Change number")
  draw(tab, "House", [(20, 15)])
  draw(tab, "Look", [(20, 15)])
  expect house_card(tab) == ["Waiting for a road"] and not tab.is_visible("Change number")
}

test "a number that's half typed goes when its house or the house's number does" {
  set_time_limit(2m)
  tab = with_221b()
  draw(tab, "Road", [(2, 9), (12, 9)])
  draw(tab, "House", [(2, 8)])
  open_number_form(tab, (2, 4))
  tab.type("New number", "9")

  // This is another street's number 1.
  draw(tab, "Look", [(2, 8)])
  expect not tab.is_visible("New number")
  tab.click("Change number")
  expect tab.value("New number") == "1"
  save_number(tab, "11")
  tab.click("Change number")
  each(tab.click("Undo"), draw(open_tab("/"), "Erase", [(2, 9), (12, 9)]))
  expect not tab.is_visible("New number")
}

test "it can all be done by keyboard, and the focus comes back to the button" {
  tab = blank_map()
  draw(tab, "Road", [(2, 5), (12, 5)])
  draw(tab, "House", [(4, 4)])
  tab.focus(css("#map"))
  tab.press("l")
  tab.press("enter")
  for _ in 0..8 {
    if not tab.is_focused("Change number") { tab.press("tab") }
  }

  tab.press("enter")
  expect tab.is_focused("New number")
  tab.press("escape")
  expect tab.is_focused("Change number") and house_card(tab) == ["5 Lovelace Road"]

  // W is also the key for Water.
  for key in ["enter", "end", "backspace", "9", "w", "enter"] { tab.press(key) }
  expect door(tab, 4, 4) == "9W" and tab.is_focused("Change number")
  expect tab.texts(css(".tools [aria-pressed=true]")) == ["Look"]
}

test "on a phone it's done by tapping, and the form and its reason fit the screen" {
  tab = open_blank_tab()
  tab.add_touch_screen()
  tab.resize(360, 640)
  tab.visit("/")
  tab.tap("Look")
  tab.finger_down(css("#map"), 660.0, 340.0)
  tab.finger_up()
  tab.tap("Change number")
  tab.type("New number", "9AB")
  tab.tap("Save")
  for part in ["New number", css("form [role=alert]"), "Save"] {
    box = tab.bounding_box(part)
    expect 0.0 <= box.y and box.y + box.height <= 640.0
  }

  expect not tab.overflows_horizontally(css("html"))
  tab.type("New number", "221b")
  tab.tap("Save")
  expect door(tab, 16, 8) == "221B"
}

test "after 221B on a ring and a reload, the doors count on all the way round" {
  tab = blank_map()
  draw(tab, "Road", [(2, 5), (12, 5), (12, 10), (2, 10), (2, 5)])
  draw(tab, "House", [(3, 4), (6, 4)])
  open_number_form(tab, (5, 4))
  save_number(tab, "221B")
  tab.reload()
  draw(tab, "House", [(7, 4), (13, 4), (13, 11), (1, 11), (1, 4)])
  expect house_numbers(tab) == "1 3 221B {List.filled_by(34, i => "{7 + 2 * i}").join(" ")}"
}

test "a chosen number goes with its house into the other part of a split, and is counted on from" {
  tab = blank_map()
  draw(tab, "Road", [(2, 5), (12, 5)])
  for plot in [(2, 4), (3, 4), (10, 4)] { draw(tab, "House", [plot]) }
  open_number_form(tab, (10, 4))
  save_number(tab, "221B")
  draw(tab, "Erase", [(7, 5)])
  expect house_card(tab) == ["221B Brunel Road", "Formerly 17 Lovelace Road, 221B Lovelace Road."]
  draw(tab, "House", [(11, 4)])
  draw(tab, "Look", [(11, 4)])
  expect house_card(tab) == ["223 Brunel Road"]
}

test "a ring counts both ways from a chosen number, until Renumber begins it at its start again" {
  tab = blank_map()
  draw(tab, "Road", [(2, 5), (12, 5), (12, 10), (2, 10), (2, 5)])
  draw(tab, "House", [(8, 4)])
  open_number_form(tab, (8, 4))
  save_number(tab, "501")
  for plot in [(13, 8), (1, 7)] { draw(tab, "House", [plot]) }
  expect house_numbers(tab) == "501 519 481"
  tab.click("Renumber")
  tab.click("Clockwise")
  expect tab.is_visible("3 homes would change, as the map shows.")
  tab.click("Renumber")
  expect house_numbers(tab) == "11 29 67"
}

test "changing a number leaves a half-typed name in its own form, and each is one step to undo" {
  tab = blank_map()
  draw(tab, "Road", [(2, 5), (12, 5)])
  draw(tab, "House", [(4, 4)])
  draw(tab, "Look", [(4, 4)])
  tab.click("Rename")
  tab.type("New name", "Baker Street")
  tab.click("Change number")
  tab.type("New number", "9")
  tab.press("enter")
  expect house_card(tab)[0] == "9 Lovelace Road" and tab.value("New name") == "Baker Street"
  tab.click("Save")
  expect house_card(tab) == ["9 Baker Street", "Formerly 5 Lovelace Road, 9 Lovelace Road."]
  tab.click("Undo")
  expect house_card(tab)[0] == "9 Lovelace Road"
}
