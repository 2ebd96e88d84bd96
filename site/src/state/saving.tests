// What the page makes of a save whose numbers have been edited by hand.
import json
import test_tabs { BrowserTab, css, open_blank_tab }

import ../hands { door, draw, lettered }
import ../rules/sketch { built, houses, road }

with test_tabs

const unreadable = "The saved town couldn't be read, so this is the sample."

fn opened_with(save: Str) -> BrowserTab {
  tab = open_blank_tab()
  tab.store(:local, "town", save)
  tab.visit("/")
  tab
}

// Its day is 4, its street's id is 1, and its next id is 3.
const joined: [u8] = embed "../old_saves/joined.json"

test "a save with a huge day or id is unreadable, and drawing goes on" {
  (sound, damaged) = each(
    (`"day":4,"next_id"`, `"day":9223372036854775807,"next_id"`),
    (`"id":1`, `"id":9223372036854775807`),
  )
  tab = opened_with(joined.utf8_lossy().replace(sound, damaged))
  expect tab.has_text(css(".toast"), unreadable) and lettered(tab).size == 8
  draw(tab, "Road", [(1, 9), (1, 12)])
  expect lettered(tab).size == 9
}

test "a save with a huge house number is unreadable, and building goes on" {
  save = json.encode(built([road([(1, 5), (8, 5)]), houses([(3, 4)])]).saved())
  tab = opened_with(save.replace(`"value":5`, `"value":9223372036854775807`))
  expect tab.has_text(css(".toast"), unreadable) and lettered(tab).size == 8
  draw(tab, "House", [(14, 10)])
  expect door(tab, 14, 10) == "30"
}
