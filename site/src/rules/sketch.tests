// Short ways to write tiles, roads and towns in tests, and to read them back.
import json

import ./directory
import ./gazette { Notice }
import ./grid { Step, Tile }
import ./town { Change, SavedTown, Town }

pub fn at(x: Int, y: Int) -> Tile { Tile { x, y } }

pub fn tiles(corners: [(Int, Int)]) -> List<Tile> { grid.line(corners.map(((x, y)) => at(x, y))) }

pub fn steps(corners: [(Int, Int)]) -> List<Step> {
  line = tiles(corners)
  List.filled_by(line.size - 1, i => Step { from: line[i], to: line[i + 1] })
}

pub fn road(corners: [(Int, Int)]) -> Change { :pave(tiles(corners)) }
pub fn houses(corners: [(Int, Int)]) -> Change { :place(:house, tiles(corners)) }

pub fn built(changes: [Change]) -> Town {
  var town = Town("Testing")
  for change in changes { town = town.after(change) }
  town
}

pub fn save_of(town: Town) -> Text { json.encode(town.saved()) }
pub fn town_in(save: [u8]) -> Town { json.decode<SavedTown>(save).restored() }
pub fn reloaded(town: Town) -> Town { town_in(save_of(town)) }

// The notices that a change added to the gazette.
pub fn added_notices(before: Town, after: Town) -> List<Notice> {
  after.notices[before.notices.size..]
}

pub fn news(before: Town, after: Town) -> List<Text> {
  added_notices(before, after).map(notice => notice.event.headline())
}

// Each notice's day and headline.
pub fn dated(notices: [Notice]) -> List<Text> {
  notices.map(notice => "{notice.day}: {notice.event.headline()}")
}

// The numbers on the doors along a line, with "?" for a plot that has none.
pub fn doors(town: Town, corners: [(Int, Int)]) -> Text {
  addresses = town.addresses()
  tiles(corners).map(plot => addresses.get(plot)?.home.number.text() else "?").join(" ")
}

// The houses that an address leads to, in order.
pub fn found(town: Town, address: Str) -> List<Text> {
  directory.holders(town, address).map(holder => {
    standing = match holder.present {
      none => "is waiting"
      some(_) if holder.given_up is none => "has it"
      some(present) => "is now {present}"
    }

    "{holder.plot.x},{holder.plot.y} {standing}"
  })
}
