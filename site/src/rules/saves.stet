// Which saves can be read. The town counts on from its numbers, so they have to leave it room.
import json

import ./town { SavedTown }

// No day, id or house number may be farther from zero than this. No real town comes near it.
pub const limit = 1_000_000_000_000

pub fn is_within_limit(saved: SavedTown) -> Bool {
  fits(saved.day)
    and fits(saved.next_id)
    and saved.notices.all(notice => fits(notice.day) and fits(notice.street))
    and saved.given_up.all((_, days) => days.all((_, day) => fits(day)))
    and saved.streets.all(
      street => fits(street.id) and street.layout.homes.all(home => fits(home.number.value))
    )
}

fn fits(number: Int) -> Bool { -limit <= number <= limit }

// Putting a save right can use up numbers too, and the town that it gives has to be fit to save.
pub fn from_text(text: Str) -> SavedTown? {
  saved = try json.try_decode<SavedTown>(text)
  if is_within_limit(saved) and is_within_limit(saved.restored().saved()) { saved } else { none }
}
