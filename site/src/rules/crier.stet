// The line of words under the map.
import ./grid { Tile }
import ./town { Town }

const unserved = "A house gets its number once a road runs past the side of its plot."

// What a change did, in a sentence or two, if that's anything worth saying.
pub fn news(before: Town, after: Town) -> Text? {
  headlines = after.notices[before.notices.size..].map(notice => notice.event.headline())
  if headlines.size > 2 { return "{headlines[0]} There's more in the gazette." }
  if not headlines.is_empty() { return headlines.join(" ") }

  (earlier, later) = (before.addresses(), after.addresses())
  arrivals = later.filter((plot, _) => not earlier.has(plot)).values()
  if arrivals.size > 1 {
    return "Welcome to {arrivals[0].text()}, and {arrivals.size - 1} more."
  }

  if arrivals.size == 1 { return "Welcome to {arrivals[0].text()}." }
  if after.waiting_count() > before.waiting_count() { unserved } else { none }
}

// Whose door this is, if there's a house on the tile.
pub fn door(mapped: Town, tile: Tile) -> Text? {
  if mapped.land.pieces.get(tile) != :house { return none }
  address = mapped.addresses().get(tile) else return unserved
  "This is {address.text()}, in square {tile.square()}."
}
