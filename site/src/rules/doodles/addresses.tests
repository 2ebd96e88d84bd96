// Change number, old addresses and the search.
import random

import ../directory
import ../grid { Tile }
import ../sketch { at, news, reloaded }
import ../town { Town }
import ./geometry { is_on_the_left }
import ./towns { any_number, doodle, last_doodle }

test "a number that's free and for its side changes one door, and any other is refused" (
  seed: u16,
) {
  var rng = random.new(seed)
  before = last_doodle(seed).after(:place(:house, at(4, 4).within(3)))
  earlier = before.addresses()
  for plot, was in earlier {
    typed = any_number(edit rng)
    wanted = "{typed} {was.street_name}"
    is_left = is_on_the_left(was.home)
    is_odd =
      typed.bytes.last_where(figure => figure.is_digit()) is some('1' | '3' | '5' | '7' | '9')
    is_allowed =
      is_odd == is_left and not earlier.any((other, now) => other != plot and now.text() == wanted)
    after = before.with_house_numbered(plot, typed) catch _ {
      expect not is_allowed
      continue
    }

    expect is_allowed
    expect after.addresses().map((_, now) => now.text())
      == earlier.map((other, now) => if other == plot { wanted } else { now.text() })
    headlines = news(before, after)
    expect headlines == if wanted == was.text() { [] } else { ["{was.text()} is now {wanted}."] }
    expect after.saved().day == before.saved().day + headlines.size
    expect after.saved().restored() == after
  }
}

test "old addresses and the search are what watching the doors gives" (seed: u16) {
  // Each time that a standing house lost an address, oldest first, and every address there has
  // been.
  var lost = List<(Tile, Text)>(), seen = Set<Text>()
  var last = Town("Doodle")
  doodle(seed, (before, _, after) => {
    for next in [before, after] {
      later = next.addresses()
      for plot, was in last.addresses() {
        if later.get(plot)?.text() != was.text() { lost.push((plot, was.text())) }
      }

      lost.retain(((plot, _)) => next.land.pieces.get(plot) == :house)
      for _, now in later { seen.add(now.text()) }
      last = next
    }
  })

  opened = reloaded(last)
  present = opened.addresses()
  for plot in at(4, 4).within(12) {
    own = lost.filter(((other, text)) => other == plot and text != present.get(plot)?.text())
    expect opened.old_addresses(plot) == Set.of(own.map(((_, text)) => text)).keys()
  }

  for address in seen {
    current = present.filter((_, now) => now.text() == address).keys()
    former = lost.filter(((_, text)) => text == address).map(((plot, _)) => plot)
    expect directory.holders(opened, address).map(holder => holder.plot)
      == Set.of(current + former.reversed()).keys()
  }
}
