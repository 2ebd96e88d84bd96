// What the gazette says of each change.
import ../routes { covers }
import ../sketch { added_notices, news }
import ../town { Town }
import ./towns { doodle }

test "whenever a stretch of road changes its name, the gazette gives both names" (seed: u16) {
  doodle(seed, (before, _, after) => {
    expect after.notices.starts_with(before.notices)
    headlines = news(before, after)
    for was in before.streets {
      for now in after.streets {
        if was.name.text == now.name.text { continue }
        if was.layout.route.any(
          step => now.layout.route.has(step) or now.layout.route.has(step.reversed())
        ) {
          expect headlines.any(
            line => line.contains(was.name.text) and line.contains(now.name.text)
          )
        }
      }
    }
  })
}

// What the road that had this name in one town is called in another.
fn names_in(other: Town, town: Town, name: Str) -> List<Text> {
  named = town.streets.filter(own => own.name.text == name).flat_map(own => own.layout.route)
  overlapping = other.streets.filter(street => named.any(step => covers(street.layout.route, step)))
  overlapping.map(street => street.name.text)
}

test "whatever the gazette says of a name is so on the map" (seed: u16) {
  doodle(seed, (before, _, after) => {
    for notice in added_notices(before, after) {
      match notice.event {
        :opened(name) => expect names_in(before, after, name.text) == []
        :closed(name) => expect names_in(after, before, name) == []
        :renamed(from, to) => {
          heirs = names_in(after, before, from)
          expect heirs.has(to.text) and not heirs.has(from)
          expect not names_in(before, after, to.text).has(to.text)
        }
        :merged(from, into) => {
          heirs = names_in(after, before, from)
          expect heirs.has(into) and not heirs.has(from)
        }
        :part_renamed(from, to) => {
          heirs = names_in(after, before, from)
          expect from != to and heirs.has(to) and heirs.size > 1
        }
        :moved(from, to) => expect from != to
      }
    }
  })
}

test "whenever a home's address changes, the gazette gives both of its streets' names" (seed: u16) {
  doodle(seed, (before, _, after) => {
    headlines = news(before, after)
    later = after.addresses()
    for plot, was in before.addresses() {
      now = later.get(plot) else continue
      if now.text() == was.text() { continue }
      expect headlines.any(
        line => line.contains(was.street_name) and line.contains(now.street_name)
      )
    }
  })
}
