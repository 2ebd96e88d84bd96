// Old names, and names that were chosen.
import random

import ../grid { Step }
import ../index
import ../routes { covers }
import ./geometry { parts_of }
import ./towns { churn, doodle }

test "every name that a street has had leads to it, so long as it stays in one piece" (seed: u16) {
  // Each name, and a stretch of the road that had it.
  var had = Set<(Text, Step)>()
  churn(seed, (before, after) => {
    for was in before.streets {
      route = was.layout.route
      had.add((was.name.text, route[0]))
      if not after.streets.any(now => route.all(step => covers(now.layout.route, step))) {
        had = had.filter(((_, step)) => not covers(route, step))
      }
    }

    entries = index.entries(after, with_former_names: true)
    for (name, step) in had {
      heir = after.streets.first_where(now => covers(now.layout.route, step))
      expect entries.count(entry => entry.name == name and entry.street == heir?.id) == 1
    }
  })
}

test "old names are those that watching the map gives, in the order that they went" (seed: u16) {
  // For each street's id, the names that have gone out of use, and the turn on which each did.
  var gone = Map<Int, List<(Int, Text)>>(), turn = 0
  churn(seed, (before, after) => {
    turn += 1
    for was in before.streets {
      parts = parts_of(was, after)
      earlier = gone.swap_remove(was.id) else []
      with_its_name = parts.filter(now => now.name.text == was.name.text)
      var heirs = parts.filter(now => now.id == was.id)
      if heirs.is_empty() {
        heirs = if with_its_name.is_empty() { parts } else { with_its_name }
      }

      for heir in heirs {
        edit names = gone.get_or_insert(heir.id, [])
        names.extend(earlier)
        if with_its_name.is_empty() { names.push((turn, was.name.text)) }
      }
    }

    entries =
      index.entries(after, with_former_names: true).filter(entry => not entry.see.is_empty())
    for now in after.streets {
      wanted = (gone.get(now.id) else []).filter(((_, name)) => name != now.name.text).sorted()
      listed = entries.filter(entry => entry.street == now.id).map(entry => entry.name)
      expect listed.sorted() == Set.of(wanted.map(((_, name)) => name)).keys().sorted()
      turns = listed.filter_map(name => wanted.first_where(((_, other)) => other == name)?.0)
      expect turns == turns.sorted()
    }
  })
}

test "a chosen name only gives way to another, and changes nobody's number" (seed: u16) {
  var rng = random.new(seed)
  doodle(seed, (plain, change, plain_after) => {
    var before = copy plain
    for street in plain.streets {
      if rng.below(3) == 0 {
        before = before.with_street_named(street.id, "Chosen {street.id}")
      }
    }

    after = before.after(change)
    expect after.streets.map(now => now.layout) == plain_after.streets.map(now => now.layout)
    for was in before.streets.filter(street => street.name.origin == :chosen) {
      heirs = parts_of(was, after).map(now => now.name)
      expect heirs.has(was.name) or heirs.all(name => name.origin == :chosen)
    }
  })
}
