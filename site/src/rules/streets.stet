// A named street, and the rules that a town's streets keep between them.
import ./addressing
import ./compass
import ./grid { Step, Tile }
import ./ground { Ground }
import ./homes { Home }
import ./junctions { Pairs }
import ./keeping
import ./layouts { Layout }
import ./names { Name }
import ./routes { covers }

part proofs/streets

// The id stays the same through any renaming, and is never given to another street. A renumbering
// fixes the way that a street runs, which otherwise only its homes hold it to.
pub data Street { key id: Int, name: Name, layout: Layout, has_fixed_direction: Bool = false }

// For each step, in both directions, the position in the list of the street that has it.
pub fn owners(streets: [Street]) -> Map<Step, Int> {
  claim are_owners(result, streets)

  var found = Map<Step, Int>()
  for index, street in streets {
    for step in street.layout.route {
      found[step] = index
      found[step.reversed()] = index
    }
  }

  found
}

pub spec fn are_owners(found: Map<Step, Int>, streets: [Street]) -> Bool {
  (every step, index in found {
    0 <= index < streets.size and covers(streets[index].layout.route, step)
  })
    and every street in streets {
      every step in street.layout.route { found.has(step) and found.has(step.reversed()) }
    }
}

// The positions of the streets that have some of this route's road.
pub fn owners_of(route: [Step], streets: [Street], owned: Map<Step, Int>) -> Set<Int> {
  proved require are_owners(owned, streets)
  claim every i in result {
    0 <= i < streets.size and not routes.are_apart(route, streets[i].layout.route)
  }

  claim if are_apart(streets) {
    every i in 0..streets.size {
      result.has(i) or routes.are_apart(route, streets[i].layout.route)
    }
  }

  positions = Set.of(route.filter_map(step => owned.get(step)))

  prove every step in route {
    every j in 0..streets.size {
      if are_apart(streets) and covers(streets[j].layout.route, step) { owned.get(step) == j }
    }
  } by {
    a_segment_has_one_place(streets, owned[step], j, step)
  }

  positions
}

// A house that's listed more than once, as it can be in an edited save, keeps its first address.
pub fn without_repeated_homes(streets: [Street]) -> List<Street> {
  claim addressing.have_one_address(layouts_of(result))
  claim if addressing.have_one_address(layouts_of(streets)) { result == streets }

  var first = Map<Tile, (Int, Home)>()
  for index, street in streets {
    invariant are_listed(first, streets)
    invariant every done in streets[..index] {
      every home in done.layout.homes { first.has(home.plot) }
    }

    for home in street.layout.homes {
      if not first.has(home.plot) { first[home.plot] = (index, home) }
    }
  }

  prove if addressing.have_one_address(layouts_of(streets)) {
    every i in 0..streets.size {
      every home in streets[i].layout.homes { first.get(home.plot) == (i, home) }
    }
  }

  List.filled_by(streets.size, i => Street {
    ..streets[i],
    layout: streets[i].layout.with_only(home => first.get(home.plot) == (i, home)),
  })
}

spec fn are_listed(found: Map<Tile, (Int, Home)>, streets: [Street]) -> Bool {
  every plot, (index, home) in found {
    0 <= index < streets.size and streets[index].layout.homes.has(home) and home.plot == plot
  }
}

pub spec fn layouts_of(streets: [Street]) -> [Layout] { streets.map(street => street.layout) }

// A house has one address if a street runs past it or round it, and none otherwise.
pub spec fn address_every_house(streets: [Street], land: Ground) -> Bool {
  all = layouts_of(streets)
  addressing.have_one_address(all)
    and addressing.are_passed(all, land)
    and addressing.leave_nobody_out(all, land)
}

// Every segment is in exactly one street, and the streets have no other segments.
pub spec fn share_out(streets: [Street], roads: [Step]) -> Bool {
  (every road in roads {
    any street in streets { covers(street.layout.route, road) }
  })
    and are_apart(streets)
    and every street in streets {
      every step in street.layout.route { covers(roads, step) }
    }
}

pub spec fn are_apart(streets: [Street]) -> Bool {
  every j in 0..streets.size {
    every i in 0..j {
      routes.are_apart(streets[j].layout.route, streets[i].layout.route)
    }
  }
}

pub spec fn are_traced(streets: [Street], pairs: Pairs) -> Bool {
  every street in streets { routes.is_traced(street.layout.route, pairs) }
}

// Whichever two roads meet at a right angle or straighter, a street goes through by one of them, at
// least as straight as it would by both. So the straightest pair continues, and then the
// straightest of the rest. No street turns by more than a right angle.
pub spec fn go_straightest(streets: [Street], roads: [Step]) -> Bool {
  opaque
  (every a: Step {
    every b: Step {
      if covers(roads, a) and covers(roads, b) and a.from == b.from and compass.bend(a, b) <= 2 {
        go_through(streets, a, compass.bend(a, b)) or go_through(streets, b, compass.bend(a, b))
      }
    }
  })
    and every street in streets {
      route = street.layout.route
      every i in 1..route.size { compass.bend(route[i - 1].reversed(), route[i]) <= 2 }
    }
}

// A street goes through a junction by this arm, and bends there by `limit` or less.
spec fn go_through(streets: [Street], arm: Step, limit: Int) -> Bool {
  any street in streets {
    any other: Step {
      compass.bend(arm, other) <= limit
        and (routes.goes_from(street.layout.route, arm.reversed(), other)
          or routes.goes_from(street.layout.route, other.reversed(), arm))
    }
  }
}

// The lowest id, from `least` up, that's above all of these streets'.
pub fn next_id(streets: [Street], least: Int) -> Int {
  claim result >= least and every street in streets { street.id < result }

  var next = least
  for street in streets { next = max(next, street.id + 1) }
  next
}

pub spec fn have_different_ids(streets: [Street]) -> Bool {
  every j in 0..streets.size {
    every i in 0..j { streets[i].id != streets[j].id }
  }
}

// This much holds even of two chosen names, so no two addresses are written the same.
pub spec fn have_different_names_as_typed(streets: [Street]) -> Bool {
  every j in 0..streets.size {
    every i in 0..j { streets[i].name.text != streets[j].name.text }
  }
}

// The one exception is two names that were both chosen, as they could be in an older version.
pub spec fn have_different_caseless_names(streets: [Street]) -> Bool {
  every j in 0..streets.size {
    every i in 0..j { names.may_both_stand(streets[i].name, streets[j].name) }
  }
}

// A name that was chosen stays on some of its road, unless all of that has another chosen name.
pub spec fn keep_chosen_names(after: [Street], before: [Street]) -> Bool {
  every was in before {
    if was.name.origin == :chosen {
      (any now in after { now.name == was.name and share_a_road(now, was) })
        or every now in after { now.name.origin == :chosen or not share_a_road(now, was) }
    }
  }
}

pub spec fn share_a_road(a: Street, b: Street) -> Bool {
  not routes.are_apart(a.layout.route, b.layout.route)
}

// The streets are sound for this ground, as every town's are, and as an edited save's may not be.
pub spec fn fit(streets: [Street], land: Ground) -> Bool {
  share_out(streets, land.roads)
    and addressing.have_one_address(layouts_of(streets))
    and addressing.are_passed(layouts_of(streets), land)
}

// `route` has all of this street, and no other street's homes.
pub spec fn only_extends(route: [Step], street: Street, all: [Street]) -> Bool {
  layouts.extends(route, street.layout.route) and every other in all {
    other == street or not layouts.has_home_by(other.layout, route)
  }
}

// A street that has grown, or hasn't changed, has all its homes with the numbers that they had.
pub spec fn keeps_numbers(layout: Layout, before: [Street]) -> Bool {
  every street in before {
    if only_extends(layout.route, street, before) { layouts.keeps_homes(layout, street.layout) }
  }
}

// The house on this home's plot has the same number in these streets.
pub spec fn still_number(streets: [Street], home: Home) -> Bool {
  any street in streets {
    any now in street.layout.homes { now.plot == home.plot and now.number == home.number }
  }
}

// It has the same number, in a street that has the name of its own or some of its road. So it
// hasn't been handed to another street that happens to have that number free.
pub spec fn still_address(streets: [Street], home: Home, own: Street) -> Bool {
  any street in streets {
    (street.name.text == own.name.text
        or not routes.are_apart(street.layout.route, own.layout.route))
      and any now in street.layout.homes { now.plot == home.plot and now.number == home.number }
  }
}

pub spec fn keep_every_number(after: [Street], before: [Street]) -> Bool {
  every street in before {
    every home in street.layout.homes { still_number(after, home) }
  }
}

pub spec fn keep_every_address(after: [Street], before: [Street]) -> Bool {
  every street in before {
    every home in street.layout.homes { still_address(after, home, street) }
  }
}

pub spec fn keep_every_home(after: [Street], before: [Street]) -> Bool {
  every street in before {
    every home in street.layout.homes { addressing.has_address(layouts_of(after), home.plot) }
  }
}

pub spec fn lose_only_by_clashes(
  before: [Street],
  after: [Street],
  land: Ground,
  origin: Tile?,
) -> Bool {
  keeping.lose_only_by_clashes(layouts_of(before), layouts_of(after), land, origin)
}
