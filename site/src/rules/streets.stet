// A named street, and the rules that a town's streets keep between them.
import ./grid { Step }
import ./layouts { Layout }
import ./names { Name }
import ./routes { covers }

// The id stays the same through any renaming, and is never given to another street.
pub data Street { key id: Int, name: Name, layout: Layout }

// For each step, in both directions, the position in the list of the street that has it.
pub fn owners(streets: [Street]) -> Map<Step, Int> {
  var found = Map<Step, Int>()
  for index, street in streets {
    for step in street.layout.route {
      found[step] = index
      found[step.reversed()] = index
    }
  }

  found
}

// Every segment is in exactly one street, and the streets have no other segments.
pub spec fn share_out(streets: [Street], roads: [Step]) -> Bool {
  (every road in roads {
    any street in streets { covers(street.layout.route, road) }
  })
    and every j in 0..streets.size {
      every i in 0..j {
        routes.are_apart(streets[j].layout.route, streets[i].layout.route)
      }
    }
    and every street in streets {
      every step in street.layout.route { covers(roads, step) }
    }
}

pub spec fn have_different_names(streets: [Street]) -> Bool {
  every j in 0..streets.size {
    every i in 0..j { streets[i].name.text != streets[j].name.text }
  }
}

// `route` has all of this street, and no other street's homes.
pub spec fn only_extends(route: [Step], street: Street, all: [Street]) -> Bool {
  layouts.extends(route, street.layout.route) and every other in all {
    other == street or not layouts.has_home_by(other.layout, route)
  }
}

// A street that has grown, or hasn't changed, has all its homes with the numbers that they had.
pub spec fn keeps_numbers(layout: Layout, before: [Street]) -> Bool {
  every street in before {
    if only_extends(layout.route, street, before) { layouts.keeps_homes(layout, street.layout) }
  }
}
