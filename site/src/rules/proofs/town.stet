part of town

pub proof fn a_plot_has_one_address(town: Town) {
  claim every a in town.streets {
    every b in town.streets {
      every first in a.layout.homes {
        every second in b.layout.homes {
          if first.plot == second.plot { a == b and first == second }
        }
      }
    }
  }
}

// A chosen name may begin with a number or a letter, but the door's number ends at the first space.
proof fn addresses_are_written_differently(a: Address, b: Address) {
  claim if a.text() == b.text() {
    a.home.number == b.home.number and a.street_name == b.street_name
  }

  homes.numbers_are_written_differently(a.home.number, b.home.number)
}

proof fn a_dead_end_is_in_one_street(town: Town, street: Street, end: Tile) {
  require town.streets.has(street) and town.is_extended(street, end)
  claim town.land.arm_count(end) == 1 and town.land.pieces.get(end) != :house
  claim routes.touches(street.layout.route, end)
  claim every other in town.streets {
    other == street or not routes.touches(other.layout.route, end)
  }

  prove every last: Step {
    if last.to == end and covers(street.layout.route, last) and town.land.ends_with(last) {
      town.land.arm_count(end) == 1 and town.land.pieces.get(end) != :house
    }
  } by {
    ground.a_dead_end_has_one_arm(town.land, last)
  }

  prove every last: Step {
    every other in town.streets {
      if last.to == end and covers(street.layout.route, last) and town.land.ends_with(last) {
        other == street or not routes.touches(other.layout.route, end)
      }
    }
  } by {
    streets.a_segment_has_one_street(street, other, last, town.streets, town.land.roads)
  }
}

proof fn an_unchanged_town_has_no_news(town: Town) {
  claim town.carries_on_the_gazette(town) and town.remembers(town)

  a_plot_has_one_address(town)
  prove every was in town.streets {
    every now in town.streets {
      was == now or routes.are_apart(now.layout.route, was.layout.route)
    }
  }
}
