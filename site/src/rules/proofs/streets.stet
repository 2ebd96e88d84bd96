part of streets

pub proof fn tracing_goes_straightest(all: [Street], pairs: Pairs, roads: [Step]) {
  require junctions.pair_off(pairs, roads) and share_out(all, roads) and are_traced(all, pairs)
  claim go_straightest(all, roads)

  prove every a: Step {
    every b: Step {
      if covers(roads, a) and covers(roads, b) and a.from == b.from and compass.bend(a, b) <= 2 {
        go_through(all, a, compass.bend(a, b)) or go_through(all, b, compass.bend(a, b))
      }
    }
  } by {
    junctions.bends_are_angles(a, b)
    pairs_go_through(all, a, compass.bend(a, b), pairs, roads)

    // The arm that's paired so straight may be either one.
    pairs_go_through(all, b, compass.bend(a, b), pairs, roads)
  }

  prove every street in all {
    every i in 1..street.layout.route.size {
      compass.bend(street.layout.route[i - 1].reversed(), street.layout.route[i]) <= 2
    }
  } by {
    spec route = street.layout.route
    prove pairs.get(route[i - 1].reversed()) == route[i]
  }
}

proof fn pairs_go_through(all: [Street], arm: Step, limit: Int, pairs: Pairs, roads: [Step]) {
  require junctions.pair_off(pairs, roads) and share_out(all, roads) and are_traced(all, pairs)
  claim if pairs.get(arm) is some(partner) and junctions.bend(arm, partner) <= limit {
    go_through(all, arm, limit)
  }

  if pairs.get(arm) is some(partner) {
    junctions.bends_are_angles(arm, partner)
    if all.first_where(street => covers(street.layout.route, arm)) is some(street) {
      spec route = street.layout.route
      if route.has(arm) {
        routes.takes_its_pairs(route, partner.reversed(), arm, pairs, roads)
      } else {
        routes.takes_its_pairs(route, arm.reversed(), partner, pairs, roads)
      }
    }
  }
}

// Only erasing can take a home's house or its road away.
pub proof fn building_spares_every_home(before: [Street], was: Ground, land: Ground) {
  require fit(before, was) and ground.builds_on(land, was)
  claim every street in before {
    every home in street.layout.homes { keeping.is_spared(home, street.layout, land) }
  }

  prove every street in before {
    every home in street.layout.homes { keeping.is_spared(home, street.layout, land) }
  } by {
    prove layouts_of(before).has(street.layout)
    keeping.the_passed_are_spared(home, street.layout, land)
  }
}

pub proof fn extending_keeps_numbers(
  before: [Street],
  after: [Street],
  was: Ground,
  land: Ground,
  origin: Tile?,
) {
  require fit(before, was) and ground.builds_on(land, was) and share_out(after, land.roads)
  require lose_only_by_clashes(before, after, land, origin)
  claim every street in after { keeps_numbers(street.layout, before) }

  building_spares_every_home(before, was, land)
  unfold keeping.lose_only_by_clashes(layouts_of(before), layouts_of(after), land, origin)
  prove every now in after {
    every street in before {
      every home in street.layout.homes {
        if only_extends(now.layout.route, street, before) {
          any kept in now.layout.homes { layouts.is_same_home(home, kept) }
        }
      }
    }
  } by {
    prove layouts_of(before).has(street.layout)
    an_extension_has_no_clash(home, street, now, before, after, land.roads, origin)
  }
}

proof fn an_extension_has_no_clash(
  home: Home,
  street: Street,
  now: Street,
  before: [Street],
  after: [Street],
  roads: [Step],
  origin: Tile?,
) {
  require share_out(after, roads) and after.has(now) and street.layout.homes.has(home)
  require every other in before {
    every step in other.layout.route { covers(roads, step) }
  }

  require before.has(street) and only_extends(now.layout.route, street, before)
  require keeping.is_accounted_for(
    home,
    street.layout,
    layouts_of(before),
    layouts_of(after),
    roads,
    origin,
  )
  claim any kept in now.layout.homes { layouts.is_same_home(home, kept) }

  spec route = now.layout.route
  prove every heir in after {
    if keeping.is_by(heir.layout.route, home, street.layout, roads) { heir == now }
  }

  prove every rival in before {
    not keeping.clashes(route, home, street.layout, rival.layout, roads)
  } by {
    keeping.clashes_need_a_rival(route, home, street.layout, rival.layout, roads)
  }

  prove covers(roads, home.frontage)
}

// The same roads are traced into the same streets, so each is an extension of itself.
pub proof fn the_same_roads_keep_every_number(
  before: [Street],
  after: [Street],
  roads: [Step],
  pairs: Pairs,
) {
  require junctions.pair_off(pairs, roads)
  require share_out(before, roads) and are_traced(before, pairs)
  require share_out(after, roads) and are_traced(after, pairs)
  require every street in after { keeps_numbers(street.layout, before) }
  claim keep_every_number(after, before)

  prove every street in before {
    every home in street.layout.homes { still_number(after, home) }
  } by {
    spec first = street.layout.route[0]
    prove covers(roads, first)
    prove any now in after { covers(now.layout.route, first) }
    if after.first_where(now => covers(now.layout.route, first)) is some(now) {
      a_street_extends_itself(street, now.layout, before, roads, pairs)
      prove layouts.keeps_homes(now.layout, street.layout)
    }
  }
}

proof fn a_street_extends_itself(
  street: Street,
  now: Layout,
  before: [Street],
  roads: [Step],
  pairs: Pairs,
) {
  require junctions.pair_off(pairs, roads)
    and share_out(before, roads)
    and are_traced(before, pairs)
  require before.has(street)
    and routes.is_traced(now.route, pairs)
    and covers(now.route, street.layout.route[0])
  claim only_extends(now.route, street, before)

  spec first = street.layout.route[0]
  spec shared = if now.route.has(first) { first } else { first.reversed() }
  routes.one_step_brings_the_rest(street.layout.route, now.route, pairs, roads)
  prove street.layout.route.has(first)
  prove every other in before {
    if other != street { not layouts.has_home_by(other.layout, now.route) }
  } by {
    a_segment_has_one_street(street, other, first, before, roads)
    routes.stays_apart(now.route, other.layout.route, shared, pairs)
  }
}

pub proof fn a_segment_has_one_street(
  a: Street,
  b: Street,
  step: Step,
  all: [Street],
  roads: [Step],
) {
  require share_out(all, roads) and all.has(a) and all.has(b)
  claim a == b or not (covers(a.layout.route, step) and covers(b.layout.route, step))
}

pub proof fn a_segment_has_one_place(all: [Street], i: Int, j: Int, step: Step) {
  require are_apart(all) and 0 <= i < all.size and 0 <= j < all.size
  claim i == j or not (covers(all[i].layout.route, step) and covers(all[j].layout.route, step))
}

pub spec fn are_same_but_for_numbers(after: [Street], before: [Street]) -> Bool {
  after.size == before.size and every i in 0..before.size {
    layouts.is_same_but_for_numbers(after[i].layout, before[i].layout)
      and layouts.have_own_plots(after[i].layout.homes)
  }
}

// Homes have different numbers, so two on one plot would be two addresses.
pub proof fn homes_have_their_own_plots(all: [Street]) {
  require addressing.have_one_address(layouts_of(all))
  claim are_same_but_for_numbers(all, all)
}

// The town's rules don't depend on which way a street runs, or on which numbers its homes have.
pub proof fn new_numbers_keep_the_rules(
  before: [Street],
  after: [Street],
  land: Ground,
  pairs: Pairs,
) {
  require junctions.pair_off(pairs, land.roads) and are_same_but_for_numbers(after, before)
  require share_out(before, land.roads)
    and are_traced(before, pairs)
    and address_every_house(before, land)
  claim share_out(after, land.roads)
    and are_traced(after, pairs)
    and go_straightest(after, land.roads)
  claim address_every_house(after, land)

  new_numbers_keep_the_roads(before, after, land.roads, pairs)
  tracing_goes_straightest(after, pairs, land.roads)
  prove every i in 0..before.size {
    addressing.pass_alike(after[i].layout.route, before[i].layout.route)
  } by {
    addressing.passing_goes_both_ways(
      after[i].layout.route,
      before[i].layout.route,
      pairs,
      land.roads,
    )
  }

  new_numbers_leave_nobody_out(before, after, land)
}

proof fn new_numbers_leave_nobody_out(before: [Street], after: [Street], land: Ground) {
  require are_same_but_for_numbers(after, before) and address_every_house(before, land)
  require every i in 0..before.size {
    addressing.pass_alike(after[i].layout.route, before[i].layout.route)
  }

  claim address_every_house(after, land)

  new_numbers_keep_the_plots(before, after)
  prove every i in 0..before.size {
    every home in after[i].layout.homes {
      land.pieces.get(home.plot) == :house
        and addressing.passes(after[i].layout.route, home.frontage, home.plot)
    }
  } by {
    prove layouts_of(before)[i] == before[i].layout
  }

  prove every i in 0..before.size {
    every step in after[i].layout.route {
      every plot: Tile {
        if land.pieces.get(plot) == :house
            and addressing.passes(after[i].layout.route, step, plot) {
          addressing.has_address(layouts_of(before), plot)
        }
      }
    }
  } by {
    prove layouts_of(before)[i] == before[i].layout
    prove before[i].layout.route.has(step) or before[i].layout.route.has(step.reversed())
  }
}

proof fn new_numbers_keep_the_roads(
  before: [Street],
  after: [Street],
  roads: [Step],
  pairs: Pairs,
) {
  require junctions.pair_off(pairs, roads) and are_same_but_for_numbers(after, before)
  require share_out(before, roads) and are_traced(before, pairs)
  claim share_out(after, roads) and are_traced(after, pairs)

  prove every i in 0..before.size {
    every step: Step {
      covers(after[i].layout.route, step) == covers(before[i].layout.route, step)
    }
  }

  prove every i in 0..before.size { routes.is_traced(after[i].layout.route, pairs) } by {
    routes.still_traced(before[i].layout.route, after[i].layout.route, pairs)
  }
}

proof fn new_numbers_keep_the_plots(before: [Street], after: [Street]) {
  require are_same_but_for_numbers(after, before)
    and addressing.have_one_address(layouts_of(before))
  claim addressing.have_one_address(layouts_of(after))
  claim every plot: Tile {
    addressing.has_address(layouts_of(after), plot)
      == addressing.has_address(layouts_of(before), plot)
  }
}
