part of planning

// Turning some of the routes round doesn't change which segments each one has.
proof fn still_shared_out(traced: [Route], laid: [Layout], roads: [Step]) {
  require laid.size == traced.size
  require every i in 0..traced.size { layouts.is_same_road(laid[i].route, traced[i]) }
  require every road in roads {
    any route in traced { covers(route, road) }
  }

  require every j in 0..traced.size {
    every i in 0..j { routes.are_apart(traced[j], traced[i]) }
  }

  require every route in traced {
    every step in route { covers(roads, step) }
  }

  claim every road in roads {
    any layout in laid { covers(layout.route, road) }
  }

  claim every j in 0..laid.size {
    every i in 0..j { routes.are_apart(laid[j].route, laid[i].route) }
  }

  claim every layout in laid {
    every step in layout.route { covers(roads, step) }
  }

  prove every j in 0..laid.size {
    every i in 0..j { routes.are_apart(laid[j].route, laid[i].route) }
  } by {
    still_apart(traced[j], traced[i], laid[j].route, laid[i].route)
  }
}

proof fn still_apart(a: [Step], b: [Step], turned_a: [Step], turned_b: [Step]) {
  require layouts.is_same_road(turned_a, a) and layouts.is_same_road(turned_b, b)
  require routes.are_apart(a, b)
  claim routes.are_apart(turned_a, turned_b)
}

proof fn same_routes_follow_the_roads(all: [Layout], later: [Layout], roads: [Step], pairs: Pairs) {
  require have_same_routes(later, all)
  claim if follow_the_roads(all, roads, pairs) { follow_the_roads(later, roads, pairs) }
}

spec fn are_all_apart(all: [Layout]) -> Bool {
  every j in 0..all.size {
    every i in 0..j { routes.are_apart(all[j].route, all[i].route) }
  }
}

proof fn each_home_goes_to_one_route(before: [Layout], after: [Layout]) {
  require have_one_address(before) and are_all_apart(after)
  require every layout in after {
    every home in layout.homes {
      any earlier in before { earlier.homes.has(home) }
    }
  }

  claim have_one_address(after)
}

proof fn each_applicant_gets_one_address(all: [Layout], waiting: [Applicant], laid: [Layout]) {
  require have_one_address(all) and have_same_routes(laid, all) and are_all_apart(laid)
  require layouts.apply_once(waiting)
  require every applicant in waiting { not has_address(all, applicant.plot) }
  require every i in 0..laid.size {
    every home in laid[i].homes {
      all[i].homes.has(home) or any applicant in waiting { layouts.is_granted(applicant, home) }
    }
  }

  require every i in 0..laid.size {
    every a in laid[i].homes {
      every b in laid[i].homes {
        a == b or a.plot != b.plot or all[i].homes.has(a) or all[i].homes.has(b)
      }
    }
  }

  claim have_one_address(laid)
}

proof fn the_served_are_passed(laid: [Layout], land: Ground, pairs: Pairs) {
  require junctions.pair_off(pairs, land.roads) and follow_the_roads(laid, land.roads, pairs)
  require are_served(laid, land, pairs)
  require every plot: Tile {
    if land.pieces.get(plot) == :house and is_served(plot, land, pairs) { has_address(laid, plot) }
  }

  claim addressing.are_passed(laid, land) and addressing.leave_nobody_out(laid, land)

  prove every layout in laid {
    every step in layout.route {
      every plot: Tile {
        addressing.passes(layout.route, step, plot) == homes.serves(step, plot, pairs)
          and (is_served(plot, land, pairs) or not homes.serves(step, plot, pairs))
      }
    }
  } by {
    addressing.passing_is_serving(layout.route, step, plot, pairs, land.roads)
    homes.serving_goes_both_ways(step, plot, pairs)
  }
}

proof fn the_forerunners_are_handed_on(
  layout: Layout,
  route: [Step],
  directed: [Step],
  before: [Layout],
  ranked: [Layout],
  origin: Tile?,
) {
  require layouts.is_same_road(layout.route, route) and layouts.is_same_road(directed, route)
  require every own in ranked { before.has(own) and own.has_home_on(route) }
  require every own in before { ranked.has(own) or not own.has_home_on(route) }
  require every j in 0..ranked.size {
    every i in 0..j { keeping.may_outrank(ranked[i], ranked[j], origin) }
  }

  require if ranked.size > 0 and ranked[0].has_home_on(directed) {
    every at in 0..ranked.size { layouts.has_taken_in(layout, ranked, at) }
  }

  claim every own in before {
    every home in own.homes {
      if covers(route, home.frontage) { keeping.is_handed_on(home, own, layout, before, origin) }
    }
  }

  prove every step: Step {
    covers(route, step) == covers(layout.route, step)
      and covers(route, step) == covers(directed, step)
  }

  prove every at in 0..ranked.size {
    every home in ranked[at].homes {
      if covers(route, home.frontage) {
        keeping.is_handed_on(home, ranked[at], layout, before, origin)
      }
    }
  }
}

proof fn the_spared_are_served(home: Home, own: Layout, land: Ground, pairs: Pairs) {
  require junctions.pair_off(pairs, land.roads) and keeping.is_spared(home, own, land)
  claim land.pieces.get(home.plot) == :house and is_served(home.plot, land, pairs)

  keeping.the_spared_have_a_road(home, own, land, pairs)
  if own.route.first_where(step => layouts.is_open_to(home, step, land.roads, pairs))
      is some(step) {
    if homes.frontage_by(step, home.plot, pairs) is some(frontage) {
      prove frontage == step or pairs.has(frontage) or pairs.has(frontage.reversed())
      prove covers(land.roads, step)
      prove covers(land.roads, frontage) and homes.serves(frontage, home.plot, pairs)
      homes.serving_goes_both_ways(frontage, home.plot, pairs)
    }
  }
}
