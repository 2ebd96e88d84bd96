part of layouts

proof fn one_more_is_taken_in(earlier: Layout, layout: Layout, forerunners: [Layout], at: Size) {
  require 0 < at < forerunners.size and layout.route == earlier.route
  require any home in forerunners[0].homes { layout.route.has(home.frontage) }
  require every home in earlier.homes {
    layout.homes.has(home) and any k in 0..at { forerunners[k].homes.has(home) }
  }

  require every k in 0..at { has_taken_in(earlier, forerunners, k) }
  require if earlier.has_room_for(forerunners[at]) {
    every home in forerunners[at].homes {
      if layout.route.has(home.frontage) { layout.homes.has(home) }
    }
  }

  claim every k in 0..at + 1 { has_taken_in(layout, forerunners, k) }

  prove every k in 0..at { has_taken_in(layout, forerunners, k) }

  if not forerunners[..at].has(forerunners[at]) {
    prove every k in 0..at { forerunners[k] != forerunners[at] }
    prove has_taken_in(layout, forerunners, at)
  }
}

proof fn what_leads_to_a_plot_comes_to_it(
  home: Home,
  route: [Step],
  step: Step,
  roads: [Step],
  pairs: Pairs,
) {
  require junctions.pair_off(pairs, roads) and routes.is_walk(route)
  require route.has(step) and is_open_to(home, step, roads, pairs)
  claim if routes.is_traced(route, pairs) {
    any next in route {
      is_open_to(home, next, roads, pairs) and homes.serves(next, home.plot, pairs)
    }
  }

  if routes.is_traced(route, pairs)
      and frontage_by(step, home.plot, pairs) is some(next)
      and next != step {
    if pairs.get(step.reversed()) == next {
      routes.takes_its_pairs(route, step, next, pairs, roads)
    } else {
      routes.takes_its_pairs(route, next, step, pairs, roads)
    }

    prove frontage_by(next, home.plot, pairs) == next
    prove route.has(next) and is_open_to(home, next, roads, pairs)
  }
}
