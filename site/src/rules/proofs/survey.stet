part of survey

proof fn cover_alike(a: [Step], b: [Step]) {
  require layouts.is_same_road(a, b)
  claim every step: Step { covers(a, step) == covers(b, step) }
}

// Turning some of the routes round doesn't change which segments each one has.
proof fn still_shared_out(traced: [Route], laid: [Layout], roads: [Step]) {
  require laid.size == traced.size
  require every i in 0..traced.size { layouts.is_same_road(laid[i].route, traced[i]) }
  require every road in roads {
    any route in traced { covers(route, road) }
  }

  require every j in 0..traced.size {
    every i in 0..j { routes.are_apart(traced[j], traced[i]) }
  }

  require every route in traced {
    every step in route { covers(roads, step) }
  }

  claim every road in roads {
    any layout in laid { covers(layout.route, road) }
  }

  claim every j in 0..laid.size {
    every i in 0..j { routes.are_apart(laid[j].route, laid[i].route) }
  }

  claim every layout in laid {
    every step in layout.route { covers(roads, step) }
  }

  prove every j in 0..laid.size {
    every i in 0..j { routes.are_apart(laid[j].route, laid[i].route) }
  } by {
    still_apart(traced[j], traced[i], laid[j].route, laid[i].route)
  }
}

proof fn still_apart(a: [Step], b: [Step], turned_a: [Step], turned_b: [Step]) {
  require layouts.is_same_road(turned_a, a) and layouts.is_same_road(turned_b, b)
  require routes.are_apart(a, b)
  claim routes.are_apart(turned_a, turned_b)
}

// If just one street has homes on a route, it's ranked first however the ranking is done.
proof fn the_only_forerunner_is_first(
  layout: Layout,
  route: [Step],
  directed: [Step],
  before: [Street],
  ranked: [Street],
) {
  require layouts.is_same_road(layout.route, route) and layouts.is_same_road(layout.route, directed)
  require every street in ranked { before.has(street) and street.layout.has_home_on(route) }
  require every street in before {
    if street.layout.has_home_on(route) { ranked.size > 0 }
  }

  require if ranked.size > 0 and layouts.extends(directed, ranked[0].layout.route) {
    every home in ranked[0].layout.homes { layout.homes.has(home) }
  }

  claim streets.keeps_numbers(layout, before)

  cover_alike(layout.route, route)
  prove every street in before {
    if streets.only_extends(layout.route, street, before) and street.layout.homes.size > 0 {
      ranked.size > 0 and ranked[0] == street and layouts.extends(directed, street.layout.route)
    }
  } by {
    prove covers(layout.route, street.layout.homes[0].frontage)
    prove ranked[0].layout.has_home_on(layout.route)
  }
}

proof fn still_keeps_numbers(layout: Layout, refaced: Layout, fuller: Layout, before: [Street]) {
  require streets.keeps_numbers(layout, before) and layouts.is_refacing(refaced, layout)
  require fuller.route == refaced.route and every home in refaced.homes { fuller.homes.has(home) }
  claim streets.keeps_numbers(fuller, before)

  prove layouts.keeps_homes(fuller, layout)
}

// Refacing can't bring a home onto a route that it wasn't already by.
proof fn keeps_numbers_from_before_refacing(layout: Layout, before: [Street], refaced: [Street]) {
  require refaced.size == before.size
  require every i in 0..before.size { layouts.is_refacing(refaced[i].layout, before[i].layout) }
  require every i in 0..before.size {
    every j in 0..before.size {
      if before[i] == before[j] { refaced[i] == refaced[j] }
    }
  }

  require streets.keeps_numbers(layout, refaced)
  claim streets.keeps_numbers(layout, before)

  prove every i in 0..before.size {
    if layouts.has_home_by(refaced[i].layout, layout.route) {
      layouts.has_home_by(before[i].layout, layout.route)
    }
  }

  prove every i in 0..before.size {
    if streets.only_extends(layout.route, before[i], before) {
      streets.only_extends(layout.route, refaced[i], refaced)
    }
  }
}
