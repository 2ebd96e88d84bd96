// The survey's first job: to trace the roads into routes, and give each its homes and their
// numbers.
import ./addressing { has_address, have_one_address }
import ./grid { Step, Tile }
import ./ground { Ground }
import ./homes { Home }
import ./junctions { Pairs }
import ./keeping
import ./layouts { Applicant, Layout }
import ./routes { Route, covers }
import ./ruler
import ./streets { Street }

part proofs/planning

// A layout for each street that there's going to be, and what it was worked out from.
pub type Plan {
  pub readonly layouts: List<Layout>,
  // The old streets, in their order, with the homes that still have something to face.
  earlier: List<Layout>,
  // Where the latest stroke began.
  origin: Tile?,
  // The steps whose direction Renumber has fixed.
  fixed: Set<Step>,
}

// How good a right the old street at `then` has to the layout at `now`, where the lowest is best.
pub fn Plan.precedence(self, now: Int, then: Int) -> (Bool, Int, Int, Int) {
  precedence(@earlier[then], @layouts[now].route, @origin)
}

pub fn Plan.has_fixed_direction(self, now: Int) -> Bool {
  @layouts[now].route.any(step => @fixed.has(step))
}

pub fn plan_for(before: [Street], land: Ground, pairs: Pairs, origin: Tile?) -> Plan {
  proved require junctions.pair_off(pairs, land.roads)
  proved require have_one_address(streets.layouts_of(before))
  claim follow_the_roads(result.layouts, land.roads, pairs) and have_one_address(result.layouts)
  claim addressing.are_passed(result.layouts, land)
  claim addressing.leave_nobody_out(result.layouts, land)
  claim keeping.lose_only_by_clashes(streets.layouts_of(before), result.layouts, land, origin)
  claim every street in before {
    every home in street.layout.homes {
      if keeping.is_spared(home, street.layout, land) { has_address(result.layouts, home.plot) }
    }
  }

  earlier = refaced(before.map(street => street.layout), land, pairs)
  fixed = Set.of(
    before.filter(street => street.has_fixed_direction).flat_map(street => street.layout.route)
  )
  heirs = hand_on_homes(earlier, land, pairs, origin, fixed)
  settled = refaced(heirs, land, pairs)
  laid = welcome(settled, land, pairs)
  proof keeping.through_the_survey(
    streets.layouts_of(before),
    earlier,
    heirs,
    settled,
    laid,
    land,
    pairs,
    origin,
  )

  prove every street in before {
    every home in street.layout.homes {
      if keeping.is_spared(home, street.layout, land) { has_address(laid, home.plot) }
    }
  } by {
    the_spared_are_served(home, street.layout, land, pairs)
  }

  Plan { layouts: laid, earlier, origin, fixed }
}

// The layouts share out the roads between them, and go through each junction as it's paired.
pub spec fn follow_the_roads(all: [Layout], roads: [Step], pairs: Pairs) -> Bool {
  (every road in roads {
    any layout in all { covers(layout.route, road) }
  })
    and (every j in 0..all.size {
      every i in 0..j { routes.are_apart(all[j].route, all[i].route) }
    })
    and every layout in all {
      routes.is_traced(layout.route, pairs) and every step in layout.route { covers(roads, step) }
    }
}

spec fn have_same_routes(a: [Layout], b: [Layout]) -> Bool {
  a.size == b.size and every i in 0..a.size { a[i].route == b[i].route }
}

spec fn are_served(all: [Layout], land: Ground, pairs: Pairs) -> Bool {
  every layout in all {
    every home in layout.homes {
      land.pieces.get(home.plot) == :house and homes.serves(home.frontage, home.plot, pairs)
    }
  }
}

fn refaced(all: [Layout], land: Ground, pairs: Pairs) -> List<Layout> {
  proved require junctions.pair_off(pairs, land.roads) and have_one_address(all)
  claim keeping.are_refaced(result, all, land, pairs) and have_one_address(result)
  claim if follow_the_roads(all, land.roads, pairs) {
    follow_the_roads(result, land.roads, pairs) and are_served(result, land, pairs)
  }

  found = all.map(layout => layout.refaced(land, pairs))
  proof same_routes_follow_the_roads(all, found, land.roads, pairs)
  found
}

// Traces the roads, and hands each route the homes that keep their numbers on it.
fn hand_on_homes(
  before: [Layout],
  land: Ground,
  pairs: Pairs,
  origin: Tile?,
  fixed: Set<Step>,
) -> List<Layout> {
  proved require junctions.pair_off(pairs, land.roads) and have_one_address(before)
  claim follow_the_roads(result, land.roads, pairs) and have_one_address(result)
  claim keeping.are_handed_on(before, result, land.roads, origin)

  traced = routes.trace(land.roads, pairs)
  laid = traced.map(route => lay_out(route, land, pairs, before, origin, fixed))
  proof still_shared_out(traced, laid, land.roads)
  proof each_home_goes_to_one_route(before, laid)
  laid
}

// Numbers the houses that are waiting, if they have a road now.
fn welcome(all: [Layout], land: Ground, pairs: Pairs) -> List<Layout> {
  proved require junctions.pair_off(pairs, land.roads) and follow_the_roads(all, land.roads, pairs)
  proved require have_one_address(all) and are_served(all, land, pairs)
  claim keeping.are_added_to(result, all) and follow_the_roads(result, land.roads, pairs)
  claim have_one_address(result)
  claim addressing.are_passed(result, land) and addressing.leave_nobody_out(result, land)
  claim every plot: Tile {
    if land.pieces.get(plot) == :house and is_served(plot, land, pairs) {
      has_address(result, plot)
    }
  }

  waiting = applicants(land, pairs, all)
  laid = all.map(layout => layout.welcoming(waiting))
  proof each_applicant_gets_one_address(all, waiting, laid)
  prove are_served(laid, land, pairs) by {
    prove every layout in laid {
      every home in layout.homes {
        land.pieces.get(home.plot) == :house and homes.serves(home.frontage, home.plot, pairs)
      }
    } by {
      homes.serving_goes_both_ways(home.frontage, home.plot, pairs)
    }
  }

  prove every applicant in waiting { has_address(laid, applicant.plot) }
  prove every plot: Tile {
    if has_address(all, plot) { has_address(laid, plot) }
  }

  proof the_served_are_passed(laid, land, pairs)
  laid
}

fn lay_out(
  route: [Step],
  land: Ground,
  pairs: Pairs,
  before: [Layout],
  origin: Tile?,
  fixed: Set<Step>,
) -> Layout {
  proved require routes.is_walk(route)
  proved require routes.is_symmetric(pairs) and routes.is_traced(route, pairs)
  claim layouts.is_same_road(result.route, route) and routes.is_traced(result.route, pairs)
  claim every home in result.homes {
    any earlier in before { earlier.homes.has(home) }
  }

  claim every own in before {
    every home in own.homes {
      if covers(route, home.frontage) { keeping.is_handed_on(home, own, result, before, origin) }
    }
  }

  lived_in = before.filter(earlier => earlier.has_home_on(route))
  forerunners = lived_in.sorted_by(earlier => precedence(earlier, route, origin))
  directed = oriented(route, land, fixed)
  layout = layouts.carry_over(directed, forerunners)

  proof routes.still_traced(route, directed, pairs)

  // The route may have been turned round a second time, to suit its homes.
  proof routes.still_traced(directed, layout.route, pairs)
  proof the_forerunners_are_handed_on(layout, route, directed, before, forerunners, origin)
  layout
}

// A route goes the way of any steps that a renumbering has fixed. Otherwise a dead end is numbered
// from its mouth, so that its numbers go up as it's extended.
fn oriented(route: [Step], land: Ground, fixed: Set<Step>) -> Route {
  claim layouts.is_same_road(result, route) and routes.is_same_line(result, route)
  claim if routes.is_walk(route) { routes.is_walk(result) }

  if route.any(step => fixed.has(step)) { return route.list() }
  if route.any(step => fixed.has(step.reversed())) { return routes.reversed(route) }
  is_inward = land.arm_count(route[0].from) == 1 and land.arm_count(route[route.size - 1].to) > 1
  if is_inward { routes.reversed(route) } else { route.list() }
}

// Says which old street has the best right to a route, where the lowest is best. Of those that have
// homes on it, that's the one being extended, which is where the stroke began.
fn precedence(earlier: Layout, route: [Step], origin: Tile?) -> (Bool, Int, Int, Int) {
  claim result.0 == not earlier.has_home_on(route)
  claim if origin is some(start) {
    result.1 >= -2 and (result.1 == -2) == routes.touches(earlier.route, start)
  }

  home_count = earlier.homes.count(home => covers(route, home.frontage))
  shared = earlier.route.count(step => covers(route, step))
  var nearness = 0
  if origin is some(start) {
    for step in earlier.route {
      nearness = max(nearness, 2 - min(start.distance(step.from), start.distance(step.to)))
    }
  }

  (home_count == 0, -nearness, -home_count, -shared)
}

// The houses that have no number, but have a road running past or round them.
fn applicants(land: Ground, pairs: Pairs, laid: [Layout]) -> List<Applicant> {
  proved require routes.is_symmetric(pairs) and follow_the_roads(laid, land.roads, pairs)
  claim layouts.apply_once(result)
  claim every applicant in result {
    land.pieces.get(applicant.plot) == :house
      and not has_address(laid, applicant.plot)
      and is_road_for(applicant.plot, applicant.road, land, pairs)
  }

  claim every plot: Tile {
    if land.pieces.get(plot) == :house and is_served(plot, land, pairs) {
      has_address(laid, plot) or any applicant in result { applicant.plot == plot }
    }
  }

  numbered = Set.of(laid.flat_map(layout => layout.homes.map(home => home.plot)))
  prove every plot: Tile { numbered.has(plot) == has_address(laid, plot) }
  plots = land.tiles_with(:house)
  var found = List<Applicant>()
  for at, plot in plots {
    invariant every applicant in found {
      plots[..at].has(applicant.plot)
        and not numbered.has(applicant.plot)
        and is_road_for(applicant.plot, applicant.road, land, pairs)
    }

    invariant every done in plots[..at] {
      if is_served(done, land, pairs) and not numbered.has(done) {
        any applicant in found { applicant.plot == done }
      }
    }

    if numbered.has(plot) { continue }
    found.push(Applicant { plot, road: road_for(plot, land, pairs, laid) else continue })
  }

  found
}

spec fn is_served(plot: Tile, land: Ground, pairs: Pairs) -> Bool {
  any road in land.roads { homes.serves(road, plot, pairs) }
}

spec fn is_road_for(plot: Tile, road: Step, land: Ground, pairs: Pairs) -> Bool {
  covers(land.roads, road) and homes.serves(road, plot, pairs) and homes.borders(road, plot)
}

// Of two set-back rows, one that has a number saved for the plot comes first.
fn road_for(plot: Tile, land: Ground, pairs: Pairs, laid: [Layout]) -> Step? {
  proved require routes.is_symmetric(pairs) and follow_the_roads(laid, land.roads, pairs)
  claim (result is not none) == is_served(plot, land, pairs)
  claim if result is some(road) { is_road_for(plot, road, land, pairs) }

  nearest = try homes.nearest_frontage(land.roads, plot, pairs)
  if homes.standing(nearest, plot) != :set_back { return nearest }
  hooks = laid.flat_map(layout => ruler.hooks_of(layout.route))
  prove every hook in hooks {
    covers(land.roads, hook.step) and homes.runs_past(hook.step, hook.plot)
  }

  hooks.first_where(hook => hook.plot == plot)?.step else nearest
}
