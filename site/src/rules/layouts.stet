// A route with its homes, and how those homes keep their numbers when the roads change.
import json { Json }

import ./grid { Step, Tile }
import ./ground { Ground }
import ./homes { Home, Number, borders, frontage_by, is_frontage, is_on_left }
import ./junctions { Pairs }
import ./numbering
import ./routes { Route, covers }

part proofs/layouts

pub type Layout { pub readonly route: Route, pub readonly homes: List<Home> }
  // allow(slow-guard): The map limits how long a route can be.
  claim routes.is_walk(@route)
  // Every home takes its left and right from the one direction that the route runs in.
  // allow(slow-guard): The map limits how many homes there can be.
  claim every home in @homes { @route.has(home.frontage) }
  // No two homes have the same number.
  // allow(slow-guard): The map limits how many homes there can be.
  claim every j in 0..@homes.size {
    every i in 0..j { @homes[i].number != @homes[j].number }
  }

pub Layout is Json

pub fn Layout.new(take route: Route) -> Layout {
  proved require routes.is_walk(route)

  Layout { route, homes: [] }
}

// `longer` has the whole of `route`, whichever end it's read from.
pub spec fn extends(longer: [Step], route: [Step]) -> Bool {
  (every step in route { longer.has(step) }) or every step in route { longer.has(step.reversed()) }
}

// The two have the same steps, or else one is the other read backward.
pub spec fn is_same_road(a: [Step], b: [Step]) -> Bool {
  (every step: Step { a.has(step) == b.has(step) })
    or every step: Step { a.has(step) == b.has(step.reversed()) }
}

pub fn Layout.has_home_on(self, route: [Step]) -> Bool {
  @homes.any(home => covers(route, home.frontage))
}

// A corner house counts as being on both legs of its bend, since it may go with either.
pub spec fn has_home_by(layout: Layout, route: [Step]) -> Bool {
  any home in layout.homes {
    any step in layout.route {
      covers(route, step)
        and (step == home.frontage or (home.is_on_corner() and borders(step, home.plot)))
    }
  }
}

// The two have the same plot and number. Only a corner house may have come to face another step.
pub spec fn is_same_home(was: Home, now: Home) -> Bool {
  now == was or (was.is_on_corner() and now.plot == was.plot and now.number == was.number)
}

pub spec fn keeps_homes(layout: Layout, earlier: Layout) -> Bool {
  every was in earlier.homes {
    any now in layout.homes { is_same_home(was, now) }
  }
}

// A home only comes to face another step if it's on a corner, or its own has been dug up.
pub spec fn may_face(home: Home, step: Step, roads: [Step]) -> Bool {
  step == home.frontage
    or (borders(step, home.plot) and (home.is_on_corner() or not covers(roads, home.frontage)))
}

pub spec fn becomes(was: Home, now: Home, roads: [Step]) -> Bool {
  now.plot == was.plot and now.number == was.number and may_face(was, now.frontage, roads)
}

pub spec fn is_refacing(later: Layout, layout: Layout, roads: [Step]) -> Bool {
  later.route == layout.route and every now in later.homes {
    any was in layout.homes { becomes(was, now, roads) }
  }
}

pub spec fn keeps_all_it_can(later: Layout, layout: Layout, land: Ground, pairs: Pairs) -> Bool {
  every was in layout.homes {
    if has_something_to_face(was, layout.route, land, pairs) {
      any now in later.homes {
        becomes(was, now, land.roads) and is_open_to(now, now.frontage, land.roads, pairs)
      }
    }
  }
}

pub spec fn has_something_to_face(home: Home, route: [Step], land: Ground, pairs: Pairs) -> Bool {
  land.pieces.get(home.plot) == :house
    and any step in route { is_open_to(home, step, land.roads, pairs) }
}

// The route runs backward past the home and forward past one of the rival's, or else the two
// streets bring the same number to it.
pub spec fn is_in_the_way(route: [Step], home: Home, own: Layout, rival: Layout) -> Bool {
  (route.has(home.frontage.reversed()) and any other in rival.homes { route.has(other.frontage) })
    or (rival != own and route.has(home.frontage) and any a in own.homes {
      any b in rival.homes {
        a.number == b.number and covers(route, a.frontage) and covers(route, b.frontage)
      }
    })
}

// The forerunner at this position has all its homes by the route in the layout, apart from any
// that it or an earlier forerunner is in the way of.
pub spec fn has_taken_in(layout: Layout, forerunners: [Layout], at: Size) -> Bool {
  at < forerunners.size and every home in forerunners[at].homes {
    if covers(layout.route, home.frontage) {
      layout.homes.has(home) or any k in 0..=at {
        is_in_the_way(layout.route, home, forerunners[at], forerunners[k])
      }
    }
  }
}

// Lays out a route that takes over from some earlier ones. It runs the way that suits the first of
// them. Each of the others keeps its numbers if they fit, and otherwise its homes are left out.
pub fn carry_over(route: [Step], forerunners: [Layout]) -> Layout {
  proved require routes.is_walk(route)
  claim is_same_road(result.route, route) and routes.is_same_line(result.route, route)
  claim every home in result.homes {
    any forerunner in forerunners { forerunner.homes.has(home) }
  }

  claim if forerunners.size > 0 and forerunners[0].has_home_on(route) {
    every at in 0..forerunners.size { has_taken_in(result, forerunners, at) }
  }

  senior = forerunners.first() else return Layout(route)
  var layout = Layout(suiting(route, senior))
  layout.take_in(senior)
  spec directed = layout.route
  spec is_led = any home in senior.homes { directed.has(home.frontage) }
  for at in 1..forerunners.size {
    invariant every home in layout.homes {
      any k in 0..at { forerunners[k].homes.has(home) }
    }

    invariant if is_led {
      every k in 0..at { has_taken_in(layout, forerunners, k) }
    }

    spec earlier = layout
    if layout.has_room_for(forerunners[at]) { layout.take_in(forerunners[at]) }
    proof if is_led { one_more_is_taken_in(earlier, layout, forerunners, at) }
  }

  layout
}

// The route the way that the senior's homes have it, or backward if any of them has it backward.
fn suiting(route: [Step], senior: Layout) -> Route {
  proved require routes.is_walk(route)
  claim routes.is_walk(result)
    and is_same_road(result, route)
    and routes.is_same_line(result, route)
  claim if senior.has_home_on(route) {
    any home in senior.homes { result.has(home.frontage) }
  }

  is_forward =
    senior.homes.all(home => route.has(home.frontage) or not covers(route, home.frontage))
  if is_forward { route.list() } else { routes.reversed(route) }
}

fn Layout.has_room_for(self, junior: Layout) -> Bool {
  not junior.homes.any(home => covers(@route, home.frontage) and @has_number(home))
}

fn Layout.has_number(self, home: Home) -> Bool { @homes.any(other => other.number == home.number) }

fn Layout.take_in(edit self, other: Layout) {
  claim @route == old @route and every home in old @homes { @homes.has(home) }
  claim every home in @homes { (old @homes).has(home) or other.homes.has(home) }
  claim every home in other.homes {
    if @route.has(home.frontage) and not (old self).has_number(home) { @homes.has(home) }
  }

  for at, home in other.homes {
    invariant every kept in @homes { (old @homes).has(kept) or other.homes[..at].has(kept) }
    invariant every done in other.homes[..at] {
      if @route.has(done.frontage) and not (old self).has_number(done) { @homes.has(done) }
    }

    @keep(home)
  }
}

// Adds a home that already has a number, if it faces this route and the number is free.
fn Layout.keep(edit self, home: Home) {
  if @route.has(home.frontage) and not @has_number(home) { @homes.push(home) }
}

// A house that's waiting for a number, and the segment that it faces.
pub data Applicant { plot: Tile, road: Step }

pub spec fn apply_once(applicants: [Applicant]) -> Bool {
  every j in 0..applicants.size {
    every i in 0..j { applicants[i].plot != applicants[j].plot }
  }
}

pub spec fn is_granted(applicant: Applicant, home: Home) -> Bool {
  home.plot == applicant.plot
    and (home.frontage == applicant.road or home.frontage == applicant.road.reversed())
}

// Gives a number to each applicant that faces this route.
pub fn Layout.welcoming(self, applicants: [Applicant]) -> Layout {
  claim result.route == @route and every home in @homes { result.homes.has(home) }
  claim every applicant in applicants {
    if covers(@route, applicant.road) and borders(applicant.road, applicant.plot) {
      any home in result.homes { is_granted(applicant, home) }
    }
  }

  claim every home in result.homes {
    @homes.has(home) or any applicant in applicants { is_granted(applicant, home) }
  }

  claim if apply_once(applicants) {
    every a in result.homes {
      every b in result.homes { a == b or a.plot != b.plot or @homes.has(a) or @homes.has(b) }
    }
  }

  var layout = self
  for at, applicant in applicants {
    invariant every done in applicants[..at] {
      if covers(@route, done.road) and borders(done.road, done.plot) {
        any home in layout.homes { is_granted(done, home) }
      }
    }

    invariant every home in layout.homes {
      @homes.has(home) or any done in applicants[..at] { is_granted(done, home) }
    }

    layout.number(applicant)
  }

  layout
}

fn Layout.number(edit self, applicant: Applicant) {
  claim @route == old @route
  claim if covers(@route, applicant.road) and borders(applicant.road, applicant.plot) {
    @homes.last() is some(home) and is_granted(applicant, home) and @homes == old @homes + [home]
  } else {
    @homes == old @homes
  }

  (plot, road) = (applicant.plot, applicant.road)
  proof homes.reversing_swaps_sides(road, plot)
  frontage = if @route.has(road) { road } else { road.reversed() }
  if @route.has(frontage) and borders(frontage, plot) {
    @homes.push(numbering.new_home(plot, frontage, @route, @homes))
  }
}

// The two have the same line of road, and homes on the same plots that face the same stretches.
pub spec fn is_same_but_for_numbers(later: Layout, layout: Layout) -> Bool {
  routes.is_same_line(later.route, layout.route)
    and is_same_road(later.route, layout.route)
    and face_alike(later.homes, layout.homes)
    and face_alike(layout.homes, later.homes)
}

pub spec fn face_alike(some_homes: [Home], others: [Home]) -> Bool {
  every home in some_homes {
    any other in others {
      other.plot == home.plot
        and (other.frontage == home.frontage or other.frontage == home.frontage.reversed())
    }
  }
}

pub spec fn have_own_plots(all: [Home]) -> Bool {
  every j in 0..all.size {
    every i in 0..j { all[i].plot != all[j].plot }
  }
}

// Every home faces the same stretch, and is numbered afresh from the route's start or its end.
pub fn Layout.renumbered(self, is_from_end: Bool) -> Layout {
  claim is_same_but_for_numbers(result, self)
  claim result.route == if is_from_end { routes.reversed(@route) } else { @route }
  claim if have_own_plots(@homes) { have_own_plots(result.homes) }

  route = if is_from_end { routes.reversed(@route) } else { @route }
  gates = @homes.map(home => numbering.Gate {
    plot: home.plot,
    frontage: if is_from_end { home.frontage.reversed() } else { home.frontage },
  })

  Layout { homes: numbering.afresh(gates, route), route }
}

// One home takes a number that's free, and that's for its side of the street.
pub fn Layout.with_number(self, home: Home, number: Number) -> Layout {
  proved require number.is_odd() == home.number.is_odd()
  proved require every other in @homes { other.number != number }
  claim result.route == @route and result.homes.size == @homes.size
  claim every i in 0..@homes.size {
    (was, now) = (@homes[i], result.homes[i])
    now.plot == was.plot
      and now.frontage == was.frontage
      and now.number == if was == home { number } else { was.number }
  }

  claim is_same_but_for_numbers(result, self)
  claim if have_own_plots(@homes) { have_own_plots(result.homes) }

  changed = Home(home.plot, home.frontage, number)
  Layout { route: @route, homes: @homes.map(other => if other == home { changed } else { other }) }
}

// A gate is often where two segments meet. If one has been dug up, the home now faces the other.
// A home that has lost its house, or has nothing left to face, is left out.
//
// A new road can straighten a bend, and so part its two legs. The corner house then goes with the
// leg whose street carries on past it, and faces the new road once that's in its route.
pub fn Layout.refaced(self, land: Ground, pairs: Pairs) -> Layout {
  proved require junctions.pair_off(pairs, land.roads)
  claim is_refacing(result, self, land.roads) and keeps_all_it_can(result, self, land, pairs)
  claim every now in result.homes { land.pieces.get(now.plot) == :house }
  claim if routes.is_traced(@route, pairs) {
    every now in result.homes { homes.serves(now.frontage, now.plot, pairs) }
  }

  var kept = List<Home>()
  for at, home in @homes {
    invariant every now in kept {
      land.pieces.get(now.plot) == :house
        and @route.has(now.frontage)
        and is_open_to(now, now.frontage, land.roads, pairs)
        and any was in @homes[..at] { becomes(was, now, land.roads) }
    }

    invariant every was in @homes[..at] {
      if has_something_to_face(was, @route, land, pairs) {
        any now in kept { becomes(was, now, land.roads) }
      }
    }

    invariant every j in 0..kept.size {
      every i in 0..j { kept[i].number != kept[j].number }
    }

    invariant if routes.is_traced(@route, pairs) {
      every now in kept { homes.serves(now.frontage, now.plot, pairs) }
    }

    if land.pieces.get(home.plot) != :house { continue }
    kept.push(facing_its_road(home, @route, land, pairs) else continue)
  }

  Layout { route: @route, homes: kept }
}

pub fn Layout.with_only(self, is_kept: fn(Home) -> Bool) -> Layout {
  Layout { route: @route, homes: @homes.filter(is_kept) }
}

fn facing_its_road(home: Home, route: [Step], land: Ground, pairs: Pairs) -> Home? {
  proved require junctions.pair_off(pairs, land.roads)
  proved require routes.is_walk(route) and route.has(home.frontage)
  claim (result is none) == every step in route { not is_open_to(home, step, land.roads, pairs) }
  claim if result is some(now) {
    becomes(home, now, land.roads)
      and route.has(now.frontage)
      and is_open_to(now, now.frontage, land.roads, pairs)
  }

  claim if result is some(now) and routes.is_traced(route, pairs) {
    homes.serves(now.frontage, now.plot, pairs)
  }

  if land.has_road(home.frontage) and is_frontage(home.frontage, home.plot, pairs) { return home }
  prove home.is_on_corner() or not covers(land.roads, home.frontage)
  Home(home.plot, try new_frontage(home, route, land, pairs), home.number)
}

fn new_frontage(home: Home, route: [Step], land: Ground, pairs: Pairs) -> Step? {
  proved require junctions.pair_off(pairs, land.roads) and routes.is_walk(route)
  claim (result is none) == every step in route { not is_open_to(home, step, land.roads, pairs) }
  claim if result is some(step) {
    route.has(step) and is_open_to(home, step, land.roads, pairs) and borders(step, home.plot)
  }

  claim if result is some(step) and routes.is_traced(route, pairs) {
    homes.serves(step, home.plot, pairs)
  }

  choices = route.filter(step => could_face(home, step, land, pairs))
  prove every step in choices {
    route.has(step) and is_open_to(home, step, land.roads, pairs) and borders(step, home.plot)
  }

  prove every step in route {
    choices.has(step) == is_open_to(home, step, land.roads, pairs)
  }

  if homes.nearest_frontage(choices, home.plot, pairs) is some(best) { return best }

  // A leg that only leads to the home's road is the last resort.
  leg = try choices.first()
  proof what_leads_to_a_plot_comes_to_it(home, route, leg, land.roads, pairs)
  leg
}

fn could_face(home: Home, step: Step, land: Ground, pairs: Pairs) -> Bool {
  proved require routes.is_symmetric(pairs)
  claim result == is_open_to(home, step, land.roads, pairs)
  claim if result { borders(step, home.plot) }

  frontage_by(step, home.plot, pairs) is not none
    and is_on_left(step, home.plot) == home.number.is_odd()
    and land.has_road(step)
}

// The step is still a road, leads to the home, and has it on the right side for its number.
pub spec fn is_open_to(home: Home, step: Step, roads: [Step], pairs: Pairs) -> Bool {
  covers(roads, step)
    and homes.leads_to(step, home.plot, pairs)
    and is_on_left(step, home.plot) == home.number.is_odd()
}
