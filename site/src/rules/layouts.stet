// A route with its homes, and how those homes keep their numbers when the roads change.
import json { Json }

import ./grid { Step, Tile }
import ./ground { Ground }
import ./homes { Home, borders, frontage_by, is_frontage, is_on_left }
import ./junctions { Pairs }
import ./numbering
import ./routes { Route, covers }

pub type Layout { pub readonly route: Route, pub readonly homes: List<Home> }
  // allow(slow-guard): The map limits how long a route can be.
  claim routes.is_walk(@route)
  // Every home takes its left and right from the one direction that the route runs in.
  // allow(slow-guard): The map limits how many homes there can be.
  claim every home in @homes { @route.has(home.frontage) }
  // No two homes have the same number.
  // allow(slow-guard): The map limits how many homes there can be.
  claim every j in 0..@homes.size {
    every i in 0..j { @homes[i].number != @homes[j].number }
  }

pub Layout is Json

pub fn Layout.new(take route: Route) -> Layout {
  proved require routes.is_walk(route)

  Layout { route, homes: [] }
}

// `longer` has the whole of `route`, whichever end it's read from.
pub spec fn extends(longer: [Step], route: [Step]) -> Bool {
  (every step in route { longer.has(step) }) or every step in route { longer.has(step.reversed()) }
}

// The two have the same steps, or else one is the other read backward.
pub spec fn is_same_road(a: [Step], b: [Step]) -> Bool {
  (every step: Step { a.has(step) == b.has(step) })
    or every step: Step { a.has(step) == b.has(step.reversed()) }
}

pub fn Layout.has_home_on(self, route: [Step]) -> Bool {
  @homes.any(home => covers(route, home.frontage))
}

// A corner house counts as being on both legs of its bend, since it may go with either.
pub spec fn has_home_by(layout: Layout, route: [Step]) -> Bool {
  any home in layout.homes {
    any step in layout.route {
      covers(route, step)
        and (step == home.frontage or (home.is_on_corner() and borders(step, home.plot)))
    }
  }
}

// The two have the same plot and number. Only a corner house may have come to face another step.
pub spec fn is_same_home(was: Home, now: Home) -> Bool {
  now == was or (was.is_on_corner() and now.plot == was.plot and now.number == was.number)
}

pub spec fn keeps_homes(layout: Layout, earlier: Layout) -> Bool {
  every was in earlier.homes {
    any now in layout.homes { is_same_home(was, now) }
  }
}

pub spec fn is_refacing(layout: Layout, earlier: Layout) -> Bool {
  layout.route == earlier.route
    and layout.homes.size == earlier.homes.size
    and every i in 0..earlier.homes.size { is_same_home(earlier.homes[i], layout.homes[i]) }
}

// Lays out a route that takes over from some earlier ones. It runs the way that suits the first of
// them. Each of the others keeps its numbers if they fit, and otherwise its homes are left out.
pub fn carry_over(route: [Step], forerunners: [Layout]) -> Layout {
  proved require routes.is_walk(route)
  claim is_same_road(result.route, route) and routes.is_same_line(result.route, route)
  claim if forerunners.size > 0 and extends(route, forerunners[0].route) {
    every home in forerunners[0].homes { result.homes.has(home) }
  }

  senior = forerunners.first() else return Layout(route)
  is_forward =
    senior.homes.all(home => route.has(home.frontage) or not covers(route, home.frontage))
  var layout = Layout(if is_forward { route.list() } else { routes.reversed(route) })
  layout.take_in(senior)
  spec first = layout
  for junior in forerunners[1..] {
    invariant layout.route == first.route and every home in first.homes { layout.homes.has(home) }

    has_clash = junior.homes.any(home => covers(route, home.frontage) and layout.has_number(home))
    if not has_clash { layout.take_in(junior) }
  }

  layout
}

fn Layout.has_number(self, home: Home) -> Bool { @homes.any(other => other.number == home.number) }

fn Layout.take_in(edit self, other: Layout) {
  claim @route == old @route and every home in old @homes { @homes.has(home) }
  claim if (old @homes).is_empty() {
    every home in other.homes {
      if @route.has(home.frontage) { @homes.has(home) }
    }
  }

  for at, home in other.homes {
    invariant every kept in @homes { (old @homes).has(kept) or other.homes[..at].has(kept) }
    invariant if (old @homes).is_empty() {
      every done in other.homes[..at] {
        if @route.has(done.frontage) { @homes.has(done) }
      }
    }

    @keep(home)
  }
}

// Adds a home that already has a number, if it faces this route and the number is free.
fn Layout.keep(edit self, home: Home) {
  if @route.has(home.frontage) and not @has_number(home) { @homes.push(home) }
}

// A house that's waiting for a number, and the segment that it faces.
pub data Applicant { plot: Tile, road: Step }

// Gives a number to each applicant that faces this route.
pub fn Layout.welcoming(self, applicants: [Applicant]) -> Layout {
  claim result.route == @route and every home in @homes { result.homes.has(home) }

  var layout = self
  for applicant in applicants {
    layout.number(applicant.plot, applicant.road)
    layout.number(applicant.plot, applicant.road.reversed())
  }

  layout
}

fn Layout.number(edit self, plot: Tile, frontage: Step) {
  claim @route == old @route and every home in old @homes { @homes.has(home) }

  if @route.has(frontage) and borders(frontage, plot) {
    @homes.push(numbering.new_home(plot, frontage, @route, @homes))
  }
}

// A gate is often where two segments meet. If one has been dug up, the home now faces the other.
// A home that has lost its house, or has nothing left to face, is left out.
//
// A new road can straighten a bend, and so part its two legs. The corner house then goes with the
// leg whose street carries on past it, and faces the new road once that's in its route.
pub fn Layout.refaced(self, land: Ground, pairs: Pairs) -> Layout {
  proved require routes.is_symmetric(pairs)

  var kept = List<Home>()
  for home in @homes {
    if land.pieces.get(home.plot) != :house { continue }
    kept.push(facing_its_road(home, @route, land, pairs) else continue)
  }

  Layout { route: @route, homes: kept }
}

pub fn Layout.with_only(self, is_kept: fn(Home) -> Bool) -> Layout {
  Layout { route: @route, homes: @homes.filter(is_kept) }
}

fn facing_its_road(home: Home, route: [Step], land: Ground, pairs: Pairs) -> Home? {
  proved require routes.is_symmetric(pairs)
  claim if result is some(now) {
    now.plot == home.plot and now.number == home.number and (now == home or route.has(now.frontage))
  }

  (plot, frontage) = (home.plot, home.frontage)
  if land.are_joined(frontage.from, frontage.to) and is_frontage(frontage, plot, pairs) {
    return home
  }

  choices = route.filter(step => could_face(home, step, land, pairs))

  // A leg that only leads to the home's road is the last resort.
  best =
    choices.min_by(step => (not is_frontage(step, plot, pairs), Int(homes.standing(step, plot))))
  Home(plot, try best, home.number)
}

fn could_face(home: Home, step: Step, land: Ground, pairs: Pairs) -> Bool {
  proved require routes.is_symmetric(pairs)
  claim result == is_open_to(home, step, land.roads, pairs)
  claim if result { borders(step, home.plot) }

  frontage_by(step, home.plot, pairs) is not none
    and is_on_left(step, home.plot) == home.number.is_odd()
    and land.are_joined(step.from, step.to)
}

// The step is still a road, leads to the home, and has it on the right side for its number.
pub spec fn is_open_to(home: Home, step: Step, roads: [Step], pairs: Pairs) -> Bool {
  covers(roads, step)
    and homes.leads_to(step, home.plot, pairs)
    and is_on_left(step, home.plot) == home.number.is_odd()
}
