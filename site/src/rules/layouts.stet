// A route with its homes, and how those homes keep their numbers when the roads change.
import json { Json }

import ./grid { Step, Tile }
import ./ground { Ground }
import ./homes { Home, is_on_left, runs_past }
import ./numbering
import ./routes { Route, covers }

pub type Layout { pub readonly route: Route, pub readonly homes: List<Home> }
  // allow(slow-guard): The map limits how long a route can be.
  claim routes.is_walk(@route)
  // Every home takes its left and right from the one direction that the route runs in.
  // allow(slow-guard): The map limits how many homes there can be.
  claim every home in @homes { @route.has(home.frontage) }
  // No two homes have the same number.
  // allow(slow-guard): The map limits how many homes there can be.
  claim every j in 0..@homes.size {
    every i in 0..j { @homes[i].number != @homes[j].number }
  }

pub Layout is Json

pub fn Layout.new(take route: Route) -> Layout {
  proved require routes.is_walk(route)

  Layout { route, homes: [] }
}

// `longer` has the whole of `route`, whichever end it's read from.
pub spec fn extends(longer: [Step], route: [Step]) -> Bool {
  (every step in route { longer.has(step) }) or every step in route { longer.has(step.reversed()) }
}

// The two have the same steps, or else one is the other read backward.
pub spec fn is_same_road(a: [Step], b: [Step]) -> Bool {
  (every step: Step { a.has(step) == b.has(step) })
    or every step: Step { a.has(step) == b.has(step.reversed()) }
}

pub fn Layout.has_home_on(self, route: [Step]) -> Bool {
  @homes.any(home => covers(route, home.frontage))
}

// Lays out a route that takes over from some earlier ones. It runs the way that suits the first of
// them. Each of the others keeps its numbers if they fit, and otherwise its homes are left out.
pub fn carry_over(route: [Step], forerunners: [Layout]) -> Layout {
  proved require routes.is_walk(route)
  claim is_same_road(result.route, route)
  claim if forerunners.size > 0 and extends(route, forerunners[0].route) {
    every home in forerunners[0].homes { result.homes.has(home) }
  }

  senior = forerunners.first() else return Layout(route)
  is_forward =
    senior.homes.all(home => route.has(home.frontage) or not covers(route, home.frontage))
  var layout = Layout(if is_forward { route.list() } else { routes.reversed(route) })
  layout.take_in(senior)
  spec first = layout
  for junior in forerunners[1..] {
    invariant layout.route == first.route and every home in first.homes { layout.homes.has(home) }

    has_clash = junior.homes.any(home => covers(route, home.frontage) and layout.has_number(home))
    if not has_clash { layout.take_in(junior) }
  }

  layout
}

fn Layout.has_number(self, home: Home) -> Bool { @homes.any(other => other.number == home.number) }

fn Layout.take_in(edit self, other: Layout) {
  claim @route == old @route and every home in old @homes { @homes.has(home) }
  claim if (old @homes).is_empty() {
    every home in other.homes {
      if @route.has(home.frontage) { @homes.has(home) }
    }
  }

  for at, home in other.homes {
    invariant every kept in @homes { (old @homes).has(kept) or other.homes[..at].has(kept) }
    invariant if (old @homes).is_empty() {
      every done in other.homes[..at] {
        if @route.has(done.frontage) { @homes.has(done) }
      }
    }

    @keep(home)
  }
}

// Adds a home that already has a number, if it faces this route and the number is free.
fn Layout.keep(edit self, home: Home) {
  if @route.has(home.frontage) and not @has_number(home) { @homes.push(home) }
}

// A house that's waiting for a number, and the segment that it faces.
pub data Applicant { plot: Tile, road: Step }

// Gives a number to each applicant that faces this route.
pub fn Layout.welcoming(self, applicants: [Applicant]) -> Layout {
  claim result.route == @route and every home in @homes { result.homes.has(home) }

  var layout = self
  for applicant in applicants {
    layout.number(applicant.plot, applicant.road)
    layout.number(applicant.plot, applicant.road.reversed())
  }

  layout
}

fn Layout.number(edit self, plot: Tile, frontage: Step) {
  claim @route == old @route and every home in old @homes { @homes.has(home) }

  if @route.has(frontage) and runs_past(frontage, plot) {
    @homes.push(numbering.new_home(plot, frontage, @route, @homes))
  }
}

// A gate is often where two segments meet. If one has been dug up, the home now faces the other.
pub fn Layout.refaced(self, land: Ground) -> Layout {
  standing = @route.filter(step => land.are_joined(step.from, step.to))
  var layout = Layout(@route)
  for home in @homes {
    if land.pieces.get(home.plot) != :house { continue }
    if standing.has(home.frontage) {
      layout.keep(home)
    } else if homes.nearest_frontage(standing, home.plot) is some(step)
        and is_on_left(step, home.plot) == home.number.is_odd() {
      layout.keep(Home(home.plot, step, home.number))
    }
  }

  layout
}
