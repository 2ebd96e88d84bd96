// When a home keeps its number, however the roads change. These are claims' words, and are never
// run.
import ./addressing
import ./compass
import ./grid { Step, Tile }
import ./ground { Ground }
import ./homes { Home }
import ./junctions { Pairs }
import ./layouts { Layout, may_face }
import ./routes { covers }

part proofs/keeping

// A home that the change has spared keeps its number, unless that clashes with another home in the
// street that now has its road. `origin` is where the stroke began.
pub spec fn lose_only_by_clashes(
  before: [Layout],
  after: [Layout],
  land: Ground,
  origin: Tile?,
) -> Bool {
  opaque
  every own in before {
    every home in own.homes {
      if is_spared(home, own, land) {
        is_accounted_for(home, own, before, after, land.roads, origin)
      }
    }
  }
}

pub spec fn is_accounted_for(
  home: Home,
  own: Layout,
  before: [Layout],
  after: [Layout],
  roads: [Step],
  origin: Tile?,
) -> Bool {
  any heir in after {
    has_kept(heir, home, own, roads) or any rival in before {
      may_outrank(rival, own, origin) and clashes(heir.route, home, own, rival, roads)
    }
  }
}

// The house still stands. On the side that its number is for, its street still has a segment that
// runs past it, or both legs of a bend round it, even if those now belong to other streets.
pub spec fn is_spared(home: Home, own: Layout, land: Ground) -> Bool {
  opaque
  land.pieces.get(home.plot) == :house and any step in own.route {
    covers(land.roads, step)
      and compass.is_left(step, home.plot) == home.number.is_odd()
      and (compass.is_abreast(step, home.plot) or any next in own.route {
        covers(land.roads, next) and compass.is_outside_corner(step.reversed(), next, home.plot)
      })
  }
}

pub spec fn has_kept(heir: Layout, home: Home, own: Layout, roads: [Step]) -> Bool {
  runs_with(heir.route, home, own, roads)
    and any now in heir.homes { layouts.becomes(home, now, roads) }
}

// The street that a stroke was drawn from only gives way to another that meets it there.
pub spec fn may_outrank(rival: Layout, own: Layout, origin: Tile?) -> Bool {
  if origin is some(start) and routes.touches(own.route, start) {
    routes.touches(rival.route, start)
  }
}

// There are two ways to clash. The route runs backward past the home and forward past one of the
// rival's, so that one of them would be on the wrong side. The rival may then be its own street,
// turned back on itself. Or else two different streets bring the same number to the route.
pub spec fn clashes(route: [Step], home: Home, own: Layout, rival: Layout, roads: [Step]) -> Bool {
  (runs_against(route, home, own, roads)
      and any other in rival.homes { runs_with(route, other, rival, roads) })
    or (rival != own
      and runs_with(route, home, own, roads)
      and share_a_number(route, own, rival, roads))
}

pub spec fn share_a_number(route: [Step], own: Layout, rival: Layout, roads: [Step]) -> Bool {
  any a in own.homes {
    any b in rival.homes {
      a.number == b.number and is_by(route, a, own, roads) and is_by(route, b, rival, roads)
    }
  }
}

// The route has the home's road, and takes it the way that the home's own street did.
pub spec fn runs_with(route: [Step], home: Home, own: Layout, roads: [Step]) -> Bool {
  any step in own.route { route.has(step) and may_face(home, step, roads) }
}

pub spec fn runs_against(route: [Step], home: Home, own: Layout, roads: [Step]) -> Bool {
  any step in own.route { route.has(step.reversed()) and may_face(home, step, roads) }
}

pub spec fn is_by(route: [Step], home: Home, own: Layout, roads: [Step]) -> Bool {
  runs_with(route, home, own, roads) or runs_against(route, home, own, roads)
}
