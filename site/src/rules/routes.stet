// Traces the roads into routes, each of which becomes a street.
import ./grid { Step, Tile }
import ./junctions { Pairs }

part proofs/routes

// The steps from one end of a street to the other.
pub type Route = List<Step>

// A segment of road is the same segment whichever way it's traveled.
pub fn covers(route: [Step], segment: Step) -> Bool {
  route.has(segment) or route.has(segment.reversed())
}

pub fn is_ring(route: [Step]) -> Bool { route[0].from == route[route.size - 1].to }

pub spec fn touches(route: [Step], tile: Tile) -> Bool {
  any step in route { step.from == tile or step.to == tile }
}

// The route is unbroken, and goes over no segment twice.
pub spec fn is_walk(route: [Step]) -> Bool {
  route.size > 0
    and every i in 1..route.size { route[i - 1].to == route[i].from }
    and every j in 0..route.size {
      every i in 0..j { route[i] != route[j] and route[i] != route[j].reversed() }
    }
}

// The route only ever goes from an arm to its partner.
pub spec fn follows(route: [Step], pairs: Pairs) -> Bool {
  every i in 1..route.size { pairs.get(route[i - 1].reversed()) == route[i] }
}

// The route never stops short, so it has both arms of a pair or neither.
pub spec fn is_whole(route: [Step], pairs: Pairs) -> Bool {
  every arm, partner in pairs { covers(route, arm) == covers(route, partner) }
}

// The route goes through each junction just as its arms are paired.
pub spec fn is_traced(route: [Step], pairs: Pairs) -> Bool {
  follows(route, pairs) and is_whole(route, pairs)
}

// The route takes `next` straight after `step`. A ring's first step comes after its last.
pub spec fn goes_from(route: [Step], step: Step, next: Step) -> Bool {
  (any i in 1..route.size { route[i - 1] == step and route[i] == next })
    or (route.last() == step and route.first() == next and step.to == next.from)
}

// The two are the same, or one is the other from end to start.
pub spec fn is_same_line(a: [Step], b: [Step]) -> Bool {
  a == b or (a.size == b.size and every i in 0..b.size { a[i] == b[b.size - 1 - i].reversed() })
}

pub spec fn are_apart(a: [Step], b: [Step]) -> Bool {
  every step in a { not covers(b, step) }
}

// Each route runs the way that its oldest segment was drawn.
pub fn trace(roads: [Step], pairs: Pairs) -> List<Route> {
  proved require junctions.pair_off(pairs, roads)

  // Every segment is in exactly one route, and the routes have nothing else.
  claim every road in roads {
    any route in result { covers(route, road) }
  }

  claim every j in 0..result.size {
    every i in 0..j { are_apart(result[j], result[i]) }
  }

  claim every route in result {
    is_walk(route) and every step in route { covers(roads, step) }
  }

  claim every route in result { is_traced(route, pairs) }

  var routes = List<Route>(), traced = Set<Step>()
  for at, road in roads {
    invariant every step in traced {
      any route in routes { route.has(step) }
    }

    invariant every route in routes {
      every step in route { traced.has(step) }
    }

    invariant every done in roads[..at] { traced.has(done) or traced.has(done.reversed()) }
    invariant every j in 0..routes.size {
      every i in 0..j { are_apart(routes[j], routes[i]) }
    }

    invariant every route in routes {
      is_walk(route) and every step in route { covers(roads, step) }
    }

    invariant every route in routes { follows(route, pairs) and is_whole(route, pairs) }

    if traced.has(road) or traced.has(road.reversed()) { continue }
    route = route_through(road, pairs)
    prove every earlier in routes { are_apart(route, earlier) } by {
      stays_apart(route, earlier, road, pairs)
    }

    traced.extend(route)
    routes.push(route)
  }

  routes
}

pub spec fn is_symmetric(pairs: Pairs) -> Bool {
  every arm, partner in pairs { arm.from == partner.from and pairs.get(partner) == arm }
}

fn route_through(road: Step, pairs: Pairs) -> Route {
  proved require is_symmetric(pairs)
  claim result.has(road) and is_walk(result) and follows(result, pairs) and is_whole(result, pairs)
  claim every step in result {
    step == road or pairs.has(step) or pairs.has(step.reversed())
  }

  behind = continued([road.reversed()], pairs)
  start = reversed(behind)
  proof reversing_follows(behind, start, pairs)
  route = continued(start, pairs)
  prove route[start.size - 1] == road
  prove every step in start { route.has(step) }
  prove stops_at(start, route[0], pairs)
  proof ends_make_whole(route, pairs)
  proof steps_are_paired(route, pairs)
  route
}

spec fn stops_at(route: [Step], arm: Step, pairs: Pairs) -> Bool {
  if pairs.get(arm) is some(next) { covers(route, next) }
}

// Follows the road until it ends, or comes round to where it began.
fn continued(start: [Step], pairs: Pairs) -> Route {
  proved require is_symmetric(pairs) and is_walk(start) and follows(start, pairs)
  claim is_walk(result) and follows(result, pairs)
  claim result.size >= start.size and every i in 0..start.size { result[i] == start[i] }
  claim stops_at(result, result[result.size - 1].reversed(), pairs)

  var route = start.list()
  loop {
    invariant is_walk(route) and follows(route, pairs)
    invariant route.size >= start.size and every i in 0..start.size { route[i] == start[i] }

    next = pairs.get(route[route.size - 1].reversed()) else return route
    if covers(route, next) { return route }
    route.push(next)
  }
}

pub fn reversed(route: [Step]) -> Route {
  claim result.size == route.size
  claim every i in 0..route.size { result[i] == route[route.size - 1 - i].reversed() }
  claim every step: Step { result.has(step) == route.has(step.reversed()) }
  claim if is_walk(route) { is_walk(result) }

  route.reversed().map(step => step.reversed())
}

// The tiles that a route passes, from its start to its end.
pub fn tiles(route: [Step]) -> List<Tile> { [route[0].from] + route.map(step => step.to) }
