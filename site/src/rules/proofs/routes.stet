part of routes

proof fn reversing_follows(route: [Step], back: [Step], pairs: Pairs) {
  require is_symmetric(pairs) and follows(route, pairs) and back.size == route.size
  require every i in 0..route.size { back[i] == route[route.size - 1 - i].reversed() }
  claim follows(back, pairs)
}

// A route that follows the pairs can only stop short at one of its ends.
proof fn ends_make_whole(route: [Step], pairs: Pairs) {
  require is_symmetric(pairs) and route.size > 0 and follows(route, pairs)
  require stops_at(route, route[0], pairs)
  require stops_at(route, route[route.size - 1].reversed(), pairs)
  claim is_whole(route, pairs)

  prove every i in 0..route.size { stops_at(route, route[i], pairs) } by {
    if i > 0 { prove pairs.get(route[i - 1].reversed()) == route[i] }
  }

  prove every i in 0..route.size { stops_at(route, route[i].reversed(), pairs) } by {
    if i + 1 < route.size { prove pairs.get(route[i].reversed()) == route[i + 1] }
  }
}

// A route that has one segment outside a whole route can never get into it.
pub proof fn stays_apart(route: [Step], whole: [Step], road: Step, pairs: Pairs) {
  require follows(route, pairs) and is_whole(whole, pairs)
  require route.has(road) and not covers(whole, road)
  claim are_apart(route, whole)

  prove every i in 0..route.size { covers(whole, route[i]) == covers(whole, route[0]) }
}

proof fn steps_are_paired(route: [Step], pairs: Pairs) {
  require is_symmetric(pairs) and follows(route, pairs)
  claim every step in route {
    route.size == 1 or pairs.has(step) or pairs.has(step.reversed())
  }
}

pub proof fn still_traced(route: [Step], turned: [Step], pairs: Pairs) {
  require is_symmetric(pairs) and is_traced(route, pairs) and is_same_line(turned, route)
  claim is_traced(turned, pairs)

  if turned != route {
    reversing_follows(route, turned, pairs)
    prove every i in 0..route.size { turned[route.size - 1 - i] == route[i].reversed() }
    prove every step: Step { turned.has(step) == route.has(step.reversed()) }
  }
}

// Only a ring's two ends can be a pair without being next to each other in the list.
proof fn ends_only_pair_up(route: [Step], pairs: Pairs) {
  require is_symmetric(pairs) and is_walk(route) and is_traced(route, pairs)
  require every arm, partner in pairs { arm != partner }
  claim if pairs.get(route[route.size - 1].reversed()) is some(next) { next == route[0] }
  claim if pairs.get(route[0]) is some(arm) { arm == route[route.size - 1].reversed() }

  spec last = route.size - 1
  prove every i in 1..route.size { pairs.get(route[i]) == route[i - 1].reversed() }
  prove every i in 0..last { pairs.get(route[i].reversed()) == route[i + 1] }
  if pairs.get(route[last].reversed()) is some(next) {
    prove covers(route, next)
    prove every i in 1..route.size { route[i] != next }
    prove every i in 0..route.size { route[i] != next.reversed() }
  }

  if pairs.get(route[0]) is some(arm) {
    prove every i in 0..last { route[i] != arm.reversed() }
  }
}

// A route that has either arm of a pair goes straight from the one to the other.
pub proof fn takes_its_pairs(route: [Step], step: Step, next: Step, pairs: Pairs, roads: [Step]) {
  require junctions.pair_off(pairs, roads) and is_walk(route) and is_traced(route, pairs)
  require pairs.get(step.reversed()) == next and (route.has(step) or route.has(next))
  claim goes_from(route, step, next) and route.has(step) and route.has(next)

  prove every arm, partner in pairs { arm != partner } by { junctions.bends_are_angles(arm, arm) }

  ends_only_pair_up(route, pairs)
  if route.find(step) is some(i) {
    if i + 1 < route.size { prove route[i + 1] == next }
  } else {
    if route.find(next) is some(i) {
      if i > 0 { prove route[i - 1] == step }
    }
  }
}

// Each turn that a route takes is a pair, unless it's a hairpin where its two ends meet.
pub proof fn turns_by_pairs(route: [Step], step: Step, next: Step, pairs: Pairs, roads: [Step]) {
  require junctions.pair_off(pairs, roads) and is_walk(route) and is_traced(route, pairs)
  require every own in route { covers(roads, own) }
  require goes_from(route, step, next) and junctions.bend(step.reversed(), next) <= 2
  claim pairs.get(step.reversed()) == next

  ends_only_pair_up(route, pairs)
  if route.last() == step and route.first() == next and step.to == next.from {
    prove covers(roads, step.reversed()) and covers(roads, next)
    prove pairs.has(step.reversed()) or pairs.has(next)
  }
}

// A traced route that has the first step of another has all of it, one way round or the other.
pub proof fn one_step_brings_the_rest(route: [Step], longer: [Step], pairs: Pairs, roads: [Step]) {
  require junctions.pair_off(pairs, roads) and route.size > 0 and follows(route, pairs)
  require is_walk(longer) and is_traced(longer, pairs) and covers(longer, route[0])
  claim (every step in route { longer.has(step) })
    or every step in route { longer.has(step.reversed()) }

  prove every i in 1..route.size {
    if longer.has(route[i - 1]) { longer.has(route[i]) }
  } by {
    takes_its_pairs(longer, route[i - 1], route[i], pairs, roads)
  }

  prove every i in 1..route.size {
    if longer.has(route[i - 1].reversed()) { longer.has(route[i].reversed()) }
  } by {
    prove pairs.get(route[i - 1].reversed()) == route[i]
    takes_its_pairs(longer, route[i].reversed(), route[i - 1].reversed(), pairs, roads)
  }
}
