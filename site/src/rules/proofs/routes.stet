part of routes

proof fn reversing_follows(route: [Step], back: [Step], pairs: Pairs) {
  require is_symmetric(pairs) and follows(route, pairs) and back.size == route.size
  require every i in 0..route.size { back[i] == route[route.size - 1 - i].reversed() }
  claim follows(back, pairs)
}

// A route that follows the pairs can only stop short at one of its ends.
proof fn ends_make_whole(route: [Step], pairs: Pairs) {
  require is_symmetric(pairs) and route.size > 0 and follows(route, pairs)
  require stops_at(route, route[0], pairs)
  require stops_at(route, route[route.size - 1].reversed(), pairs)
  claim is_whole(route, pairs)

  prove every i in 0..route.size { stops_at(route, route[i], pairs) } by {
    if i > 0 { prove pairs.get(route[i - 1].reversed()) == route[i] }
  }

  prove every i in 0..route.size { stops_at(route, route[i].reversed(), pairs) } by {
    if i + 1 < route.size { prove pairs.get(route[i].reversed()) == route[i + 1] }
  }
}

// A route that has one segment outside a whole route can never get into it.
proof fn stays_apart(route: [Step], whole: [Step], road: Step, pairs: Pairs) {
  require follows(route, pairs) and is_whole(whole, pairs)
  require route.has(road) and not covers(whole, road)
  claim are_apart(route, whole)

  prove every i in 0..route.size { covers(whole, route[i]) == covers(whole, route[0]) }
}

proof fn steps_are_paired(route: [Step], pairs: Pairs) {
  require is_symmetric(pairs) and follows(route, pairs)
  claim every step in route {
    route.size == 1 or pairs.has(step) or pairs.has(step.reversed())
  }
}
