part of addressing

// The survey asks the pairs where a street goes, and that's where its route does go.
pub proof fn passing_is_serving(
  route: [Step],
  step: Step,
  plot: Tile,
  pairs: Pairs,
  roads: [Step],
) {
  require junctions.pair_off(pairs, roads)
    and routes.is_walk(route)
    and routes.is_traced(route, pairs)
  require route.has(step) and every own in route { covers(roads, own) }
  claim passes(route, step, plot) == serves(step, plot, pairs)

  homes.sides_agree_with_the_compass(step, plot)

  // A pair at either end of the step is a turn of the route.
  if pairs.get(step.reversed()) is some(next) {
    routes.takes_its_pairs(route, step, next, pairs, roads)
  }

  if pairs.get(step) is some(arm) {
    routes.takes_its_pairs(route, arm.reversed(), step, pairs, roads)
    prove if homes.bends_round(step, plot, pairs) { goes_round(route, step, plot) }
  }

  prove every other: Step {
    if goes_from(route, step, other) and compass.is_outside_corner(step.reversed(), other, plot) {
      homes.bends_round(step.reversed(), plot, pairs)
    }
  } by {
    junctions.bends_are_angles(step.reversed(), other)

    // And each right-angle turn of the route is a pair.
    routes.turns_by_pairs(route, step, other, pairs, roads)
  }

  prove every other: Step {
    if goes_from(route, other, step) and compass.is_outside_corner(other.reversed(), step, plot) {
      homes.bends_round(step, plot, pairs)
    }
  } by {
    junctions.bends_are_angles(other.reversed(), step)
    routes.turns_by_pairs(route, other, step, pairs, roads)
  }
}
