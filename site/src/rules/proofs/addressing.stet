part of addressing

// The survey asks the pairs where a street goes, and that's where its route does go.
pub proof fn passing_is_serving(
  route: [Step],
  step: Step,
  plot: Tile,
  pairs: Pairs,
  roads: [Step],
) {
  require junctions.pair_off(pairs, roads)
    and routes.is_walk(route)
    and routes.is_traced(route, pairs)
  require route.has(step) and every own in route { covers(roads, own) }
  claim passes(route, step, plot) == serves(step, plot, pairs)

  homes.sides_agree_with_the_compass(step, plot)

  // A pair at either end of the step is a turn of the route.
  if pairs.get(step.reversed()) is some(next) {
    routes.takes_its_pairs(route, step, next, pairs, roads)
  }

  if pairs.get(step) is some(arm) {
    routes.takes_its_pairs(route, arm.reversed(), step, pairs, roads)
    prove if homes.bends_round(step, plot, pairs) { goes_round(route, step, plot) }
  }

  prove every other: Step {
    if goes_from(route, step, other) and compass.is_outside_corner(step.reversed(), other, plot) {
      homes.bends_round(step.reversed(), plot, pairs)
    }
  } by {
    junctions.bends_are_angles(step.reversed(), other)

    // And each right-angle turn of the route is a pair.
    routes.turns_by_pairs(route, step, other, pairs, roads)
  }

  prove every other: Step {
    if goes_from(route, other, step) and compass.is_outside_corner(other.reversed(), step, plot) {
      homes.bends_round(step, plot, pairs)
    }
  } by {
    junctions.bends_are_angles(other.reversed(), step)
    routes.turns_by_pairs(route, other, step, pairs, roads)
  }
}

// Wherever the two routes have the same segment, either way round, they pass the same plots.
pub spec fn pass_alike(a: [Step], b: [Step]) -> Bool {
  every step in a {
    every other in b {
      every plot: Tile {
        if other == step or other == step.reversed() {
          passes(a, step, plot) == passes(b, other, plot)
        }
      }
    }
  }
}

pub proof fn passing_goes_both_ways(a: [Step], b: [Step], pairs: Pairs, roads: [Step]) {
  require junctions.pair_off(pairs, roads)
  require routes.is_walk(a) and routes.is_traced(a, pairs) and every own in a { covers(roads, own) }
  require routes.is_walk(b) and routes.is_traced(b, pairs) and every own in b { covers(roads, own) }
  claim pass_alike(a, b)

  prove every step in a {
    every other in b {
      every plot: Tile {
        if other == step or other == step.reversed() {
          passes(a, step, plot) == passes(b, other, plot)
        }
      }
    }
  } by {
    passing_is_serving(a, step, plot, pairs, roads)
    passing_is_serving(b, other, plot, pairs, roads)
    homes.serving_goes_both_ways(step, plot, pairs)
  }
}
