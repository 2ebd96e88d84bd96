part of streets

pub proof fn tracing_goes_straightest(all: [Street], pairs: Pairs, roads: [Step]) {
  require junctions.pair_off(pairs, roads) and share_out(all, roads) and are_traced(all, pairs)
  claim go_straightest(all, roads)

  prove every a: Step {
    every b: Step {
      if covers(roads, a) and covers(roads, b) and a.from == b.from and compass.bend(a, b) <= 2 {
        go_through(all, a, compass.bend(a, b)) or go_through(all, b, compass.bend(a, b))
      }
    }
  } by {
    junctions.bends_are_angles(a, b)
    pairs_go_through(all, a, compass.bend(a, b), pairs, roads)
    pairs_go_through(all, b, compass.bend(a, b), pairs, roads)
  }

  prove every street in all {
    every i in 1..street.layout.route.size {
      compass.bend(street.layout.route[i - 1].reversed(), street.layout.route[i]) <= 2
    }
  } by {
    spec route = street.layout.route
    prove pairs.get(route[i - 1].reversed()) == route[i]
    junctions.bends_are_angles(route[i - 1].reversed(), route[i])
  }

  unfold go_straightest(all, roads)
}

proof fn pairs_go_through(all: [Street], arm: Step, limit: Int, pairs: Pairs, roads: [Step]) {
  require junctions.pair_off(pairs, roads) and share_out(all, roads) and are_traced(all, pairs)
  claim if pairs.get(arm) is some(partner) and junctions.bend(arm, partner) <= limit {
    go_through(all, arm, limit)
  }

  if pairs.get(arm) is some(partner) {
    junctions.bends_are_angles(arm, partner)
    prove any street in all { covers(street.layout.route, arm) }
    if all.first_where(street => covers(street.layout.route, arm)) is some(street) {
      spec route = street.layout.route
      if route.has(arm) {
        routes.takes_its_pairs(route, partner.reversed(), arm, pairs, roads)
      } else {
        routes.takes_its_pairs(route, arm.reversed(), partner, pairs, roads)
      }
    }
  }
}
