part of keeping

// A road that's straighter than a bend's other leg goes on past the corner plot, or else onto it.
proof fn straighter_roads_pass_the_corner(arm: Step, other: Step, partner: Step, plot: Tile) {
  require compass.is_outside_corner(arm, other, plot)
  require partner.from == arm.from and partner.to != plot and compass.bend(arm, partner) <= 2
  claim partner == other
    or (compass.bend(arm, partner) == 2 and compass.bend(partner, other) == 0)
    or homes.goes_on_past(arm.reversed(), partner, plot)
}

proof fn a_continuing_leg_leads_to_its_corner(
  arm: Step,
  other: Step,
  plot: Tile,
  pairs: Pairs,
  roads: [Step],
) {
  require junctions.pair_off(pairs, roads) and covers(roads, arm) and covers(roads, other)
  require compass.is_outside_corner(arm, other, plot) and not routes.touches(roads, plot)
  claim if pairs.has(arm) { homes.leads_to(arm, plot, pairs) }

  if pairs.get(arm) is some(partner) {
    prove pairs.get(partner) == arm and covers(roads, partner) and partner.to != plot
    junctions.bends_are_angles(arm, partner)
    junctions.bends_are_angles(partner, other)
    straighter_roads_pass_the_corner(arm, other, partner, plot)
    if compass.bend(arm, partner) == 2 and compass.bend(partner, other) == 0 {
      junctions.opposite_arms_pair_up(partner, other, pairs, roads)
    }
  }
}

// However a bend's legs come to be paired, one of them still leads to the house on its corner.
pub proof fn the_spared_have_a_road(home: Home, own: Layout, land: Ground, pairs: Pairs) {
  require junctions.pair_off(pairs, land.roads) and is_spared(home, own, land)
  claim land.pieces.get(home.plot) == :house
  claim any step in own.route { layouts.is_open_to(home, step, land.roads, pairs) }

  spec plot = home.plot
  spec roads = land.roads
  prove not routes.touches(roads, plot)
  prove every step in own.route {
    if covers(roads, step)
        and compass.is_left(step, plot) == home.number.is_odd()
        and compass.is_abreast(step, plot) {
      layouts.is_open_to(home, step, roads, pairs)
    }
  } by {
    homes.sides_agree_with_the_compass(step, plot)
  }

  prove every step in own.route {
    every next in own.route {
      if covers(roads, step)
          and covers(roads, next)
          and compass.is_left(step, plot) == home.number.is_odd()
          and compass.is_outside_corner(step.reversed(), next, plot) {
        layouts.is_open_to(home, step, roads, pairs) or layouts.is_open_to(home, next, roads, pairs)
      }
    }
  } by {
    homes.sides_agree_with_the_compass(step, plot)
    homes.sides_agree_with_the_compass(next, plot)
    a_leg_leads_to_the_corner(step, next, plot, pairs, roads)
  }
}

proof fn a_leg_leads_to_the_corner(
  step: Step,
  next: Step,
  plot: Tile,
  pairs: Pairs,
  roads: [Step],
) {
  require junctions.pair_off(pairs, roads) and covers(roads, step) and covers(roads, next)
  require compass.is_outside_corner(step.reversed(), next, plot) and not routes.touches(roads, plot)
  claim homes.leads_to(step, plot, pairs) or homes.leads_to(next, plot, pairs)

  junctions.bends_are_angles(step.reversed(), next)
  prove pairs.has(step.reversed()) or pairs.has(next)

  // Whichever leg it is that continues, it leads to the corner.
  a_continuing_leg_leads_to_its_corner(step.reversed(), next, plot, pairs, roads)
  a_continuing_leg_leads_to_its_corner(next, step.reversed(), plot, pairs, roads)
  homes.serving_goes_both_ways(step, plot, pairs)
}

// The clashes of a refaced home, whose road is just the step that it faces, are the old home's too.
proof fn clashes_from_before_refacing(
  route: [Step],
  was: Home,
  now: Home,
  own: Layout,
  refaced: Layout,
  rival: Layout,
  refaced_rival: Layout,
  roads: [Step],
) {
  require layouts.is_refacing(refaced, own, roads)
    and layouts.is_refacing(refaced_rival, rival, roads)
  require refaced.homes.has(now) and layouts.becomes(was, now, roads)
  require if own == rival { refaced == refaced_rival }
  require layouts.is_in_the_way(route, now, refaced, refaced_rival)
  claim clashes(route, was, own, rival, roads)

  prove own.route.has(now.frontage)
  prove every a in refaced.homes {
    any first in own.homes {
      first.number == a.number and own.route.has(a.frontage) and may_face(first, a.frontage, roads)
    }
  }

  prove every b in refaced_rival.homes {
    any first in rival.homes {
      first.number == b.number
        and rival.route.has(b.frontage)
        and may_face(first, b.frontage, roads)
    }
  }
}

// Each home either comes to its heir, or else has a rival in its way there.
pub spec fn are_handed_on(before: [Layout], heirs: [Layout], roads: [Step], origin: Tile?) -> Bool {
  every own in before {
    every home in own.homes {
      if covers(roads, home.frontage) {
        any heir in heirs { is_handed_on(home, own, heir, before, origin) }
      }
    }
  }
}

pub spec fn is_handed_on(
  home: Home,
  own: Layout,
  heir: Layout,
  before: [Layout],
  origin: Tile?,
) -> Bool {
  heir.homes.has(home) or any rival in before {
    may_outrank(rival, own, origin) and layouts.is_in_the_way(heir.route, home, own, rival)
  }
}

pub spec fn are_refaced(later: [Layout], all: [Layout], land: Ground, pairs: Pairs) -> Bool {
  later.size == all.size
    and (every i in 0..all.size {
      layouts.is_refacing(later[i], all[i], land.roads)
        and layouts.keeps_all_it_can(later[i], all[i], land, pairs)
    })
    and every i in 0..all.size {
      every j in 0..all.size {
        if all[i] == all[j] { later[i] == later[j] }
      }
    }
}

pub spec fn are_added_to(later: [Layout], all: [Layout]) -> Bool {
  later.size == all.size and every i in 0..all.size {
    later[i].route == all[i].route and every home in all[i].homes { later[i].homes.has(home) }
  }
}

// Follows each home through the survey: it's refaced, handed on, refaced again and given neighbors.
pub proof fn through_the_survey(
  before: [Layout],
  earlier: [Layout],
  heirs: [Layout],
  settled: [Layout],
  laid: [Layout],
  land: Ground,
  pairs: Pairs,
  origin: Tile?,
) {
  require junctions.pair_off(pairs, land.roads) and are_refaced(earlier, before, land, pairs)
  require are_handed_on(earlier, heirs, land.roads, origin)
  require are_refaced(settled, heirs, land, pairs) and are_added_to(laid, settled)
  claim lose_only_by_clashes(before, laid, land, origin)

  prove every i in 0..before.size {
    every home in before[i].homes {
      if is_spared(home, before[i], land) {
        is_accounted_for(home, before[i], before, laid, land.roads, origin)
      }
    }
  } by {
    the_spared_have_a_road(home, before[i], land, pairs)
    prove any now in earlier[i].homes {
      layouts.becomes(home, now, land.roads)
        and layouts.is_open_to(now, now.frontage, land.roads, pairs)
    }

    if earlier[i].homes.first_where(
      now => layouts.becomes(home, now, land.roads)
        and layouts.is_open_to(now, now.frontage, land.roads, pairs)
    ) is some(now) {
      prove earlier.has(earlier[i]) and earlier[i].homes.has(now)
      prove any heir in heirs { is_handed_on(now, earlier[i], heir, earlier, origin) }
      if heirs.find_where(heir => is_handed_on(now, earlier[i], heir, earlier, origin)) is some(k) {
        if heirs[k].homes.has(now) {
          what_is_handed_on_is_kept(
            home,
            now,
            before[i],
            heirs[k],
            settled[k],
            laid[k],
            land,
            pairs,
          )
        } else {
          if earlier.find_where(
            rival => may_outrank(rival, earlier[i], origin)
              and layouts.is_in_the_way(heirs[k].route, now, earlier[i], rival)
          ) is some(j) {
            clashes_from_before_refacing(
              laid[k].route,
              home,
              now,
              before[i],
              earlier[i],
              before[j],
              earlier[j],
              land.roads,
            )
            prove may_outrank(before[j], before[i], origin)
          }
        }
      }
    }
  }

  unfold lose_only_by_clashes(before, laid, land, origin)
}

proof fn what_is_handed_on_is_kept(
  was: Home,
  now: Home,
  own: Layout,
  heir: Layout,
  settled: Layout,
  laid: Layout,
  land: Ground,
  pairs: Pairs,
) {
  require layouts.becomes(was, now, land.roads)
    and own.route.has(now.frontage)
    and heir.homes.has(now)
  require land.pieces.get(now.plot) == :house
    and layouts.is_open_to(now, now.frontage, land.roads, pairs)
  require layouts.keeps_all_it_can(settled, heir, land, pairs)
  require laid.route == heir.route and every home in settled.homes { laid.homes.has(home) }
  claim has_kept(laid, was, own, land.roads)

  prove any last in settled.homes { layouts.becomes(now, last, land.roads) }
  prove every last in settled.homes {
    if layouts.becomes(now, last, land.roads) { layouts.becomes(was, last, land.roads) }
  }
}

pub proof fn the_passed_are_spared(home: Home, own: Layout, land: Ground) {
  require own.homes.has(home) and land.pieces.get(home.plot) == :house
  require addressing.passes(own.route, home.frontage, home.plot)
  require every step in own.route { covers(land.roads, step) }
  claim is_spared(home, own, land)

  homes.sides_agree_with_the_compass(home.frontage, home.plot)
  prove own.route.has(home.frontage)
  prove every other: Step {
    if routes.goes_from(own.route, other, home.frontage)
        and compass.is_outside_corner(other.reversed(), home.frontage, home.plot) {
      own.route.has(other) and compass.is_left(other, home.plot) == home.number.is_odd()
    }
  }

  unfold addressing.passes(own.route, home.frontage, home.plot)
}

// A street that's all there, and all one way round, can only clash with another that has homes.
pub proof fn clashes_need_a_rival(
  route: [Step],
  home: Home,
  own: Layout,
  rival: Layout,
  roads: [Step],
) {
  require routes.is_walk(route) and layouts.extends(route, own.route)
  require every step in rival.route { covers(roads, step) }
  require rival == own or not layouts.has_home_by(rival, route)
  claim not clashes(route, home, own, rival, roads)

  prove every step in route { not route.has(step.reversed()) }
  prove rival == own or every other in rival.homes { not is_by(route, other, rival, roads) }
}
