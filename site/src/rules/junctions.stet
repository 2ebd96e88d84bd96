// Decides which stretches of road continue into which.
//
// An arm is a step that leads out of a tile along a road. At each tile the arms are paired off,
// straightest first, and a street that comes in by one arm goes out by its partner.
import ./compass
import ./grid { Step }
import ./routes { covers }

part proofs/junctions

// A street may turn through a right angle. At a sharper corner, it ends.
const sharpest_bend = 2

pub type Pairs = Map<Step, Step>

// How far a traveler turns who comes in by one arm and leaves by the other, in eighths of a circle.
pub fn bend(arm: Step, other: Step) -> Int { 4 - arm.turn_to(other).abs() }

pub proof fn bends_are_angles(a: Step, b: Step) {
  claim bend(a, b) == compass.bend(a, b)
  claim bend(a, b) == bend(b, a) and 0 <= bend(a, b) and bend(a, a) == 4
  claim (bend(a, b) == 0) == (a.dx() == -b.dx() and a.dy() == -b.dy())
}

// Each segment is an arm of the tiles at both its ends.
pub fn arms_of(roads: [Step]) -> List<Step> {
  claim every arm: Step {
    result.has(arm) == (roads.has(arm) or roads.has(arm.reversed()))
  }

  claim result.size == 2 * roads.size and every i in 0..roads.size {
    result[2 * i] == roads[i] and result[2 * i + 1] == roads[i].reversed()
  }

  roads.flat_map(road => [road, road.reversed()])
}

// Each pair is two different arms of one tile, which are each other's partners.
pub spec fn are_mutual(pairs: Pairs, arms: [Step]) -> Bool {
  every arm, partner in pairs {
    arms.has(arm) and arm != partner and arm.from == partner.from and pairs.get(partner) == arm
  }
}

spec fn continues_within(pairs: Pairs, arm: Step, limit: Int) -> Bool {
  pairs.get(arm) is some(partner) and bend(arm, partner) <= limit
}

// Two arms of a tile, which bend by `limit` or less, are never passed over for something less
// straight. So at least one of them continues by a pair that's as straight as theirs would be.
spec fn is_settled(pairs: Pairs, a: Step, b: Step, limit: Int) -> Bool {
  if a.from == b.from and bend(a, b) <= limit {
    continues_within(pairs, a, bend(a, b)) or continues_within(pairs, b, bend(a, b))
  }
}

pub spec fn are_straightest(pairs: Pairs, arms: [Step], limit: Int) -> Bool {
  every a in arms {
    every b in arms { is_settled(pairs, a, b, limit) }
  }
}

// If an arm continues into the newer of two that are equally straight, the older wasn't free. It
// continues too, at least as straight.
pub spec fn favor_the_older(pairs: Pairs, arms: [Step]) -> Bool {
  opaque
  every arm, partner in pairs {
    every i in 0..arms.size {
      if arms[i].from == arm.from and bend(arm, arms[i]) == bend(arm, partner) {
        arms[..i].has(partner) or continues_within(pairs, arms[i], bend(arm, partner))
      }
    }
  }
}

// The arms are oldest first, and older ones win ties. So a new road only takes a street's place at
// a junction by being straighter.
pub fn pair_up(arms: [Step]) -> Pairs {
  claim are_mutual(result, arms)
  claim are_straightest(result, arms, 2)
  claim every arm, partner in result { bend(arm, partner) <= 2 }
  claim favor_the_older(result, arms)

  prove every a: Step {
    every b: Step {
      bend(a, b) == bend(b, a) and 0 <= bend(a, b) and bend(a, a) == 4
    }
  } by {
    bends_are_angles(a, b)
  }

  by_tile = arms.group_by(arm => arm.from)
  prove every arm in arms { by_tile.has(arm.from) and by_tile[arm.from].has(arm) }
  prove every tile, group in by_tile {
    every arm in group { arm.from == tile and arms.has(arm) }
  }

  var pairs = Pairs()
  prove favor_the_older(pairs, arms)
  for limit in 0..sharpest_bend + 1 {
    invariant are_mutual(pairs, arms) and are_straightest(pairs, arms, limit - 1)
    invariant every a, b in pairs { bend(a, b) < limit }
    invariant favor_the_older(pairs, arms)

    for at, arm in arms {
      invariant are_mutual(pairs, arms) and are_straightest(pairs, arms, limit - 1)
      invariant every a, b in pairs { bend(a, b) <= limit }
      invariant favor_the_older(pairs, arms)
      invariant every a in arms[..at] {
        every b in arms { is_settled(pairs, a, b, limit) }
      }

      if pairs.has(arm) { continue }
      found =
        by_tile[arm.from].first_where(other => not pairs.has(other) and bend(arm, other) == limit)
      partner = found else continue
      spec earlier = pairs
      proof a_group_is_in_order(arms, arm, partner, pairs, limit)
      pairs[arm] = partner
      pairs[partner] = arm
      proof still_favor_the_older(earlier, pairs, arms, at, partner, limit)
    }
  }

  pairs
}

// How every junction of these roads is paired.
pub fn pairs_of(roads: [Step]) -> Pairs {
  claim pair_off(result, roads) and favor_the_older(result, arms_of(roads))

  pair_up(arms_of(roads))
}

// What `pair_up` claims, in terms of the roads.
pub spec fn pair_off(pairs: Pairs, roads: [Step]) -> Bool {
  (every arm, partner in pairs {
    covers(roads, arm)
      and arm.from == partner.from
      and pairs.get(partner) == arm
      and bend(arm, partner) <= 2
  })
    and every a: Step {
      every b: Step {
        if covers(roads, a) and covers(roads, b) { is_settled(pairs, a, b, 2) }
      }
    }
}
