part of junctions

pub proof fn opposite_arms_pair_up(a: Step, b: Step, pairs: Pairs, roads: [Step]) {
  require pair_off(pairs, roads) and covers(roads, a) and covers(roads, b)
  require a.from == b.from and bend(a, b) == 0
  claim pairs.get(a) == b

  prove is_settled(pairs, a, b, 2)

  bends_are_angles(a, b)
  if pairs.get(a) is some(partner) { bends_are_angles(a, partner) }
  if pairs.get(b) is some(partner) { bends_are_angles(b, partner) }
}

// No arm that's older than `partner` is free and would suit `arm` as well.
spec fn is_oldest_choice(partner: Step, arm: Step, arms: [Step], pairs: Pairs, limit: Int) -> Bool {
  opaque
  every i in 0..arms.size {
    if arms[i].from == arm.from and not pairs.has(arms[i]) and bend(arm, arms[i]) == limit {
      arms[..i + 1].has(partner)
    }
  }
}

proof fn a_group_is_in_order(arms: [Step], arm: Step, partner: Step, pairs: Pairs, limit: Int) {
  require arms
      .filter(other => other.from == arm.from)
      .first_where(other => not pairs.has(other) and bend(arm, other) == limit)
    == partner
  claim is_oldest_choice(partner, arm, arms, pairs, limit)

  prove every i in 0..arms.size {
    if arms[i].from == arm.from and not pairs.has(arms[i]) and bend(arm, arms[i]) == limit {
      arms[..i + 1].has(partner)
    }
  }
}

proof fn still_favor_the_older(
  earlier: Pairs,
  pairs: Pairs,
  arms: [Step],
  at: Size,
  partner: Step,
  limit: Int,
) {
  require at < arms.size and favor_the_older(earlier, arms) and arms.has(partner)

  spec arm = arms[at]

  require not earlier.has(arm) and not earlier.has(partner) and arm.from == partner.from
  require bend(arm, partner) == limit and is_oldest_choice(partner, arm, arms, earlier, limit)
  require pairs.get(arm) == partner and pairs.get(partner) == arm
  require every other: Step {
    other == arm or other == partner or pairs.get(other) == earlier.get(other)
  }

  require every a, b in earlier { bend(a, b) <= limit }
  require every a in arms[..at] {
    every b in arms { is_settled(earlier, a, b, limit) }
  }

  claim favor_the_older(pairs, arms)

  bends_are_angles(arm, partner)
  prove every i in 0..arms.size {
    if arms[i].from == arm.from and bend(partner, arms[i]) == limit {
      arms[..i].has(arm) or continues_within(pairs, arms[i], limit)
    }
  } by {
    if i < at { prove is_settled(earlier, arms[i], partner, limit) }
  }

  prove every i in 0..arms.size {
    if arms[i].from == arm.from and bend(arm, arms[i]) == limit {
      arms[..i].has(partner) or continues_within(pairs, arms[i], limit)
    }
  }

  unfold favor_the_older(pairs, arms)
}
