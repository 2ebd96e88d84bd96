// The survey's second job: to say which old street each layout carries on, and so give it an id and
// a name.
import ./ground { Ground }
import ./kinds
import ./layouts { Layout }
import ./names { Brief, Name }
import ./namesakes
import ./planning { Plan }
import ./routes
import ./streets { Street }

part proofs/succession

// New streets get ids from `first_id` up.
pub fn streets_for(plan: Plan, before: [Street], land: Ground, first_id: Int) -> List<Street> {
  claim streets.layouts_of(result) == plan.layouts and streets.have_different_ids(result)
  claim streets.have_different_names_as_typed(result)
  claim streets.have_different_caseless_names(result)
  claim if streets.are_apart(before) and streets.have_different_names_as_typed(before) {
    streets.keep_chosen_names(result, before)
  }

  laid = plan.layouts

  // A tie goes to the earlier street, as it does in the plan, so the id goes with the numbers.
  ranked = overlaps(laid, before).sorted_by(((now, then)) => (plan.precedence(now, then), then))
  ids = ids_for(match_up(ranked, laid.size), before, first_id)
  given = names_for(laid, ranked, before, land)
  found = List.filled_by(laid.size, i => Street {
    id: ids[i],
    name: given[i],
    layout: laid[i],
    has_fixed_direction: plan.has_fixed_direction(i),
  })

  proof if streets.are_apart(before) and streets.have_different_names_as_typed(before) {
    chosen_names_are_kept(found, before, laid, ranked, given)
  }

  found
}

// The positions of a layout and of an old street that has some of its road.
type Overlap = (Int, Int)

fn overlaps(laid: [Layout], before: [Street]) -> List<Overlap> {
  claim every overlap in result { is_overlap(overlap, laid, before) }
  claim if streets.are_apart(before) {
    every overlap: Overlap {
      if is_overlap(overlap, laid, before) { result.has(overlap) }
    }
  }

  owners = streets.owners(before)
  var found = List<Overlap>()
  for now, layout in laid {
    invariant if streets.are_apart(before) {
      every overlap: Overlap {
        if overlap.0 < now and is_overlap(overlap, laid, before) { found.has(overlap) }
      }
    }

    sources = streets.owners_of(layout.route, before, owners)
    found.extend(sources.map(then => (now, then)))
  }

  found
}

spec fn is_overlap(overlap: Overlap, laid: [Layout], before: [Street]) -> Bool {
  (now, then) = overlap
  0 <= now < laid.size
    and 0 <= then < before.size
    and not routes.are_apart(laid[now].route, before[then].layout.route)
}

// For each of `count` layouts, the position of the old street that it carries on, or none if it's a
// new street. The overlaps that come first have first pick.
fn match_up(ranked: [Overlap], count: Size) -> List<Int?> {
  proved require every (now, _) in ranked { 0 <= now < count }
  claim result.size == count
  claim every now in 0..count {
    if result[now] is some(then) { ranked.has((now, then)) }
  }

  claim every j in 0..count {
    every i in 0..j { result[i] is none or result[i] != result[j] }
  }

  claim every k in 0..ranked.size { is_answered(ranked, k, result) }

  var forebears = List<Int?>.filled(count, none)
  for at, (now, then) in ranked {
    invariant every i in 0..count {
      if forebears[i] is some(taken) {
        any k in 0..at { ranked[k] == (i, taken) }
      }
    }

    if forebears[now] is none and not forebears.has(then) { forebears[now] = then }
  }

  forebears
}

// The old street is carried on somewhere, or else the layout went to one with a better right to it.
spec fn is_answered(ranked: [Overlap], at: Size, forebears: [Int?]) -> Bool {
  at < ranked.size
    and (forebears.has(ranked[at].1) or any k in 0..at {
      ranked[k].0 == ranked[at].0 and forebears.get(ranked[k].0) == some(some(ranked[k].1))
    })
}

// Each layout has its old street's name to go on, and the council settles the rest.
fn names_for(laid: [Layout], ranked: [Overlap], before: [Street], land: Ground) -> List<Name> {
  proved require every (now, then) in ranked { 0 <= now < laid.size and 0 <= then < before.size }
  claim result.size == laid.size
  claim every j in 0..result.size {
    every i in 0..j {
      result[i].text != result[j].text and names.may_both_stand(result[i], result[j])
    }
  }

  claim if streets.have_different_names_as_typed(before) {
    favor_the_chosen(result.map(name => some(name)), ranked, before)
  }

  inherited = inherited_names(ranked, before, laid.size)
  river = namesakes.river_tiles(land)
  briefs = List.filled_by(laid.size, i => Brief {
    kind: kinds.kind_of(laid[i].route, laid[i].homes, land),
    namesakes: namesakes.around(laid[i].route, laid[i].homes.size, land, river),
    current: inherited[i],
  })

  given = names.name_all(briefs)
  proof if streets.have_different_names_as_typed(before) {
    chosen_names_are_given(inherited, briefs, given)
  }

  given
}

// Names are handed on as ids are, except that those that were chosen have first pick.
fn inherited_names(ranked: [Overlap], before: [Street], count: Size) -> List<Name?> {
  proved require every (now, then) in ranked { 0 <= now < count and 0 <= then < before.size }
  claim result.size == count and favor_the_chosen(result, ranked, before)
  claim if streets.have_different_names_as_typed(before) { are_all_different(result) }

  chosen_first = ranked.sorted_by(((_, then)) => before[then].name.origin != :chosen)
  match_up(chosen_first, count).map(forebear => before[try forebear].name)
}

// A chosen name is handed on somewhere, or else each layout that it could go to has another.
spec fn favor_the_chosen(inherited: [Name?], ranked: [Overlap], before: [Street]) -> Bool {
  every (now, then) in ranked {
    0 <= now < inherited.size
      and 0 <= then < before.size
      and if before[then].name.origin == :chosen {
        inherited[now]?.origin == :chosen or any heir in 0..inherited.size {
          ranked.has((heir, then)) and inherited[heir] == before[then].name
        }
      }
  }
}

spec fn are_all_different(inherited: [Name?]) -> Bool {
  every j in 0..inherited.size {
    every i in 0..j {
      inherited[i] is none or inherited[i]?.text != inherited[j]?.text
    }
  }
}

// Only an edited save can have two streets with one id, or one that's above `first_id`.
fn ids_for(forebears: [Int?], before: [Street], first_id: Int) -> List<Int> {
  claim every j in 0..result.size {
    every i in 0..j { result[i] != result[j] }
  }

  var ids = List<Int>(), next_id = streets.next_id(before, first_id)
  for forebear in forebears {
    invariant (every id in ids { id < next_id }) and every street in before { street.id < next_id }

    if forebear is some(index) and not ids.has(before[index].id) {
      ids.push(before[index].id)
    } else {
      ids.push(next_id)
      next_id += 1
    }
  }

  ids
}
