// Works out the streets afresh after a change, keeping all that it can of the old ones.
import ./grid { Step, Tile }
import ./ground { Ground }
import ./homes
import ./junctions { Pairs }
import ./kinds
import ./layouts { Applicant, Layout }
import ./names { Brief }
import ./namesakes
import ./routes { Route, covers }
import ./ruler
import ./streets { Street }

part proofs/survey

// `origin` is where the latest stroke began. New streets get ids from `first_id` up.
pub fn survey(land: Ground, before: [Street], origin: Tile?, first_id: Int) -> List<Street> {
  claim streets.share_out(result, land.roads)
  claim streets.go_straightest(result, land.roads)
  claim if junctions.pairs_of(land.roads) returns paired { streets.are_traced(result, paired) }
  claim streets.have_different_names(result)
  claim every street in result { streets.keeps_numbers(street.layout, before) }

  pairs = junctions.pairs_of(land.roads)
  refaced = before.map(street => Street { ..street, layout: street.layout.refaced(land, pairs) })

  laid = lay_out_all(land, pairs, refaced, origin)
  prove every layout in laid { streets.keeps_numbers(layout, before) } by {
    keeps_numbers_from_before_refacing(layout, before, refaced)
  }

  forebears = match_up(laid, refaced, origin)
  river = namesakes.river_tiles(land)
  given = names.name_all(List.filled_by(laid.size, i => Brief {
    kind: kinds.kind_of(laid[i].route, laid[i].homes, land),
    namesakes: namesakes.around(laid[i].route, laid[i].homes.size, land, river),
    current: forebears[i].map(index => before[index].name),
  }))

  ids = ids_for(forebears, before, first_id)
  found = List.filled_by(laid.size, i => Street { id: ids[i], name: given[i], layout: laid[i] })
  proof streets.tracing_goes_straightest(found, pairs, land.roads)
  found
}

fn lay_out_all(land: Ground, pairs: Pairs, before: [Street], origin: Tile?) -> List<Layout> {
  proved require junctions.pair_off(pairs, land.roads)
  claim every road in land.roads {
    any layout in result { covers(layout.route, road) }
  }

  claim every j in 0..result.size {
    every i in 0..j { routes.are_apart(result[j].route, result[i].route) }
  }

  claim every layout in result {
    every step in layout.route { covers(land.roads, step) }
  }

  claim every layout in result { routes.is_traced(layout.route, pairs) }
  claim every layout in result { streets.keeps_numbers(layout, before) }

  traced = routes.trace(land.roads, pairs)
  inherited = traced.map(route => lay_out(route, land, pairs, before, origin))
  refaced = inherited.map(layout => layout.refaced(land, pairs))
  waiting = applicants(land, pairs, refaced)
  laid = refaced.map(layout => layout.welcoming(waiting))
  proof still_shared_out(traced, laid, land.roads)
  prove every i in 0..laid.size { streets.keeps_numbers(laid[i], before) } by {
    still_keeps_numbers(inherited[i], refaced[i], laid[i], before)
  }

  laid
}

fn lay_out(route: [Step], land: Ground, pairs: Pairs, before: [Street], origin: Tile?) -> Layout {
  proved require routes.is_walk(route)
    and routes.is_symmetric(pairs)
    and routes.is_traced(route, pairs)
  claim layouts.is_same_road(result.route, route) and routes.is_traced(result.route, pairs)
  claim streets.keeps_numbers(result, before)

  lived_in = before.filter(street => street.layout.has_home_on(route))
  ranked = lived_in.sorted_by(street => precedence(street, route, origin))
  forerunners = ranked.map(street => street.layout)
  directed = outward(route, land)
  layout = layouts.carry_over(directed, forerunners)

  proof routes.still_traced(route, directed, pairs)
  proof routes.still_traced(directed, layout.route, pairs)
  proof the_only_forerunner_is_first(layout, route, directed, before, ranked)
  layout
}

// A dead end is numbered from its mouth, so that its numbers go up as it's extended.
fn outward(route: [Step], land: Ground) -> Route {
  claim layouts.is_same_road(result, route) and routes.is_same_line(result, route)
  claim if routes.is_walk(route) { routes.is_walk(result) }

  is_inward = land.arm_count(route[0].from) == 1 and land.arm_count(route[route.size - 1].to) > 1
  if is_inward { routes.reversed(route) } else { route.list() }
}

// Says which old street has the best right to a route, where the lowest is best. Of those that have
// homes on it, that's the one being extended, which is where the stroke began.
fn precedence(street: Street, route: [Step], origin: Tile?) -> (Bool, Int, Int, Int) {
  home_count = street.layout.homes.count(home => covers(route, home.frontage))
  shared = street.layout.route.count(step => covers(route, step))
  var nearness = 0
  if origin is some(start) {
    for step in street.layout.route {
      nearness = max(nearness, 2 - min(start.distance(step.from), start.distance(step.to)))
    }
  }

  (home_count == 0, -nearness, -home_count, -shared)
}

// The houses that have no number, but have a road running past or round them.
fn applicants(land: Ground, pairs: Pairs, laid: [Layout]) -> List<Applicant> {
  proved require routes.is_symmetric(pairs)

  numbered = Set.of(laid.flat_map(layout => layout.homes.map(home => home.plot)))
  land.tiles_with(:house)
    .filter(plot => not numbered.has(plot))
    .filter_map(plot => Applicant { plot, road: try road_for(plot, land, pairs, laid) })
}

// Of two set-back rows, one that has a number saved for the plot comes first.
fn road_for(plot: Tile, land: Ground, pairs: Pairs, laid: [Layout]) -> Step? {
  proved require routes.is_symmetric(pairs)

  nearest = try homes.nearest_frontage(land.roads, plot, pairs)
  if homes.standing(nearest, plot) != :set_back { return nearest }
  hooks = laid.flat_map(layout => ruler.hooks_of(layout.route))
  hooks.first_where(hook => hook.plot == plot)?.step else nearest
}

// For each layout, the position of the old street that it carries on, or none if it's a new street.
fn match_up(laid: [Layout], before: [Street], origin: Tile?) -> List<Int?> {
  owners = streets.owners(before)
  var overlaps = Set<(Int, Int)>()
  for now, layout in laid {
    for step in layout.route { overlaps.add((now, owners.get(step) else continue)) }
  }

  var forebears = List<Int?>.filled(laid.size, none)
  ranked =
    overlaps.keys().sorted_by(((now, then)) => precedence(before[then], laid[now].route, origin))
  for (now, then) in ranked {
    if forebears[now] is none and not forebears.has(then) { forebears[now] = then }
  }

  forebears
}

fn ids_for(forebears: [Int?], before: [Street], first_id: Int) -> List<Int> {
  var ids = List<Int>(), next_id = first_id
  for forebear in forebears {
    if forebear is some(index) {
      ids.push(before[index].id)
    } else {
      ids.push(next_id)
      next_id += 1
    }
  }

  ids
}
