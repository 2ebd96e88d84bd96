// The random tests' own sums. They're kept apart from the page's, so that one slip can't change
// both.
import ../grid { Step, Tile }
import ../homes { Home }
import ../routes { covers }
import ../streets { Street }
import ../town { Town }

fn heading(from: Tile, to: Tile) -> F64 { F64(to.y - from.y).atan2(F64(to.x - from.x)) }

// This is -1 for a straight line through `middle`, and more for a bend.
pub fn sharpness(from: Tile, middle: Tile, to: Tile) -> F64 {
  (heading(middle, from) - heading(middle, to)).cos()
}

pub fn is_on_the_left(home: Home) -> Bool {
  step = home.frontage
  (heading(step.from, home.plot) - heading(step.from, step.to)).sin() < 0.0
}

pub fn is_closed(route: [Step]) -> Bool { route[0].from == route[route.size - 1].to }

// Seen from a bend, its outside corner is three eighths of a circle away from both of its legs.
pub fn outside_corners(route: [Step]) -> List<Tile> {
  var found = List<Tile>()
  for i, step in route {
    next = route[(i + 1) % route.size]
    if step.to != next.from { continue }
    found.extend(
      step.to.neighbors().filter(
        plot => [step.from, next.to].all(leg => -0.8 < sharpness(leg, step.to, plot) < -0.6)
      )
    )
  }

  found
}

pub fn is_abreast(road: Step, plot: Tile) -> Bool {
  min(plot.distance(road.from), plot.distance(road.to)) == 1
    and sharpness(plot, road.from, road.to) > -0.01
    and sharpness(plot, road.to, road.from) > -0.01
}

fn share_a_side(a: Tile, b: Tile) -> Bool { (a.x - b.x).abs() + (a.y - b.y).abs() == 1 }

// The plots that share a side with one of a street's tiles and that it runs past, and its corners.
pub fn saved_plots(route: [Step]) -> List<Tile> {
  touching = route
    .flat_map(step => [step.from, step.to])
    .flat_map(tile => tile.neighbors().filter(plot => share_a_side(plot, tile)))
  touching.filter(plot => route.any(step => is_abreast(step, plot))) + outside_corners(route)
}

fn is_set_back(road: Step, plot: Tile) -> Bool {
  is_abreast(road, plot) and not share_a_side(plot, road.from) and not share_a_side(plot, road.to)
}

// The street ends beside a tile that it otherwise only has in its set-back row.
fn hooks_round(route: [Step], tile: Tile) -> Bool {
  [route[0].from, route[route.size - 1].to].any(end => share_a_side(end, tile))
    and route.all(step => is_set_back(step, tile) or not is_abreast(step, tile))
}

// Numbers are saved in pairs, so one that's saved for a hook has a partner across the road.
pub fn is_across_from_a_hook(home: Home, route: [Step]) -> Bool {
  [home.frontage.from, home.frontage.to].any(middle => {
    across = grid.tile_at(2 * middle.x - home.plot.x, 2 * middle.y - home.plot.y) else return false
    is_set_back(home.frontage, across) and hooks_round(route, across)
  })
}

// Of two homes that face the same step, the one that's passed later has more.
fn progress(home: Home) -> Int {
  home.frontage.dx() * home.plot.x + home.frontage.dy() * home.plot.y
}

// A street's homes, in the order that someone walking up it passes them.
pub fn homes_as_passed(street: Street) -> List<Home> {
  route = street.layout.route
  street.layout.homes.sorted_by(
    home => (route.find(home.frontage) else panic("a home faces its own street"), progress(home))
  )
}

// A ring has no first house, so its numbers may fall anywhere, but only once in a circuit.
pub fn each_side_rises(street: Street) -> Bool {
  numbers = homes_as_passed(street).map(home => (home.number.value, Int(home.number.suffix)))
  numbers.group_by(number => number.0 % 2).all((_, side) => {
    falls = List.filled_by(side.size, i => side[i] > side[(i + 1) % side.size])
    falls.count(fall => fall) <= 1 and (is_closed(street.layout.route) or side == side.sorted())
  })
}

// The streets of this town that have some of another town's street.
pub fn parts_of(was: Street, town: Town) -> List<Street> {
  town.streets.filter(now => was.layout.route.any(step => covers(now.layout.route, step)))
}
