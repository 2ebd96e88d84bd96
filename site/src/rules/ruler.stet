// Measures how far along a street each plot is, in halves of a plot.
//
// Each plot that the street saves a number for has an odd position, which no other such plot on its
// side has. The set-back row is at the even positions between them. A bend is measured round its
// outside, so the two sides stay in step, and the inside skips.
import ./grid { Step, Tile }
import ./homes { along, runs_past, standing }
import ./routes

pub const plot_length = 2

pub type Ruler {
  // How far along each step is, before any room is made for hooks.
  places: Map<Step, Int>,
  hooks: Set<Int>,
  // How far it is round, if the street is a ring.
  pub readonly circuit: Int?,
}

pub fn Ruler.new(route: [Step]) -> Ruler {
  var places = Map<Step, Int>()
  var place = if route[0].is_diagonal() { 0 } else { 1 }
  for i, step in route {
    places[step] = place
    place += stride(step, route[(i + 1) % route.size])
  }

  hooks = Set.of(hooks_of(route).map(hook => places[hook.step] + along(hook.step, hook.plot)))
  circuit = place - places[route[0]] + plot_length * hooks.size
  Ruler { places, hooks, circuit: if routes.is_ring(route) { circuit } else { none } }
}

pub fn Ruler.position(self, frontage: Step, plot: Tile) -> Int {
  place = @places[frontage] + along(frontage, plot)
  position = place + @hooks.count(hook => hook < place) + @hooks.count(hook => hook <= place)
  if @circuit is some(circuit) { position.floor_mod(circuit) } else { position }
}

// A home's position and its number. Numbers come in pairs that face each other, one pair to a plot.
// Pair 0 is 1 and 2, pair 1 is 3 and 4, and so on.
pub data Door { position: Int, pair: Int, is_odd: Bool }

pub fn Door.is_set_back(self) -> Bool { @position % plot_length == 0 }

// Where number 1 would be, counting back from this door.
pub fn Door.place_of_number_one(self) -> Int { plot_length * (saved_pair(@position) - @pair) }

// The pair that a street saves for the plot at this position.
pub fn saved_pair(position: Int) -> Int { position / plot_length }

// How far it is from one step to the next.
fn stride(step: Step, next: Step) -> Int {
  match step.turn_to(next).abs() {
    0 => 2
    2 => if step.is_diagonal() { 4 } else { 6 }
    else => 3
  }
}

// A plot in a step's set-back row, which has a number saved all the same, since the street hooks
// round and ends on a tile that shares a side with it.
pub data Hook { plot: Tile, step: Step }

pub fn hooks_of(route: [Step]) -> List<Hook> {
  claim every hook in result { route.has(hook.step) and runs_past(hook.step, hook.plot) }

  var found = List<Hook>()
  for end in [route[0].from, route[route.size - 1].to] {
    for plot in end.neighbors().filter(plot => plot.x == end.x or plot.y == end.y) {
      passing = route.filter(step => runs_past(step, plot))
      if passing.all(step => standing(step, plot) == :set_back) {
        found.extend(passing.map(step => Hook { plot, step }))
      }
    }
  }

  found
}
