// A renumbering of the street that's being looked up, until it's agreed to or canceled.
import ../rules/grid { Tile }
import ../rules/routes
import ../rules/starts { Start }
import ./desk
import ./finder
import ./lens

var is_asked = false
var start: Start? = none

pub live street = if @is_asked { finder.chosen } else { none }
pub live is_open = @street is not none
pub live choices = if @street is some(own) { starts.choices(own.layout.route) } else { [] }
pub live picked = @choices.first_where(choice => choice.start == @start)

// The town as it would be, once a start is picked.
pub live outcome = if @street is some(own) and @picked is some(choice) {
  some(desk.current.with_street_renumbered(own.id, choice.start))
} else {
  none
}

pub live changed_count = @outcome.map(town => desk.current.moves_to(town).size)

// The question was about one street in one town.
task drop_a_stale_question {
  restart on desk.current, finder.chosen?.id

  cancel()
}

pub fn begin() {
  (@is_asked, @start) = (true, none)
  layout = @street?.layout else return
  lens.bring_up(routes.tiles(layout.route) + layout.homes.map(home => home.plot))
}

// On a phone a long street can't be both whole and legible, so this shows where its numbers begin.
pub fn pick(chosen: Start) {
  @start = chosen
  renumbered = @outcome else return
  addresses = renumbered.addresses().values().filter(address => address.street == @street?.id)
  lowest = addresses.min_by(address => address.home.number.value) else return
  lens.bring_up([lowest.home.plot])
}

// A ring's two choices are on one tile, and take turns.
pub fn pick_at(tile: Tile) {
  other = @choices.first_where(choice => choice.first.from == tile and choice != @picked)
  if other is some(choice) { pick(choice.start) }
}

pub fn agree() {
  desk.announce(@outcome else return)
  cancel()
}

pub fn cancel() { @is_asked = false }
