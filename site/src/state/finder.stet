// The street or the house that's being looked up.
import ../drawing/sheet
import ../rules/grid { Tile }
import ./desk
import ./lens

var chosen_id: Int? = none
var chosen_plot: Tile? = none

pub live house = if @chosen_plot is some(plot) and has_house(plot) { some(plot) } else { none }

// A house brings up whichever street it's in now.
live street_id = if @house is some(plot) { desk.current.street_at(plot)?.id } else { @chosen_id }
pub live chosen = desk.current.streets.first_where(street => street.id == @street_id)

fn has_house(plot: Tile) -> Bool { desk.current.land.pieces.get(plot) == :house }

// After an Undo, the id of a street that has gone can be given out again.
task forget_what_has_gone {
  run while @chosen_id is some(id) and desk.current.street(id) is none

  @chosen_id = none
}

task forget_an_erased_house {
  run while @chosen_plot is not none and @house is none

  @chosen_plot = none
}

pub fn find(id: Int) {
  (@chosen_id, @chosen_plot) = (id, none)
  route = @chosen?.layout.route else return
  lens.show(sheet.center(route[route.size / 2].from))
}

pub fn find_house(plot: Tile) {
  look_at(plot)
  lens.bring_up([plot])
}

pub fn look_at(tile: Tile) {
  (@chosen_id, @chosen_plot) = (desk.current.street_at(tile)?.id, tile)
}

pub fn close() { (@chosen_id, @chosen_plot) = (none, none) }
