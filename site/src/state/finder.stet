// The street that's being looked up.
import ../drawing/sheet
import ../rules/grid { Tile }
import ./desk
import ./lens

var chosen_id: Int? = none

pub live chosen = desk.current.streets.first_where(street => street.id == @chosen_id)

// After an Undo, the id of a street that has gone can be given out again.
task forget_what_has_gone {
  run while @chosen_id is not none and @chosen is none

  @chosen_id = none
}

pub fn find(id: Int) {
  @chosen_id = id
  route = @chosen?.layout.route else return
  lens.show(sheet.center(route[route.size / 2].from))
}

pub fn look_at(tile: Tile) { @chosen_id = desk.current.street_at(tile)?.id }

pub fn close() { @chosen_id = none }
