// Gives each street a color, so that it's plain which one goes on through a junction.
import ../rules/grid { Tile }
import ../rules/routes
import ../rules/streets { Street }

const tint_count = 6

// Maps ids to tints. A street goes by its id, so that it keeps its color as the town changes,
// unless an older street that it meets has that one.
pub fn tints(all: [Street]) -> Map<Int, Int> {
  var chosen = Map<Int, Int>(), painted = Set<(Tile, Int)>()
  for street in all.sorted_by(street => street.id) {
    tiles = routes.tiles(street.layout.route)
    choices = List.filled_by(tint_count, i => (street.id + i) % tint_count)
    tint = choices.first_where(choice => not tiles.any(tile => painted.has((tile, choice))))
      else choices[0]
    for tile in tiles { painted.add((tile, tint)) }
    chosen[street.id] = tint
  }

  chosen
}
