// Which junctions are busy enough for striped crossings.
import ./grid { Step, Tile }
import ./ground { Ground }

const reach = 2
const busy_footfall = 8

// Roads meet on a tile, or else two diagonals cross between tiles, of which `step` is one.
pub type Junction = on_tile(Tile) | between(step: Step)

pub fn junctions(land: Ground) -> List<Junction> {
  forks = land.links.keys().filter(tile => land.arm_count(tile) >= 3)
  crosses = land.roads.filter(road => road.dx() == road.dy() and land.is_crossed(road))
  forks.map(tile => Junction.on_tile(tile)) + crosses.map(road => Junction.between(road))
}

pub fn busy_junctions(land: Ground) -> List<Junction> {
  junctions(land).filter(junction => footfall(junction, land) >= busy_footfall)
}

// A house sends one person across, and a landmark draws four.
fn footfall(junction: Junction, land: Ground) -> Int {
  catchment(junction).sum(tile => match land.pieces.get(tile) {
    some(:house) => 1
    some(:landmark(_)) => 4
    else => 0
  })
}

fn catchment(junction: Junction) -> List<Tile> {
  match junction {
    :on_tile(tile) => tile.within(reach)
    :between(step) => step.from.within(reach).filter(tile => tile.distance(step.to) <= reach)
  }
}
