// Where the stripes go at a busy junction, which is across each of its arms.
import ../rules/crossings { Junction }
import ../rules/grid { Step, Tile }
import ../rules/ground { Ground }
import ./sheet { Point, center }

const setback = 22.0

// The arms of a narrow fork overlap at first, so their stripes are further out.
const fork_setback = 37.0

pub data Zebra { at: Point, heading: F64 }

pub fn zebras(land: Ground) -> List<Zebra> {
  crossings.busy_junctions(land).flat_map(junction => round(junction, land))
}

fn round(junction: Junction, land: Ground) -> List<Zebra> {
  match junction {
    :on_tile(from) => {
      arms = land.links[from].map(to => Step { from, to })
      arms.map(arm => {
        is_fork = arms.any(other => arm.turn_to(other).abs() == 1)
        across(arm, center(from), if is_fork { fork_setback } else { setback })
      })
    }
    :between(step) => {
      other = Step {
        from: Tile { x: step.from.x, y: step.to.y },
        to: Tile { x: step.to.x, y: step.from.y },
      }

      middle = center(step.from).mix(center(step.to), 0.5)
      [step, step.reversed(), other, other.reversed()].map(arm => across(arm, middle, setback))
    }
  }
}

fn across(arm: Step, middle: Point, distance: F64) -> Zebra {
  Zebra { at: middle.toward(center(arm.to), distance), heading: sheet.heading(arm) }
}
