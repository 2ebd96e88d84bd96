// Letters each street's name along it, as a cartographer would. Several sizes and places are tried,
// and the one that's least in the way is used. Distances here are measured along the street.
import ../rules/grid { Step, Tile }
import ../rules/ground { Ground }
import ../rules/routes
import ../rules/streets { Street }
import ./sheet { Point, center }
import ./zebras { Zebra }

// The width of an average letter, as a share of the font's size.
const letter_width = 0.6
const stride = 5.0

// What it costs for each unit of a name to cover something.
const ruinous = 1.0
const awkward = 0.15
const untidy = 0.02

// The text is centered on `baseline`, which is an SVG path.
pub data Label { text: Text, size: F64, baseline: Text }

data Setting { text: Text, size: F64, cost: F64 }
data Obstacle { from: F64, to: F64, cost: F64 }
data Course { points: List<Point>, distances: List<F64> }

pub fn label(street: Street, land: Ground, stripes: [Zebra]) -> Label {
  course = Course(street.layout.route)
  in_the_way = obstacles(street.layout.route, course, land) + crossings_on(course, stripes)
  places = List.filled_by((course.length() / stride).to_int_clamped() + 1, i => F64(i) * stride)

  var best = (F64.infinity(), 0, 0.0)
  options = settings(street)
  for index, setting in options {
    for middle in places {
      off_center = (middle / course.length() - 0.5).abs()
      cost = setting.cost
        + off_center
        + in_the_way.sum(obstacle => obstacle.toll(middle, setting.width()))
      if cost < best.0 { best = (cost, index, middle) }
    }
  }

  chosen = options[best.1]
  Label { text: chosen.text, size: chosen.size, baseline: course.baseline(best.2, chosen.width()) }
}

fn settings(street: Street) -> List<Setting> {
  (full, short) = (street.name.text, street.name.abbreviated())
  [
    Setting { text: full, size: 14.0, cost: 0.0 },
    Setting { text: full, size: 12.0, cost: 2.0 },
    Setting { text: short, size: 13.0, cost: 3.0 },
    Setting { text: short, size: 11.0, cost: 5.0 },
    Setting { text: short, size: 9.0, cost: 9.0 },
  ]
}

fn Setting.width(self) -> F64 { F64(@text.char_count()) * @size * letter_width }

fn Obstacle.toll(self, middle: F64, width: F64) -> F64 {
  @cost * max(0.0, min(@to, middle + width / 2.0) - max(@from, middle - width / 2.0))
}

fn around(distance: F64, reach: F64, cost: F64) -> Obstacle {
  Obstacle { from: distance - reach, to: distance + reach, cost }
}

// The street's ends and bends, and the crossroads where another name might be.
fn obstacles(route: [Step], course: Course, land: Ground) -> List<Obstacle> {
  (start, start_cost) = end_margin(route[0].from, land)
  (end, end_cost) = end_margin(route[route.size - 1].to, land)
  var found: List<Obstacle> = [
    Obstacle { from: -F64.infinity(), to: start, cost: start_cost },
    Obstacle { from: course.length() - end, to: F64.infinity(), cost: end_cost },
  ]
  for i, step in route {
    (from, to) = (course.distances[i], course.distances[i + 1])
    if land.is_crossed(step) { found.push(around((from + to) / 2.0, 14.0, awkward)) }
    turn = step.turn_to(route.get(i + 1) else break).abs()
    if turn > 0 {
      found.push(around(to, 10.0, if turn == 1 { untidy } else { 2.0 * awkward }))
    }

    if land.arm_count(step.to) > 3 { found.push(around(to, 14.0, awkward)) }
  }

  found
}

// How far to stay from an end of the street, and the cost of not doing so. A name that's too long
// had better spill into a field than across another road.
fn end_margin(end: Tile, land: Ground) -> (F64, F64) {
  if land.arm_count(end) > 1 { (13.0, ruinous) } else { (-5.0, ruinous / 2.0) }
}

fn crossings_on(course: Course, stripes: [Zebra]) -> List<Obstacle> {
  var found = List<Obstacle>()
  for i in 1..course.points.size {
    (from, to) = (course.points[i - 1], course.points[i])
    for zebra in stripes {
      along = from.distance(zebra.at)
      is_on_step = along + zebra.at.distance(to) < from.distance(to) + 0.01
      if is_on_step {
        found.push(around(course.distances[i - 1] + along, 9.0, ruinous))
      }
    }
  }

  found
}

fn Course.new(route: [Step]) -> Course {
  points = routes.tiles(route).map(center)
  var distances: List<F64> = [0.0]
  for i in 1..points.size {
    distances.push(distances[i - 1] + points[i - 1].distance(points[i]))
  }

  Course { points, distances }
}

fn Course.length(self) -> F64 { @distances[@distances.size - 1] }

// Beyond its ends, the course goes straight on.
fn Course.point_at(self, distance: F64) -> Point {
  i = @distances.partition_point(passed => passed <= distance).clamp(1, @points.size - 1)
  @points[i - 1].toward(@points[i], distance - @distances[i - 1])
}

// A smooth line that reads from left to right, or upward. Letters that run off their line aren't
// drawn, so it's twice as long as the text should need.
fn Course.baseline(self, middle: F64, width: F64) -> Text {
  (first, last) = (@point_at(middle - width / 2.0), @point_at(middle + width / 2.0))
  reads_forward = if (last.x - first.x).abs() < 1.0 { last.y < first.y } else { last.x > first.x }
  points = List.filled_by(41, i => {
    offset = F64(i - 20) * width / 20.0
    distance = if reads_forward { middle + offset } else { middle - offset }
    @point_at(distance - 12.0).mix(@point_at(distance + 12.0), 0.5).mix(@point_at(distance), 0.33)
  })

  "M" + points.map(point => point.text()).join("L")
}
