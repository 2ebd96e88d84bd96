// The SVG paths of roads and water. Each is a center line, which the style sheet strokes thickly.
import ../rules/grid { Step, Tile }
import ../rules/ground { Ground, Piece }
import ../rules/homes { Home }
import ../rules/routes
import ./sheet { Point, center }

const corner_radius = 18.0
const least_setback = 33.0

// Where the route ends at a junction, it stops short by `inset`.
pub fn road(route: [Step], land: Ground, inset: F64 = 0.0) -> Text {
  if routes.is_ring(route) { return ring(route, land) }
  ends = [route[0].reversed(), route[route.size - 1]]
  tips = ends.map(
    end => center(end.to)
      .toward(center(end.from), if land.arm_count(end.to) > 2 { inset } else { 0.0 })
  )
  var path = "M{tips[0].text()}"
  for i in 1..route.size { path.add(corner(route[i - 1], route[i], land)) }
  path.add("L{tips[1].text()}")
  for end in ends.filter(end => land.leaves_map(end)) {
    path.add(sheet.line(center(end.to), center(end.from).mix(center(end.to), 2.0)))
  }

  path
}

fn ring(route: [Step], land: Ground) -> Text {
  corners = List.filled_by(route.size, i => corner(route[i], route[(i + 1) % route.size], land))
  "M{center(route[0].from).mix(center(route[0].to), 0.5).text()}{corners.join("")}Z"
}

// Bends are rounded, except at a junction, where the other roads have to meet this one squarely.
fn corner(step: Step, next: Step, land: Ground) -> Text {
  point = center(step.to)
  if step.turn_to(next) == 0 { return "" }
  if land.arm_count(step.to) > 2 { return "L{point.text()}" }
  entry = point.toward(center(step.from), corner_radius)
  exit = point.toward(center(next.to), corner_radius)
  "L{entry.text()}Q{point.text()} {exit.text()}"
}

// Road tiles that aren't joined to anything yet.
pub fn lone_tiles(land: Ground) -> Text {
  lone = land.links.filter((_, joined) => joined.is_empty())
  lone.map((tile, _) => sheet.line(center(tile), center(tile))).join("")
}

pub fn bridges(land: Ground) -> Text {
  var path = ""
  for tile in land.tiles_with(:water) {
    for other in land.links.get(tile) else continue {
      path.add(sheet.line(center(tile), center(tile).mix(center(other), 0.65)))
    }
  }

  path
}

// Joins each tile of this kind to its like neighbors, so that they run together into one shape.
pub fn patches(land: Ground, piece: Piece) -> Text {
  var path = ""
  for tile in land.tiles_with(piece) {
    for other in tile.within(1) {
      if land.pieces.get(other) == piece and (other.y, other.x) >= (tile.y, tile.x) {
        path.add(sheet.line(center(tile), center(other)))
      }
    }

    if tile.is_on_edge() { path.add(sheet.line(center(tile), past_the_edge(tile))) }
  }

  path
}

fn past_the_edge(tile: Tile) -> Point {
  Point {
    x: center(tile).x + outward(tile.x, grid.columns),
    y: center(tile).y + outward(tile.y, grid.rows),
  }
}

fn outward(index: Int, count: Int) -> F64 {
  if index == 0 { -sheet.tile_size } else if index == count - 1 { sheet.tile_size } else { 0.0 }
}

pub fn garden_path(home: Home) -> Text { sheet.line(center(home.plot), gate(home)) }

// A diagonal road cuts the corner of the plots beside it, so their houses stand back a little.
pub fn house_center(plot: Tile, home: Home?) -> Point {
  front = gate(home else return center(plot))
  front.toward(center(plot), max(front.distance(center(plot)), least_setback))
}

// A corner house's gate is at the bend, where its frontage ends.
fn gate(home: Home) -> Point {
  share = F64(homes.along(home.frontage, home.plot).clamp(0, 2)) / 2.0
  center(home.frontage.from).mix(center(home.frontage.to), share)
}
