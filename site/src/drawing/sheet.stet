// Points and paths on the sheet of paper, in the units of the map's SVG.
import ../rules/grid { Step, Tile }

pub const tile_size = 40.0
pub const margin = 26.0
pub const width = F64(grid.columns) * tile_size
pub const height = F64(grid.rows) * tile_size

pub data Point { x: F64, y: F64 }

pub fn center(tile: Tile) -> Point {
  Point { x: (F64(tile.x) + 0.5) * tile_size, y: (F64(tile.y) + 0.5) * tile_size }
}

// The top left and bottom right corners of the smallest box round these tiles.
pub fn bounds(tiles: [Tile]) -> (Point, Point) {
  var low = center(tiles[0]), high = center(tiles[0])
  for middle in tiles.map(center) {
    low = Point {
      x: min(low.x, middle.x - tile_size / 2.0),
      y: min(low.y, middle.y - tile_size / 2.0),
    }

    high = Point {
      x: max(high.x, middle.x + tile_size / 2.0),
      y: max(high.y, middle.y + tile_size / 2.0),
    }
  }

  (low, high)
}

pub fn tile_under(point: Point) -> Tile? {
  if 0.0 <= point.x < width and 0.0 <= point.y < height { nearest_tile(point) } else { none }
}

pub fn nearest_tile(point: Point) -> Tile {
  Tile {
    x: (point.x / tile_size).floor().to_int_clamped(0, grid.columns - 1),
    y: (point.y / tile_size).floor().to_int_clamped(0, grid.rows - 1),
  }
}

pub fn Point.distance(self, other: Point) -> F64 { (other.x - @x).hypot(other.y - @y) }

// The point that's this share of the way to another.
pub fn Point.mix(self, other: Point, share: F64) -> Point {
  Point { x: @x + (other.x - @x) * share, y: @y + (other.y - @y) * share }
}

pub fn Point.toward(self, other: Point, distance: F64) -> Point {
  @mix(other, distance / @distance(other))
}

pub fn Point.text(self) -> Text { "{@x.round_to(1)} {@y.round_to(1)}" }

// In degrees, clockwise from east.
pub fn heading(step: Step) -> F64 { F64(step.dy()).atan2(F64(step.dx())).to_degrees().round() }

pub fn line(from: Point, to: Point) -> Text { "M{from.text()}L{to.text()}" }
