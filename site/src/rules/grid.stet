// The squared paper that the town is drawn on. x runs east, and y runs south.

pub const columns = 28
pub const rows = 20

// The atlas letters and numbers its squares, each of which is this many tiles wide.
pub const tiles_per_square = 4

pub type Column = Int where 0 <= it < columns
pub type Row = Int where 0 <= it < rows

pub data Tile { x: Column, y: Row }

// Returns none for a place that's off the map.
pub fn tile_at(x: Int, y: Int) -> Tile? { Tile { x: try Column.of(x), y: try Row.of(y) } }

// How many moves a chess king would need.
pub fn Tile.distance(self, other: Tile) -> Int { max((@x - other.x).abs(), (@y - other.y).abs()) }

// The tiles at this distance or less, in reading order. They include this one.
pub fn Tile.within(self, distance: u8) -> List<Tile> {
  var tiles = List<Tile>()
  for y in @y - distance..=@y + distance {
    for x in @x - distance..=@x + distance {
      if tile_at(x, y) is some(tile) { tiles.push(tile) }
    }
  }

  tiles
}

pub fn Tile.neighbors(self) -> List<Tile> { @within(1).filter(tile => tile != self) }

pub fn Tile.is_on_edge(self) -> Bool { @x == 0 or @y == 0 or @x == columns - 1 or @y == rows - 1 }

// The square that the index gives for this tile, such as "C2".
pub fn Tile.square(self) -> Text { "{letter(@x / tiles_per_square)}{@y / tiles_per_square + 1}" }

// The capital letters, counted from 0.
pub fn letter(index: Int) -> Char { Char(u8('A') + u8(index)) }

// A move from one tile to a neighbor, in any of the eight directions.
pub data Step { from: Tile, to: Tile } where from.distance(to) == 1

pub fn Step.dx(self) -> Int { @to.x - @from.x }
pub fn Step.dy(self) -> Int { @to.y - @from.y }
pub fn Step.is_diagonal(self) -> Bool { @dx() != 0 and @dy() != 0 }
pub fn Step.reversed(self) -> Step { Step { from: @to, to: @from } }

pub spec fn Step.joins(self, a: Tile, b: Tile) -> Bool {
  (@from == a and @to == b) or (@from == b and @to == a)
}

// An angle in eighths of a circle, where a turn to the right is positive.
pub type Turn = Int where -3 <= it <= 4

// How far a traveler turns between this step and the next.
pub fn Step.turn_to(self, next: Step) -> Turn {
  ahead = @dx() * next.dx() + @dy() * next.dy()
  right = @dx() * next.dy() - @dy() * next.dx()
  if right == 0 {
    return if ahead > 0 { 0 } else { 4 }
  }

  size = if ahead > 0 { 1 } else if ahead == 0 { 2 } else { 3 }
  if right > 0 { size } else { -size }
}

// The tiles along a line through these corners. Each leg runs diagonally, and then straight.
pub fn line(corners: [Tile]) -> List<Tile> {
  var at = corners.first() else return []
  var tiles: List<Tile> = [at]
  for corner in corners {
    while at != corner {
      at = Tile {
        x: at.x + (corner.x - at.x).clamp(-1, 1),
        y: at.y + (corner.y - at.y).clamp(-1, 1),
      }

      tiles.push(at)
    }
  }

  tiles
}
