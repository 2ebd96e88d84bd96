// Turns a wobbly drag into a tidy line of tiles.
import ../rules/grid { Tile }
import ./sheet { Point, center }

// A tile is only settled once the pointer has gone nearly a whole tile from the last one. So a
// diagonal drag that clips the corners of other tiles doesn't become a staircase.
const settling_distance = 0.95 * sheet.tile_size

pub type Stroke { settled: List<Tile>, tip: Tile }

pub fn Stroke.new(start: Tile) -> Stroke { Stroke { settled: [start], tip: start } }

pub fn Stroke.move_to(edit self, point: Point) {
  last = center(@settled[@settled.size - 1])
  @tip = sheet.nearest_tile(point)
  if max((point.x - last.x).abs(), (point.y - last.y).abs()) >= settling_distance {
    @settled = @tiles()
  }
}

// Going back the way that it came shortens a stroke.
pub fn Stroke.tiles(self) -> List<Tile> {
  var tiles = @settled
  for tile in grid.line([@settled[@settled.size - 1], @tip])[1..] {
    if tiles.get(tiles.size - 2) == tile {
      tiles.truncate(tiles.size - 1)
    } else {
      tiles.push(tile)
    }
  }

  tiles
}
