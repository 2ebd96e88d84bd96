// Short ways to write tiles and roads in tests.
import ./grid { Step, Tile }

pub fn at(x: Int, y: Int) -> Tile { Tile { x, y } }

pub fn tiles(corners: [(Int, Int)]) -> List<Tile> { grid.line(corners.map(((x, y)) => at(x, y))) }

pub fn steps(corners: [(Int, Int)]) -> List<Step> {
  line = tiles(corners)
  List.filled_by(line.size - 1, i => Step { from: line[i], to: line[i + 1] })
}
