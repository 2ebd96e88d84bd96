// A curve that's drawn by hand comes out of the grid with small kinks, which this irons out.
import ./grid { Step, Tile }
import ./ground { Ground }

// The road keeps its ends, stays within a tile of the stroke, and only moves across empty ground.
// Where it meets itself, it stays as it was drawn.
pub fn smoothed(stroke: [Tile], land: Ground) -> List<Tile> {
  corridor = Set.of(stroke.flat_map(tile => tile.within(1)))
  free = corridor.filter(tile => not land.is_road(tile) and not land.pieces.has(tile))
  var road = stroke.list()
  while with_a_kink_less(road, free) is some(better) { road = better }
  road
}

fn with_a_kink_less(road: [Tile], free: Set<Tile>) -> List<Tile>? {
  all = stretches(road)
  for i in 3..all.size {
    (first, second) = (all[i - 2], all[i - 1])
    detour = ironed(all[i - 3], first, second, all[i]) else continue
    (from, to) = (first.start, second.start + second.size)
    tiles = walk(road[from], detour)
    gained = tiles[..tiles.size - 1]
    is_clear = (gained + road[from + 1..to]).all(tile => free.has(tile))
    rest = road[..from] + road[to + 1..]
    meets_itself = (gained + road[from..to + 1]).any(tile => rest.has(tile))
    if is_clear and not meets_itself { return road[..from + 1] + tiles + road[to + 1..] }
  }

  none
}

// A straight run of steps, which begins at the tile whose position is `start`.
data Stretch { dx: Int, dy: Int, size: Int, start: Int }

fn Stretch.is_parallel(self, other: Stretch) -> Bool { @dx == other.dx and @dy == other.dy }

fn stretches(road: [Tile]) -> List<Stretch> {
  var found = List<Stretch>()
  for i in 1..road.size {
    step = Step { from: road[i - 1], to: road[i] }
    next = Stretch { dx: step.dx(), dy: step.dy(), size: 1, start: i - 1 }
    if found.last() is some(last) and last.is_parallel(next) {
      found[found.size - 1].size += 1
    } else {
      found.push(next)
    }
  }

  found
}

// What could replace the middle two of four stretches, to reach the same tile with fewer turns.
fn ironed(before: Stretch, first: Stretch, second: Stretch, after: Stretch) -> List<Stretch>? {
  alignment = first.dx * second.dx + first.dy * second.dy
  is_zigzag = alignment > 0 and before.is_parallel(second) and first.is_parallel(after)
  if is_zigzag and min(first.size, second.size) == 1 { return [second, first] }

  across = Stretch { ..first, dx: first.dx + second.dx, dy: first.dy + second.dy }
  is_notch = alignment == 0 and first.size == 1 and second.size == 1
  if is_notch and (across.is_parallel(before) or across.is_parallel(after)) { return [across] }
  none
}

fn walk(start: Tile, way: [Stretch]) -> List<Tile> {
  var tiles = List<Tile>(), at = start
  for stretch in way {
    for _ in 0..stretch.size {
      at = Tile { x: at.x + stretch.dx, y: at.y + stretch.dy }
      tiles.push(at)
    }
  }

  tiles
}
