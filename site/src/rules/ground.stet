// What has been put on the map, and how roads join as they're placed.
import ./grid { Step, Tile }

pub type Landmark = mill | church | school | inn | market | castle
pub type Piece = house | trees | water | landmark(Landmark)

pub fn Piece.is_building(self) -> Bool { self is :house | :landmark(_) }

pub type Ground {
  // Each road tile, and the tiles that it's joined to.
  pub readonly links: Map<Tile, List<Tile>> = Map(),
  // The same segments, oldest first, each the way that it was drawn.
  pub readonly roads: List<Step> = [],
  pub readonly pieces: Map<Tile, Piece> = Map(),
}
  // The links and the segments say the same thing, and say it once.
  claim every road in @roads {
    is_linked(@links, road.from, road.to) and is_linked(@links, road.to, road.from)
  }
  claim every tile, joined in @links {
    every other in joined {
      any road in @roads { road.joins(tile, other) }
    }
  }
  claim every _, joined in @links {
    every j in 0..joined.size {
      every i in 0..j { joined[i] != joined[j] }
    }
  }
  // No building stands in a road.
  claim every tile, piece in @pieces { not (piece.is_building() and @links.has(tile)) }

spec fn is_linked(links: Map<Tile, List<Tile>>, from: Tile, to: Tile) -> Bool {
  links.get(from) is some(joined) and joined.has(to)
}

// Every segment and every house is still there.
pub spec fn builds_on(later: Ground, earlier: Ground) -> Bool {
  (every road in earlier.roads { later.roads.has(road) }) and every plot, piece in earlier.pieces {
    if piece == :house { later.pieces.get(plot) == :house }
  }
}

pub spec fn keeps_all_but(erased: [Tile], later: Ground, earlier: Ground) -> Bool {
  (every road in earlier.roads {
    later.roads.has(road) or erased.has(road.from) or erased.has(road.to)
  }) and every plot, piece in earlier.pieces { later.pieces.get(plot) == piece or erased.has(plot) }
}

pub fn Ground.new() -> Ground { Ground {} }

// The links aren't saved. They're made again from the roads, so that the two can't disagree.
pub data SavedGround { paved: List<Tile>, roads: List<Step>, pieces: Map<Tile, Piece> }

pub Ground is StandIn {
  fn stand_in(self) -> SavedGround {
    SavedGround { paved: @links.keys(), roads: @roads, pieces: @pieces }
  }

  fn from_stand_in(take saved: SavedGround) -> Ground? {
    // What doesn't fit is left out, so the claims on Ground make no save unreadable.
    claim result is not none

    var ground = Ground {}
    for tile in saved.paved { ground.links[tile] = [] }
    for road in saved.roads { ground.join(road.from, road.to) }
    for tile, piece in saved.pieces { ground.place(piece, tile) }
    ground
  }
}

pub fn Ground.is_road(self, tile: Tile) -> Bool { @links.has(tile) }

// How many roads lead out of this tile.
pub fn Ground.arm_count(self, tile: Tile) -> Int { @links.get(tile)?.size else 0 }

// `last` is the only segment that comes to its tile.
pub spec fn Ground.ends_with(self, last: Step) -> Bool {
  (@roads.has(last) or @roads.has(last.reversed())) and every road in @roads {
    if road.from == last.to or road.to == last.to { road.joins(last.from, last.to) }
  }
}

pub proof fn a_dead_end_has_one_arm(land: Ground, last: Step) {
  require land.ends_with(last)
  claim land.arm_count(last.to) == 1 and land.pieces.get(last.to) != :house

  spec joined = land.links[last.to]
  if joined.size > 1 { prove joined[0] == joined[1] }
}

pub fn Ground.has_building(self, tile: Tile) -> Bool {
  @pieces.get(tile) is some(piece) and piece.is_building()
}

pub fn Ground.tiles_with(self, piece: Piece) -> List<Tile> {
  claim every tile: Tile { result.has(tile) == (@pieces.get(tile) == piece) }
  claim every j in 0..result.size {
    every i in 0..j { result[i] != result[j] }
  }

  @pieces.filter((_, placed) => placed == piece).keys()
}

pub fn Ground.are_joined(self, a: Tile, b: Tile) -> Bool {
  claim result == any road in @roads { road.joins(a, b) }

  @links.get(a) is some(joined) and joined.has(b)
}

// Whether this segment is a road, whichever way that was drawn.
pub fn Ground.has_road(self, step: Step) -> Bool {
  claim result == (@roads.has(step) or @roads.has(step.reversed()))

  @are_joined(step.from, step.to)
}

// A road whose last step heads off the map goes on to the next town, so it isn't a dead end.
pub fn Ground.leaves_map(self, last: Step) -> Bool {
  @arm_count(last.to) == 1 and grid.tile_at(last.to.x + last.dx(), last.to.y + last.dy()) is none
}

// Two diagonal roads can cross between tiles. Both go straight on, so only the drawing cares.
pub fn Ground.is_crossed(self, step: Step) -> Bool {
  step.is_diagonal()
    and @are_joined(Tile { x: step.from.x, y: step.to.y }, Tile { x: step.to.x, y: step.from.y })
}

// A building clears trees from its plot, and water can flow under a road. Otherwise the tile has to
// be empty.
pub fn Ground.place(edit self, piece: Piece, tile: Tile) {
  claim builds_on(self, old self) and @roads == old @roads

  if @is_road(tile) and piece != :water { return }
  if @pieces.get(tile) is some(there) and not (there == :trees and piece.is_building()) { return }
  @pieces[tile] = piece
}

// Clearing a bridge leaves its water.
pub fn Ground.clear(edit self, tile: Tile) {
  // Only what's on the tile goes.
  claim every road: Step {
    @roads.has(road) == ((old @roads).has(road) and road.from != tile and road.to != tile)
  }

  claim every plot: Tile { plot == tile or @pieces.get(plot) == (old @pieces).get(plot) }

  joined = @links.swap_remove(tile) else {
    @pieces.swap_remove(tile)
    return
  }

  for at, neighbor in joined {
    invariant every from, left in @links {
      (old @links).has(from) and every other in left {
        is_linked(old @links, from, other) and not (other == tile and joined[..at].has(from))
      }
    }

    @links[neighbor].retain(other => other != tile)
  }

  @roads.retain(road => road.from != tile and road.to != tile)
}

// Lays a road along a stroke. It fells trees and bridges water, but breaks off at a building.
pub fn Ground.pave(edit self, stroke: [Tile]) {
  claim builds_on(self, old self)

  fresh = Set.of(stroke.filter(tile => not @is_road(tile) and not @has_building(tile)))
  for tile in fresh {
    @links[tile] = []
    if @pieces.get(tile) == :trees { @pieces.swap_remove(tile) }
  }

  for i in 1..stroke.size { @join(stroke[i - 1], stroke[i]) }

  // The new road's loose ends reach for older roads beside them, and theirs reach for it.
  for tile in fresh {
    @tie_up(tile, tile.neighbors().filter(other => not stroke.has(other)))
  }

  for tile in Set.of(fresh.keys().flat_map(laid => laid.neighbors())) {
    if not stroke.has(tile) {
      @tie_up(tile, tile.neighbors().filter(other => fresh.has(other)))
    }
  }
}

fn Ground.join(edit self, from: Tile, to: Tile) {
  if from.distance(to) != 1 or not @is_road(from) or not @is_road(to) { return }
  if @are_joined(from, to) { return }
  @links[from].push(to)
  @links[to].push(from)
  @roads.push(Step { from, to })
}

// A tile by itself joins all the candidates that it touches. A dead end only joins one that's
// straight ahead, or else another loose end, so that two roads can run side by side.
fn Ground.tie_up(edit self, tile: Tile, candidates: [Tile]) {
  roads = candidates.filter(other => @is_road(other))
  touched = roads.filter(other => @touches(tile, other))
  if @arm_count(tile) == 0 {
    for other in touched { @join(other, tile) }
  } else if @arm_count(tile) == 1 {
    ahead = roads.first_where(other => @swerve(tile, other) == 0)
    loose = touched.first_where(other => @would_meet(tile, other))
    @join(tile, ahead else loose else return)
  }
}

// Tiles touch at a corner only if there's no road round that corner.
fn Ground.touches(self, a: Tile, b: Tile) -> Bool {
  a.x == b.x
    or a.y == b.y
    or not (@is_road(Tile { x: a.x, y: b.y }) or @is_road(Tile { x: b.x, y: a.y }))
}

// Whether these are two dead ends that would join without making a U-turn.
fn Ground.would_meet(self, end: Tile, other: Tile) -> Bool {
  @arm_count(other) == 1 and @swerve(end, other) + @swerve(other, end) < 4
}

// How far the road that stops at `end` would have to turn to go on to `next`.
fn Ground.swerve(self, end: Tile, next: Tile) -> Int {
  Step { from: @links[end][0], to: end }.turn_to(Step { from: end, to: next }).abs()
}
