// The town that a first visit opens on. It's built stroke by stroke, as a person would build it.
import json

import ./grid { Tile }
import ./ground { Piece }
import ./town { Change, SavedTown, Town }

// It's kept as a save, since the prover can't follow the claims on Ground into a constant's Maps.
const saved = json.encode(build().saved())

pub fn sample_town() -> Town {
  (json.decode<SavedTown>(saved) catch _ { panic("a saved town reads back") }).restored()
}

fn build() -> Town {
  var built = Town("Little Doodling")
  for change in roads() + scenery() + houses() {
    built = built.after(change) catch _ { panic("the sample breaks no rule") }
  }

  built
}

fn roads() -> List<Change> {
  [
    road([(0, 9), (27, 9)]),
    road([(8, 1), (8, 18)]),
    road([(13, 9), (13, 5)]),
    road([(13, 5), (15, 3), (18, 3), (20, 5), (20, 9)]),
    road([(8, 14), (4, 14)]),
    road([(8, 4), (1, 4)]),
    road([(13, 13), (18, 13), (18, 17), (13, 17), (13, 13)]),
    road([(16, 9), (16, 13)]),
    road([(25, 9), (25, 13), (26, 14), (26, 18)]),
  ]
}

fn scenery() -> List<Change> {
  [
    put(:water, [(21, 0), (21, 1), (23, 3), (23, 12), (21, 14), (21, 19)]),
    put(:water, [(2, 15), (1, 15), (1, 16), (2, 16), (2, 17), (3, 17), (3, 16)]),
    put(:landmark(:mill), [(22, 4)]),
    put(:landmark(:church), [(10, 2)]),
    put(:landmark(:market), [(15, 15)]),
    put(:landmark(:castle), [(24, 16)]),
    put(:trees, [(1, 3), (3, 3), (3, 2), (2, 1), (1, 2)]),
    put(:trees, [(4, 5), (6, 5)]),
    put(:trees, [(16, 6), (17, 6)]),
    put(:trees, [(25, 1), (26, 1), (27, 2), (26, 2), (25, 3), (26, 4)]),
    put(:trees, [(23, 18), (24, 18)]),
  ]
}

fn houses() -> List<Change> {
  rows: List<List<(Int, Int)>> = [
    [(3, 8), (7, 8)], [(9, 8), (11, 8)], [(15, 8), (18, 8)], [(4, 10), (7, 10)],
    [(9, 10), (13, 10)],
    [(12, 6), (12, 5), (14, 3)], [(15, 2), (18, 2)], [(19, 3), (20, 4)], [(16, 4), (17, 4)],
    [(6, 13), (4, 13)], [(6, 15), (5, 15)], [(9, 4), (9, 6)], [(7, 17), (7, 18)],
    [(5, 3), (6, 3)], [(2, 5), (1, 5)],
    [(12, 14), (12, 16)], [(14, 18), (17, 18)], [(19, 14), (19, 15)], [(17, 11)],
    [(15, 11)],
    [(26, 11), (26, 12)], [(27, 16)],
  ]
  rows.map(row => put(:house, row))
}

fn road(corners: [(Int, Int)]) -> Change { :pave(through(corners)) }
fn put(piece: Piece, corners: [(Int, Int)]) -> Change { :place(piece, through(corners)) }

fn through(corners: [(Int, Int)]) -> List<Tile> {
  grid.line(corners.map(((x, y)) => Tile { x, y }))
}
