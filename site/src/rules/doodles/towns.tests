// Makes towns at random. The tests in this folder check the rules on them from the outside, and so
// cover what the claims leave out, and the helpers that the claims share with the code.
import random

import ../grid { Tile }
import ../ground { Piece }
import ../refusals { Refusal }
import ../sketch { at }
import ../starts
import ../town { Change, Town }
import ./geometry { outside_corners }

// A small patch keeps the roads running into each other.
const patch = 9

// Calls `check` with the town before and after each change that isn't refused. In half of the
// towns, a street is sometimes renumbered between one change and the next, or a house's number is
// chosen.
pub fn doodle<E>(seed: u16, check: fn(Town, Change, Town) fails E) fails E | Refusal {
  var rng = random.new(seed)
  var before = Town("Doodle")
  for _ in 0..30 {
    var corners: List<Tile> = [at(rng.below(patch), rng.below(patch))]
    for i in 0..rng.below(3) {
      nearby = corners[i].within(2)
      corners.push(nearby[rng.below(nearby.size)])
    }

    change: Change = match rng.below(11) {
      0..=4 => :pave(grid.line(corners))
      5 | 6 => :place(:house, grid.line(corners))
      7 => :place([Piece.water, :trees, :landmark(:mill)][rng.below(3)], corners)
      8 => :place(:house, before.streets.flat_map(street => outside_corners(street.layout.route)))
      9 => {
        // A road from a corner house's bend may straighten it.
        homes = before.streets.flat_map(street => street.layout.homes)
        leg = homes.last_where(home => home.is_on_corner())?.frontage else continue
        :pave(grid.line([[leg.from, leg.to][rng.below(2)], corners[0]]))
      }
      else => :clear(corners)
    }

    after = before.after(change) catch :doubles_back(_) | :splits_and_joins(_) { continue }
    check(before, change, after)
    before = after
    if seed % 2 == 1 and rng.below(3) == 0 and not after.streets.is_empty() {
      street = after.streets[rng.below(after.streets.size)]
      start = starts.choices(street.layout.route)[rng.below(2)].start
      before = after.with_street_renumbered(street.id, start)
    } else if seed % 2 == 1 and rng.below(2) == 0 and not after.addresses().is_empty() {
      plots = after.addresses().keys()
      before = after.with_house_numbered(
        plots[rng.below(plots.size)],
        any_number(edit rng),
      ) catch :wrong_side(_) | :number_taken(_) {
        continue
      }
    }
  }
}

// The town as `doodle` leaves it after its last change.
pub fn last_doodle(seed: u16) -> Town {
  var last = Town("Doodle")
  doodle(seed, (_, _, after) => { last = after })
  last
}

// Half are low, so that they're often taken already.
pub fn any_number(edit rng: random.Rng) -> Text {
  "{1 + rng.below([8, 999][rng.below(2)])}{["", "", "A", "Z"][rng.below(4)]}"
}

// Like `doodle`, but with short strokes in a strip beside a mill that comes and goes, so that
// streets are forever being joined, split, closed and given each other's names. In half of the
// towns, some names are chosen.
pub fn churn<E>(seed: u16, check: fn(Town, Town) fails E) fails E | Refusal {
  var rng = random.new(seed)
  var before = Town("Churn")
  for turn in 0..80 {
    if seed % 2 == 1 and rng.below(6) == 0 and not before.streets.is_empty() {
      street = before.streets[rng.below(before.streets.size)]
      named = before.with_street_named(street.id, "Chosen {turn}")
      check(before, named)
      before = named
    }

    (from, to) = (at(rng.below(7), rng.below(3)), at(rng.below(7), rng.below(3)))
    change: Change = match rng.below(10) {
      0..=3 => :pave(grid.line([from, to]).first_items(3))
      4..=6 => :clear([from])
      7 => :clear(grid.line([from, to]))
      8 => :place(:landmark(:mill), [at(8, 1)])
      else => :clear([at(8, 1)])
    }

    after = before.after(change)
    check(before, after)
    before = after
  }
}

// One in three comes back to where it began.
pub fn winding_road(edit rng: random.Rng) -> List<Tile> {
  var corners: List<Tile> = [at(3 + rng.below(patch), 3 + rng.below(patch))]
  for i in 0..=rng.below(8) {
    nearby = corners[i].within(3)
    corners.push(nearby[rng.below(nearby.size)])
  }

  if rng.below(3) == 0 { corners.push(corners[0]) }
  grid.line(corners)
}
