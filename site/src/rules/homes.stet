// A house, the stretch of road that it faces, and the number on its door.
import json { Json }

import ./compass
import ./grid { Step, Tile }
import ./junctions { Pairs }
import ./routes

// 0 is no letter, and 1 is A.
pub type Suffix = Int where 0 <= it <= 26

pub data Number { value: Int, suffix: Suffix = 0 } where value >= 1

pub fn Number.is_odd(self) -> Bool { @value % 2 == 1 }

pub fn Number.text(self) -> Text {
  if @suffix == 0 { "{@value}" } else { "{@value}{grid.letter(@suffix - 1)}" }
}

pub proof fn numbers_are_written_differently(a: Number, b: Number) {
  claim (a.text() == b.text()) == (a == b)
  claim not a.text().has(' ')
}

// `frontage` points the way that the street runs. Odd numbers are on its left, and even numbers are
// on its right. A corner house faces one of the two legs of its bend. A home can't tell whether
// its street really bends there, so that's one of Town's claims.
pub type Home { pub readonly plot: Tile, pub readonly frontage: Step, pub readonly number: Number }
  claim borders(@frontage, @plot)
  claim @number.is_odd() == is_on_left(@frontage, @plot)

pub Home is Json

pub fn Home.new(plot: Tile, frontage: Step, number: Number) -> Home {
  proved require borders(frontage, plot) and number.is_odd() == is_on_left(frontage, plot)

  Home { plot, frontage, number }
}

pub fn Home.is_on_corner(self) -> Bool { not runs_past(@frontage, @plot) }

// These measure a plot from the start of a step, in units of which the step has `length`.
fn length(step: Step) -> Int {
  if step.is_diagonal() { 2 } else { 1 }
}

fn ahead(step: Step, plot: Tile) -> Int {
  step.dx() * (plot.x - step.from.x) + step.dy() * (plot.y - step.from.y)
}

fn rightward(step: Step, plot: Tile) -> Int {
  step.dx() * (plot.y - step.from.y) - step.dy() * (plot.x - step.from.x)
}

pub fn is_on_left(step: Step, plot: Tile) -> Bool { rightward(step, plot) < 0 }

// A plot beyond the end of a road doesn't count. It has no side yet, since the road could go on to
// pass it on either hand.
pub fn runs_past(step: Step, plot: Tile) -> Bool {
  0 <= ahead(step, plot) <= length(step) and 0 < rightward(step, plot).abs() <= length(step)
}

// The sums above mean what the rules say.
pub proof fn sides_agree_with_the_compass(step: Step, plot: Tile) {
  claim is_on_left(step, plot) == compass.is_left(step, plot)
  claim runs_past(step, plot) == compass.is_abreast(step, plot)
}

// The step runs past the plot, or else a right-angle bend at one of its ends would have the plot on
// its outside corner.
pub fn borders(step: Step, plot: Tile) -> Bool {
  runs_past(step, plot)
    or (-1 <= ahead(step, plot) <= length(step) + 1 and rightward(step, plot).abs() == 1)
}

// Whichever way a segment is traveled, it has the same plots, on opposite hands.
pub proof fn reversing_swaps_sides(step: Step, plot: Tile) {
  claim runs_past(step.reversed(), plot) == runs_past(step, plot)
  claim borders(step.reversed(), plot) == borders(step, plot)
  claim if borders(step, plot) { is_on_left(step.reversed(), plot) != is_on_left(step, plot) }
}

// How far along the step a plot lies, in halves of the step. A corner is before 0 or after 2.
pub fn along(frontage: Step, plot: Tile) -> Int { 2 * ahead(frontage, plot) / length(frontage) }

// A street that comes in by this arm turns a right angle, and has the plot on the outside of it.
pub spec fn bends_round(arm: Step, plot: Tile, pairs: Pairs) -> Bool {
  pairs.get(arm) is some(partner) and compass.is_outside_corner(arm, partner, plot)
}

// The segment runs past the plot, or is a leg of a bend that goes round it.
pub spec fn serves(road: Step, plot: Tile, pairs: Pairs) -> Bool {
  opaque
  runs_past(road, plot)
    or bends_round(road, plot, pairs)
    or bends_round(road.reversed(), plot, pairs)
}

pub proof fn serving_goes_both_ways(road: Step, plot: Tile, pairs: Pairs) {
  claim serves(road.reversed(), plot, pairs) == serves(road, plot, pairs)
  claim leads_to(road.reversed(), plot, pairs) == leads_to(road, plot, pairs)
}

// The plot is just off the end of this step, and the next one passes it on the same hand.
pub spec fn goes_on_past(step: Step, next: Step, plot: Tile) -> Bool {
  borders(step, plot)
    and ahead(step, plot) > length(step)
    and runs_past(next, plot)
    and is_on_left(next, plot) == is_on_left(step, plot)
}

pub spec fn leads_past(step: Step, plot: Tile, pairs: Pairs) -> Bool {
  pairs.get(step.reversed()) is some(next) and goes_on_past(step, next, plot)
}

// The segment serves the plot, or else its street does so just beyond one of its ends.
pub spec fn leads_to(road: Step, plot: Tile, pairs: Pairs) -> Bool {
  opaque
  serves(road, plot, pairs)
    or leads_past(road, plot, pairs)
    or leads_past(road.reversed(), plot, pairs)
}

// The step that a house on the plot would face, in the street that `step` belongs to. If the plot
// is just off one end, that depends on where the street goes from there: on past the plot, round
// it, or neither.
pub fn frontage_by(step: Step, plot: Tile, pairs: Pairs) -> Step? {
  proved require routes.is_symmetric(pairs)
  claim (result == step) == serves(step, plot, pairs)
  claim (result is not none) == leads_to(step, plot, pairs)
  claim if result is some(frontage) and frontage != step {
    runs_past(frontage, plot)
      and (pairs.get(step.reversed()) == frontage or pairs.get(step) == frontage.reversed())
  }

  claim if result is some(frontage) {
    borders(step, plot) and is_on_left(frontage, plot) == is_on_left(step, plot)
  }

  if runs_past(step, plot) { return step }
  if not borders(step, plot) { return none }
  adjoining = if ahead(step, plot) > 0 {
    try pairs.get(step.reversed())
  } else {
    (try pairs.get(step)).reversed()
  }

  if is_on_left(adjoining, plot) != is_on_left(step, plot) { return none }
  if runs_past(adjoining, plot) { return adjoining }
  if borders(adjoining, plot) { step } else { none }
}

pub fn is_frontage(step: Step, plot: Tile, pairs: Pairs) -> Bool {
  proved require routes.is_symmetric(pairs)
  claim result == serves(step, plot, pairs)
  claim if runs_past(step, plot) { result }
  claim if result { borders(step, plot) and leads_to(step, plot, pairs) }

  frontage_by(step, plot, pairs) == step
}

// The nearest of these segments that runs past the plot or round it. A tie goes to the first.
pub fn nearest_frontage(roads: [Step], plot: Tile, pairs: Pairs) -> Step? {
  proved require routes.is_symmetric(pairs)
  claim if result is some(road) {
    roads.has(road) and serves(road, plot, pairs) and borders(road, plot)
  }

  claim (result is none) == every road in roads { not serves(road, plot, pairs) }

  serving = roads.filter(road => is_frontage(road, plot, pairs))
  serving.min_by(road => Int(standing(road, plot)))
}

// Where a plot stands, from the nearest to its road to the farthest. A slanting road cuts the
// corners of the plots that share a side with its tiles, and has a set-back row between them.
pub type Standing = against_slant | beside | on_corner | set_back

pub fn standing(frontage: Step, plot: Tile) -> Standing {
  if not runs_past(frontage, plot) { return :on_corner }
  if not frontage.is_diagonal() { return :beside }
  if ahead(frontage, plot) == 1 { :against_slant } else { :set_back }
}
