// A house, the stretch of road that it faces, and the number on its door.
import json { Json }

import ./grid { Step, Tile }

// 0 is no letter, and 1 is A.
pub type Suffix = Int where 0 <= it <= 26

pub data Number { value: Int, suffix: Suffix = 0 } where value >= 1

pub fn Number.is_odd(self) -> Bool { @value % 2 == 1 }

pub fn Number.text(self) -> Text {
  if @suffix == 0 { "{@value}" } else { "{@value}{grid.letter(@suffix - 1)}" }
}

// `frontage` points the way that the street runs. Odd numbers are on its left, and even numbers are
// on its right.
pub type Home { pub readonly plot: Tile, pub readonly frontage: Step, pub readonly number: Number }
  claim runs_past(@frontage, @plot)
  claim @number.is_odd() == is_on_left(@frontage, @plot)

pub Home is Json

pub fn Home.new(plot: Tile, frontage: Step, number: Number) -> Home {
  proved require runs_past(frontage, plot) and number.is_odd() == is_on_left(frontage, plot)

  Home { plot, frontage, number }
}

// These measure a plot from the start of a step, in units of which the step has `length`.
fn length(step: Step) -> Int {
  if step.is_diagonal() { 2 } else { 1 }
}

fn ahead(step: Step, plot: Tile) -> Int {
  step.dx() * (plot.x - step.from.x) + step.dy() * (plot.y - step.from.y)
}

fn rightward(step: Step, plot: Tile) -> Int {
  step.dx() * (plot.y - step.from.y) - step.dy() * (plot.x - step.from.x)
}

pub fn is_on_left(step: Step, plot: Tile) -> Bool { rightward(step, plot) < 0 }

// A plot beyond the end of a road doesn't count. It has no side yet, since the road could go on to
// pass it on either hand.
pub fn runs_past(step: Step, plot: Tile) -> Bool {
  0 <= ahead(step, plot) <= length(step) and 0 < rightward(step, plot).abs() <= length(step)
}

// Where the garden path meets the road, in halves of the step.
pub fn gate(frontage: Step, plot: Tile) -> Int { 2 * ahead(frontage, plot) / length(frontage) }

// The nearest of these segments that runs past the plot. A tie goes to the first.
pub fn nearest_frontage(roads: [Step], plot: Tile) -> Step? {
  claim if result is some(road) { roads.has(road) and runs_past(road, plot) }
  claim (result is none) == every road in roads { not runs_past(road, plot) }

  passing = roads.filter(road => runs_past(road, plot))
  passing.min_by(road => 2 * rightward(road, plot).pow(2) / length(road))
}
