// The tool in hand, and the stroke that it's making.
import ../drawing/sheet { Point }
import ../drawing/stroke { Stroke }
import ../rules/grid { Tile }
import ../rules/tools { Tool }
import ../rules/town { Change, Town }
import ./desk

pub var tool = Tool.road

// The tile that's pointed at.
pub var cursor: Tile? = none

var held: Stroke? = none

pub live is_down = @held is not none
live change = if @held is some(line) { @tool.change(line.tiles()) } else { none }

// The map shows what a stroke would do, names and numbers included, before it's let go.
pub live preview = desk.proposal else previewed(desk.current, @change)

fn previewed(base: Town, proposed: Change?) -> Town {
  base.after(proposed else return base) catch _ { return base }
}

pub fn pick(chosen: Tool) {
  @tool = chosen
  cancel()
}

pub fn move_to(point: Point) {
  @cursor = sheet.tile_under(point)
  if edit @held is some(line) { line.move_to(point) }
}

pub fn leave() { @cursor = none }

pub fn press() {
  if @tool != :look { @held = @cursor.map(tile => Stroke(tile)) }
}

pub fn lift() {
  finished = copy @change
  cancel()
  if finished is some(made) { desk.make(made) }
}

pub fn cancel() { @held = none }
