// The tool in hand, and the stroke that it's making.
import ../drawing/sheet { Point }
import ../drawing/stroke { Stroke }
import ../rules/crier
import ../rules/grid { Tile }
import ../rules/tools { Tool }
import ../rules/town { Change, Town }
import ./desk
import ./renumberer

pub var tool = Tool.road

// The tile that's pointed at.
pub var cursor: Tile? = none

var held: Stroke? = none

pub live is_down = @held is not none
live change = if @held is some(line) { @tool.change(line.tiles(), desk.current.land) } else { none }

// The page shows what a stroke would do, names and numbers included, before it's let go.
live trial = tried(desk.current, @change)

pub live preview = if @is_printing {
  desk.current
} else {
  desk.proposal else renumberer.outcome else @trial.outcome
}

// The paper's map has to agree with its index, so it leaves out a stroke that isn't settled.
var is_printing = false

task follow_the_printer {
  loop {
    await Window.wait_for(["beforeprint"])
    @is_printing = true
    await Window.wait_for(["afterprint"])
    @is_printing = false
  }
}

live door = if @cursor is some(tile) and not @is_down {
  crier.door(desk.current, tile)
} else {
  none
}

pub live commentary =
  (if @is_down { @trial.news } else { @door else desk.news }) else Text(tools.hint(@tool))

data Trial { outcome: Town, news: Text? = none }

fn tried(base: Town, proposed: Change?) -> Trial {
  outcome = base.after(proposed else return Trial { outcome: base }) catch refusal {
    return Trial { outcome: base, news: refusal.message() }
  }

  Trial { news: crier.news(base, outcome), outcome }
}

pub fn pick(chosen: Tool) {
  @tool = chosen
  desk.forget_news()
  renumberer.cancel()
  cancel()
}

pub fn move_to(point: Point) {
  @cursor = sheet.tile_under(point)
  if edit @held is some(line) { line.move_to(point) }
}

pub fn leave() { @cursor = none }

// While a renumbering is being asked about, the pointer only moves the map, whatever the tool.
pub live is_looking = @tool == :look or renumberer.is_open

pub fn press() {
  if not @is_looking { @held = @cursor.map(tile => Stroke(tile)) }
}

pub fn lift() {
  finished = copy @change
  cancel()
  if finished is some(made) { desk.make(made) }
}

pub fn cancel() { @held = none }
