// Sorts what the pointer and the keys do on the map into drawing and moving about.
import extra/gestures

import ../drawing/sheet
import ../rules/grid { Tile }
import ./finder
import ./lens
import ./pen
import ./renumberer

const middle = Tile { x: grid.columns / 2, y: grid.rows / 2 }

var pointers = gestures.Pointers()

// One finger or the main button draws. A second finger turns the stroke into a pinch.
pub fn press(event: PointerEvent) {
  if event.button > 1 { return }
  @pointers.press(event)
  pen.cancel()
  pen.move_to(lens.point_under(event))
  if @pointers.count() == 1 and event.button == 0 { pen.press() }
}

pub fn move(event: PointerEvent) {
  if is_drawing_by_keys() { return }
  motion = @pointers.move(event)
  if motion is some(drag) and not pen.is_down { lens.follow(drag) }
  pen.move_to(lens.point_under(event))
}

pub fn lift(event: PointerEvent) {
  if is_drawing_by_keys() { return }
  if @pointers.lift(event) { look() }
  pen.lift()
}

pub fn leave() {
  if not is_drawing_by_keys() { pen.leave() }
}

// A mouse that's only nudged meanwhile mustn't drag the stroke away.
fn is_drawing_by_keys() -> Bool { pen.is_down and @pointers.count() == 0 }

pub fn interrupt(event: PointerEvent) {
  @pointers.cancel(event)
  pen.cancel()
}

pub fn scroll(event: PointerEvent) {
  event.prevent_default()
  lens.follow(gestures.wheel(event, always_zooms: true))
}

pub fn press_key(event: KeyEvent) {
  if event.ctrl or event.meta or event.alt { return }
  if event.key is "Enter" | " " {
    if not event.repeat { use_tool() }
  } else {
    (dx, dy) = heading(event.key) else return
    if event.shift and not pen.is_down { pen.press() }
    step(dx, dy)
  }

  event.prevent_default()
}

// The slanting moves are where they are on a number pad.
table heading(key: Str) -> (Int, Int)? {
  "ArrowLeft"  => (-1, 0)
  "ArrowRight" => (1, 0)
  "ArrowUp"    => (0, -1)
  "ArrowDown"  => (0, 1)
  "Home"       => (-1, -1)
  "PageUp"     => (1, -1)
  "End"        => (-1, 1)
  "PageDown"   => (1, 1)
  else         => none
}

fn step(dx: Int, dy: Int) {
  to = if pen.cursor is some(from) { grid.tile_at(from.x + dx, from.y + dy) } else { some(middle) }
  point = sheet.center(to else return)
  pen.move_to(point)
  lens.show(point)
}

fn look() {
  tile = pen.cursor else return
  if renumberer.is_open {
    renumberer.pick_at(tile)
  } else if pen.tool == :look {
    finder.look_at(tile)
  }
}

fn use_tool() {
  look()
  if not pen.is_down { pen.press() }
  pen.lift()
}
