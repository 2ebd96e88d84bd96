// How far the map is zoomed in, and where.
import page
import extra/gestures { Motion }
import extra/zoomable/zoom { Zoom }

import ../drawing/camera { Frame }
import ../drawing/sheet { Point }
import ../rules/grid { Tile }

// On a phone, the tiles of the whole map would be too small for a finger.
pub var zoomed = Zoom(scale: if Window.size().0 < 520 { 2.0 } else { 1.0 })

pub fn point_under(event: PointerEvent) -> Point {
  camera.point_under(@zoomed, Frame { width: event.width, height: event.height }, event.x, event.y)
}

pub fn follow(motion: Motion) { @zoomed = camera.moved(@zoomed, frame() else return, motion) }
pub fn scale_by(scale: F64) { @zoomed = camera.scaled(@zoomed, frame() else return, scale) }

pub fn show(point: Point) {
  @zoomed = camera.showing(@zoomed, frame() else return, point, point)
}

// On a phone the map may be scrolled out of sight, so this moves the page as well.
pub fn bring_up(tiles: [Tile]) { @wanted = sheet.bounds(tiles) }

var wanted: (Point, Point)? = none

// The control that asked is often gone by the next drawing, and then it couldn't scroll the page.
task bring_up_what_is_wanted {
  run while @wanted is not none

  await next_draw()
  Window.scroll_into_view("board")
  if @wanted is some((low, high)) and frame() is some(box) {
    @zoomed = camera.showing(@zoomed, box, low, high)
  }

  @wanted = none
}

fn frame() -> Frame? {
  page.rect("#map").map(box => Frame { width: box.width, height: box.height })
}
