// Which part of the sheet is in the map's frame. The rules of zooming are extra/zoomable's.
import extra/gestures { Motion }
import extra/zoomable/zoom { Extent, Zoom }

import ./sheet { Point, margin }

pub const closest = 5.0

const full_width = sheet.width + 2.0 * margin
const full_height = sheet.height + 2.0 * margin

// The size of the map on the screen, in pixels.
pub data Frame { width: F64, height: F64 }

fn Frame.fit(self) -> F64 { min(@width / full_width, @height / full_height) }
fn Frame.across(self) -> Extent { Extent(@width, full_width * @fit()) }
fn Frame.down(self) -> Extent { Extent(@height, full_height * @fit()) }

pub fn view_box(zoomed: Zoom) -> Text {
  corner = top_left(zoomed)
  "{corner.x} {corner.y} {full_width / zoomed.scale} {full_height / zoomed.scale}"
}

// The transform that shrinks the whole sheet into that box.
pub fn unzooming(zoomed: Zoom) -> Text {
  corner = top_left(zoomed)
  "translate({corner.x} {corner.y}) scale({1.0 / zoomed.scale}) translate({margin} {margin})"
}

fn top_left(zoomed: Zoom) -> Point {
  Point {
    x: zoomed.x * full_width - margin - full_width / zoomed.scale / 2.0,
    y: zoomed.y * full_height - margin - full_height / zoomed.scale / 2.0,
  }
}

pub fn point_under(zoomed: Zoom, frame: Frame, x: F64, y: F64) -> Point {
  Point {
    x: zoom.point_at(x, zoomed.x, zoomed.scale, frame.across()) * full_width - margin,
    y: zoom.point_at(y, zoomed.y, zoomed.scale, frame.down()) * full_height - margin,
  }
}

pub fn moved(take zoomed: Zoom, frame: Frame, motion: Motion) -> Zoom {
  zoomed.follow(motion, frame.across(), frame.down(), closest)
  zoomed
}

pub fn scaled(zoomed: Zoom, frame: Frame, scale: F64) -> Zoom {
  moved(zoomed, frame, Motion { x: frame.width / 2.0, y: frame.height / 2.0, scale })
}

// Centers the box with these corners as nearly as the sheet's edges allow, unless it's in sight
// already.
pub fn showing(zoomed: Zoom, frame: Frame, low: Point, high: Point) -> Zoom {
  first = point_under(zoomed, frame, 0.0, 0.0)
  last = point_under(zoomed, frame, frame.width, frame.height)
  if first.x < low.x and high.x < last.x and first.y < low.y and high.y < last.y { return zoomed }
  middle = low.mix(high, 0.5)
  centered = Zoom(
    scale: zoomed.scale,
    x: (middle.x + margin) / full_width,
    y: (middle.y + margin) / full_height,
  )
  scaled(centered, frame, 1.0)
}
