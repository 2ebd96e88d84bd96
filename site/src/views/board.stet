// The map as something to draw on.
import ../drawing/sheet { Point, margin, tile_size }
import ../state/pen
import ./atlas { Atlas }

const sheet_width = sheet.width + 2.0 * margin
const sheet_height = sheet.height + 2.0 * margin

pub view Board() {
  <div class="board">
    <svg
      id="map"
      viewBox="{-margin} {-margin} {sheet_width} {sheet_height}"
      role="application"
      aria-label="Map"
      on.pointerdown={
        if event.button == 0 {
          pen.move_to(point_of(event))
          pen.press()
        }
      }
      on.pointermove={pen.move_to(point_of(event))}
      on.pointerup={pen.lift()}
      on.pointercancel={pen.cancel()}
      on.pointerleave={pen.leave()}
    >
      <g class="drawing" aria-hidden="true">
        <Atlas shown={pen.preview}/>
        <Cursor/>
      </g>
    </svg>
  </div>
}

fn point_of(event: PointerEvent) -> Point {
  scale = min(event.width / sheet_width, event.height / sheet_height)
  Point {
    x: (event.x - event.width / 2.0) / scale + sheet.width / 2.0,
    y: (event.y - event.height / 2.0) / scale + sheet.height / 2.0,
  }
}

view Cursor() {
  tile = pen.cursor else return

  <rect
    class="cursor"
    class.erasing={pen.tool == :eraser}
    x={F64(tile.x) * tile_size}
    y={F64(tile.y) * tile_size}
    width={tile_size}
    height={tile_size}
    rx="7"
  />
}
