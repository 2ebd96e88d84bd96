// The map as something to draw on.
import extra/zoomable/buttons { Buttons }

import ../drawing/camera
import ../drawing/outlines
import ../drawing/sheet { tile_size }
import ../state/controls
import ../state/finder
import ../state/lens
import ../state/pen
import ../state/renumberer
import ./atlas { Atlas }
import ./renumbering { RenumberingBar, StartBadges }

pub view Board() {
  <div id="board" class="board">
    <svg
      id="map"
      class.looking={pen.is_looking}
      viewBox={camera.view_box(lens.zoomed)}
      role="application"
      aria-label="Map. The arrow keys move, or start a stroke with Shift, and Enter uses the tool."
      tabindex="0"
      on.pointerdown={controls.press(event)}
      on.pointermove={controls.move(event)}
      on.pointerup={controls.lift(event)}
      on.pointercancel={controls.interrupt(event)}
      on.pointerleave={controls.leave()}
      // A browser follows a tap with a click, which would land on any question that the tap raised.
      on.touchend={event.prevent_default()}
      on.contextmenu={event.prevent_default()}
      on.wheel={controls.scroll(event)}
      on.keydown={controls.press_key(event)}
      on.blur={pen.cancel()}
    >
      // A style sheet can't change a viewBox for the paper, but it can turn this off on the screen.
      <g class="drawing" transform={camera.unzooming(lens.zoomed)} aria-hidden="true">
        <Atlas shown={pen.preview} chosen={finder.chosen?.id}/>
        <Mark/>
        <StartBadges/>
        <Cursor/>
      </g>
    </svg>
    if renumberer.street is some(street) {
      <RenumberingBar name={street.name.text}/>
    } else {
      <p class="hint" role="status">{pen.commentary}</p>
    }
    <Buttons
      can_zoom_in={lens.zoomed.scale < camera.closest}
      can_zoom_out={lens.zoomed.scale > 1.0}
      on.zoom={lens.scale_by(value)}
    />
  </div>
}

// A ring round the house that's being looked up.
view Mark() {
  plot = finder.house else return
  middle = outlines.house_center(plot, pen.preview.addresses().get(plot)?.home)

  <circle class="mark-edge" r="25" transform="translate({middle.text()})"/>
  <circle class="mark" r="25" transform="translate({middle.text()})"/>
}

view Cursor() {
  tile = pen.cursor else return

  <rect
    class="cursor"
    class.erasing={pen.tool == :eraser and not pen.is_looking}
    x={F64(tile.x) * tile_size}
    y={F64(tile.y) * tile_size}
    width={tile_size}
    height={tile_size}
    rx="7"
  />
}
