// The small pictures on the map. Each is drawn round the origin, and fits in one tile.
import ../drawing/outlines
import ../drawing/sheet
import ../rules/grid { Tile }
import ../rules/ground { Landmark }
import ../rules/homes { Home }

const roofs: List<Text> = [
  "M-15 -3L0 -17L15 -3Z",
  "M-15 -3L-9 -13H9L15 -3Z",
  "M-14 -3L-9 -12L0 -16L9 -12L14 -3Z",
]

// The walls are 24 apart. A longer number is narrowed and not shrunk, so it stays legible.
const widest_number = 20.5

// The roof's color shows which side of the street the house is on.
pub view House(plot: Tile, home: Home?) {
  number = home?.number.text() else "?"
  side: Literal = match home?.number.is_odd() {
    none => "waiting"
    some(true) => "odd"
    some(false) => "even"
  }

  <g
    class="house {side}"
    data-plot="{plot.x},{plot.y}"
    transform="translate({outlines.house_center(plot, home).text()})"
  >
    <g class="sprout">
      <ellipse class="shadow" cx="2" cy="13" rx="16" ry="3"/>
      <path class="wall" d="M-12 13V-3H12V13Z"/>
      <rect class="stone" x={if plot.y % 2 == 0 { 5 } else { -9 }} y="-16" width="4" height="9"/>
      <path class="roof" d={roofs[(plot.x * 5 + plot.y * 7 + plot.x / 3) % roofs.size]}/>
      <text
        y="5.5"
        class.long={number.size > 2}
        textLength={if number.size > 3 { some(widest_number) } else { none }}
        lengthAdjust="spacingAndGlyphs"
      >
        {number}
      </text>
    </g>
  </g>
}

// Each tree is nudged and sized by where it stands, so that a wood doesn't look like an orchard.
pub view Tree(tile: Tile) {
  scatter = tile.x * 7 + tile.y * 13 + tile.x * tile.y
  size = 0.9 + F64(scatter % 4) * 0.08

  <g
    class="tree"
    transform="translate({sheet.center(tile).text()}) translate({scatter % 7 - 3} {scatter % 5 - 2}) scale({size})"
  >
    <g class="sprout">
      <ellipse class="shadow" cx="2" cy="13" rx="9" ry="3"/>
      <path class="trunk" d="M0 13V2"/>
      if scatter % 3 == 0 {
        <path class="needles" d="M0 -17L7 -5H4L10 7H-10L-4 -5H-7Z"/>
      } else {
        <path class="leaves" d="M-6 6A6 6 0 0 1 -8.5 -5A8.5 8.5 0 0 1 8.5 -5A6 6 0 0 1 6 6Z"/>
      }
    </g>
  </g>
}

pub view Building(landmark: Landmark) {
  <g class="building sprout" data-landmark={landmark.name}>
    <ellipse class="shadow" cx="2" cy="17" rx="20" ry="4"/>
    match landmark {
      :mill => {
        <path class="wall" d="M-10 17L-6 -7H6L10 17Z"/>
        <path class="tiles" d="M-7 -7Q0 -19 7 -7Z"/>
        <path class="door" d="M-3 17V12A3 3 0 0 1 3 12V17Z"/>
        <path
          class="canvas"
          transform="translate(0 -7) rotate(40)"
          d="M0 0H20V6H6V0M0 0V20H-6V6H0M0 0H-20V-6H-6V0M0 0V-20H6V-6H0"
        />
      }
      :church => {
        <path class="wall" d="M-16 17V-6H-4V17ZM-4 5H17V17H-4Z"/>
        <path class="slates" d="M-17 -6L-10 -24L-3 -6ZM-4 -3H14L19 5H-4Z"/>
        <path class="door" d="M-13 17V11A3 3 0 0 1 -7 11V17ZM-11 -2h2v4h-2ZM1 9h2v4H1ZM9 9h2v4H9Z"/>
      }
      :school => {
        <path class="wall" d="M-18 17V1H18V17ZM-4 -6V-14H4V-6Z"/>
        <path class="tiles" d="M-20 1L-14 -7H14L20 1ZM-6 -14L0 -21L6 -14Z"/>
        <path class="door" d="M-3 17V8H3V17ZM-14 6h6v5h-6ZM8 6h6v5H8ZM-1 -12h2v3h-2Z"/>
      }
      :inn => {
        <path class="wall" d="M-17 17V-3H9V17ZM-17 6H9M-9 -3V6M1 -3V6M9 -1H21"/>
        <path class="thatch" d="M-20 -3L-13 -16H5L12 -3Z"/>
        <path class="tiles" d="M13 1h8v9h-8Z"/>
        <path class="door" d="M-7 17V9H-1V17Z"/>
      }
      :market => {
        <path class="thatch" d="M-16 17V8H16V17ZM-15 8V-3M15 8V-3"/>
        <path class="leaves" d="M-11 8a4 4 0 0 1 8 0ZM2 8a4 4 0 0 1 8 0Z"/>
        <path class="canvas" d="M-20 -2L-15 -15H15L20 -2Z"/>
        <path
          class="tiles"
          d="M-20 -2L-15 -15H-9L-12 -2ZM-4 -2L-3 -15H3L4 -2ZM12 -2L9 -15H15L20 -2Z"
        />
      }
      :castle => {
        <path class="tiles" d="M0 -3V-23L10 -19L0 -15"/>
        <path class="stone" d="M-8 17V-3H8V17ZM-19 17V-13h4v3h3v-3h4V17ZM8 17V-13h4v3h3v-3h4V17Z"/>
        <path class="door" d="M-4 17V9A4 4 0 0 1 4 9V17ZM-14 -4h1v5h-1ZM13 -4h1v5h-1Z"/>
      }
    }
  </g>
}
