// The map of a town, in layers from the ground up.
import ../drawing/lettering
import ../drawing/outlines
import ../drawing/sheet { center, height, margin, tile_size, width }
import ../drawing/tints
import ../drawing/zebras { Zebra }
import ../rules/grid
import ../rules/ground { Ground }
import ../rules/town { Town }
import ./scenery { Building, House, Tree }

const square_size = tile_size * F64(grid.tiles_per_square)
const squares_across = grid.columns / grid.tiles_per_square
const squares_down = grid.rows / grid.tiles_per_square

// `chosen` is the id of a street to highlight.
pub view Atlas(shown: Town, chosen: Int?) {
  stripes = zebras.zebras(shown.land)

  <Terrain land={shown.land}/>
  <Graticule/>
  <Roads shown={shown}/>
  <Tints shown={shown} chosen={chosen}/>
  <Crossings stripes={stripes}/>
  <Margin/>
  <Pieces shown={shown}/>
  <Lettering shown={shown} stripes={stripes}/>
}

view Terrain(land: Ground) {
  water = outlines.patches(land, :water)

  <rect class="land" width={width} height={height}/>
  <path class="woodland" d={outlines.patches(land, :trees)}/>
  <path class="shore" d={water}/>
  <path class="water" d={water}/>
}

// A dot for each tile, and lines between the index's squares.
view Graticule() {
  for row in 0..grid.rows {
    <path
      class="dots"
      d="M{tile_size / 2.0} {(F64(row) + 0.5) * tile_size}H{width}"
      stroke-dasharray="0 {tile_size}"
    />
  }
  for column in 1..squares_across {
    <path class="gridline" d="M{F64(column) * square_size} 0V{height}"/>
  }
  for row in 1..squares_down {
    <path class="gridline" d="M0 {F64(row) * square_size}H{width}"/>
  }
}

// This covers whatever runs off the map, and has each square's letter and number.
view Margin() {
  <rect
    class="margin"
    x={-margin}
    y={-margin}
    width={width + 2.0 * margin}
    height={height + 2.0 * margin}
    stroke-width={2.0 * margin}
  />
  for column in 0..squares_across {
    for i, y in [-margin / 2.0, height + margin / 2.0] key i {
      <text class="reference" x={(F64(column) + 0.5) * square_size} y={y}>
        "{grid.letter(column)}"
      </text>
    }
  }
  for row in 0..squares_down {
    for i, x in [-margin / 2.0, width + margin / 2.0] key i {
      <text class="reference" x={x} y={(F64(row) + 0.5) * square_size}>"{row + 1}"</text>
    }
  }
  <rect class="border" width={width} height={height}/>
}

// All the curbs go under all the surfaces, which is what opens one road into another.
view Roads(shown: Town) {
  paths = shown.streets.map(street => outlines.road(street.layout.route, shown.land))
  all = paths.join("") + outlines.lone_tiles(shown.land)
  homes = shown.streets.flat_map(street => street.layout.homes)

  <path class="garden-paths" d={homes.map(outlines.garden_path).join("")}/>
  <path class="parapets" d={outlines.bridges(shown.land)}/>
  <path class="bridges" d={outlines.bridges(shown.land)}/>
  <path class="curbs" d={all}/>
  <path class="surface" d={all}/>
}

// A side street's color stops at the curb. Where two streets cross, the older one's is on top.
view Tints(shown: Town, chosen: Int?) {
  colors = tints.tints(shown.streets)

  // This undercoat fills the corners at the mouth of a side street.
  for street in shown.streets {
    <path class="tint tint-{colors[street.id]}" d={outlines.road(street.layout.route, shown.land)}/>
  }
  for street in shown.streets.sorted_by(street => (street.id == chosen, -street.id)) {
    <path
      class="tint tint-{colors[street.id]}"
      class.chosen={street.id == chosen}
      d={outlines.road(street.layout.route, shown.land, inset: 22.0)}
    />
  }
}

view Crossings(stripes: [Zebra]) {
  for i, zebra in stripes key i {
    <g class="zebra" transform="translate({zebra.at.text()}) rotate({zebra.heading})">
      <path d="M-5 -7.8H5M-5 -2.6H5M-5 2.6H5M-5 7.8H5"/>
      <circle cy="14.5" r="2.4"/>
    </g>
  }
}

view Pieces(shown: Town) {
  addresses = shown.addresses()

  for tile, piece in shown.land.pieces key tile.y * grid.columns + tile.x {
    match piece {
      :house => <House plot={tile} home={addresses.get(tile)?.home}/>
      :trees => <Tree tile={tile}/>
      :landmark(landmark) => <g transform="translate({center(tile).text()}) scale(1.15)">
        <Building landmark={landmark}/>
      </g>
      :water => {}
    }
  }
}

view Lettering(shown: Town, stripes: [Zebra]) {
  for street in shown.streets {
    label = lettering.label(street, shown.land, stripes)
    <path id="baseline-{street.id}" d={label.baseline}/>
    <text class="street-name" font-size={label.size} dy={label.size * 0.35}>
      <textPath href="#baseline-{street.id}" startOffset="50%">{label.text}</textPath>
    </text>
  }
}
