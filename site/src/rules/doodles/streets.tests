// Which roads make a street, and which houses have an address in it.
import ../grid { Tile }
import ./geometry { is_abreast, outside_corners, sharpness }
import ./towns { doodle }

test "a street goes through every junction by a straightest pair" (seed: u16) {
  doodle(seed, (_, _, after) => {
    var passes = List<(Tile, F64)>()
    for street in after.streets {
      route = street.layout.route
      for i, step in route {
        next = route[(i + 1) % route.size]
        if step.to == next.from {
          passes.push((step.to, sharpness(step.from, step.to, next.to)))
        }
      }
    }

    for tile, joined in after.land.links {
      if joined.size < 3 { continue }
      expect passes.any(
        ((place, taken)) => place == tile
          and joined.all(a => joined.all(b => taken < sharpness(a, tile, b) + 0.01))
      )
    }
  })
}

test "a house has one address if a road runs past it or round it, and none otherwise" (seed: u16) {
  doodle(seed, (_, _, after) => {
    numbered = after.streets.flat_map(street => street.layout.homes.map(home => home.plot))
    expect numbered.all(plot => after.land.pieces.get(plot) == :house)
    corners = after.streets.flat_map(street => outside_corners(street.layout.route))
    for plot in after.land.tiles_with(:house) {
      is_served = corners.has(plot) or after.land.roads.any(road => is_abreast(road, plot))
      expect numbered.count(other => other == plot) == if is_served { 1 } else { 0 }
    }
  })
}

test "a home faces a road that runs past it, or else is on a corner of its own street" (seed: u16) {
  doodle(seed, (_, _, after) => {
    for street in after.streets {
      corners = outside_corners(street.layout.route)
      for home in street.layout.homes {
        expect is_abreast(home.frontage, home.plot) or corners.has(home.plot)
      }
    }
  })
}

test "no two addresses are written alike, and no two streets share an id" (seed: u16) {
  doodle(seed, (_, _, after) => {
    written = after.addresses().map((_, address) => address.text())
    expect Set.of(written).size == written.size
    expect Set.of(after.streets.map(street => street.id)).size == after.streets.size
  })
}
