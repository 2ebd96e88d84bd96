// Doodles towns at random, and checks the brief's rules on each from the outside, with sums of its
// own. These cover what the claims leave out, and the helpers that the claims share with the code.
import random

import ./directory
import ./grid { Step, Tile }
import ./ground { Piece }
import ./homes { Home }
import ./index
import ./numbering
import ./routes { covers }
import ./sketch { added_notices, at, news, reloaded }
import ./starts
import ./streets { Street }
import ./town { Change, Town }

// A small patch keeps the roads running into each other.
const patch = 9

// Calls `check` with the town before and after each change that isn't refused. In half of the
// towns, a street is sometimes renumbered between one change and the next, or a house's number is
// chosen.
fn doodle<E>(seed: u16, check: fn(Town, Change, Town) fails E) fails E | town.Refusal {
  var rng = random.new(seed)
  var before = Town("Doodle")
  for _ in 0..30 {
    var corners: List<Tile> = [at(rng.below(patch), rng.below(patch))]
    for i in 0..rng.below(3) {
      nearby = corners[i].within(2)
      corners.push(nearby[rng.below(nearby.size)])
    }

    change: Change = match rng.below(11) {
      0..=4 => :pave(grid.line(corners))
      5 | 6 => :place(:house, grid.line(corners))
      7 => :place([Piece.water, :trees, :landmark(:mill)][rng.below(3)], corners)
      8 => :place(:house, before.streets.flat_map(street => outside_corners(street.layout.route)))
      9 => {
        // A road from a corner house's bend may straighten it.
        homes = before.streets.flat_map(street => street.layout.homes)
        leg = homes.last_where(home => home.is_on_corner())?.frontage else continue
        :pave(grid.line([[leg.from, leg.to][rng.below(2)], corners[0]]))
      }
      else => :clear(corners)
    }

    after = before.after(change) catch :doubles_back(_) | :splits_and_joins(_) { continue }
    check(before, change, after)
    before = after
    if seed % 2 == 1 and rng.below(3) == 0 and not after.streets.is_empty() {
      street = after.streets[rng.below(after.streets.size)]
      start = starts.choices(street.layout.route)[rng.below(2)].start
      before = after.with_street_renumbered(street.id, start)
    } else if seed % 2 == 1 and rng.below(2) == 0 and not after.addresses().is_empty() {
      plots = after.addresses().keys()
      before = after.with_house_numbered(
        plots[rng.below(plots.size)],
        any_number(edit rng),
      ) catch :wrong_side(_) | :number_taken(_) {
        continue
      }
    }
  }
}

// Half are low, so that they're often taken already.
fn any_number(edit rng: random.Rng) -> Text {
  "{1 + rng.below([8, 999][rng.below(2)])}{["", "", "A", "Z"][rng.below(4)]}"
}

fn heading(from: Tile, to: Tile) -> F64 { F64(to.y - from.y).atan2(F64(to.x - from.x)) }

// This is -1 for a straight line through `middle`, and more for a bend.
fn sharpness(from: Tile, middle: Tile, to: Tile) -> F64 {
  (heading(middle, from) - heading(middle, to)).cos()
}

test "a street goes through every junction by a straightest pair" (seed: u16) {
  doodle(seed, (_, _, after) => {
    var passes = List<(Tile, F64)>()
    for street in after.streets {
      route = street.layout.route
      for i, step in route {
        next = route[(i + 1) % route.size]
        if step.to == next.from {
          passes.push((step.to, sharpness(step.from, step.to, next.to)))
        }
      }
    }

    for tile, joined in after.land.links {
      if joined.size < 3 { continue }
      expect passes.any(
        ((place, taken)) => place == tile
          and joined.all(a => joined.all(b => taken < sharpness(a, tile, b) + 0.01))
      )
    }
  })
}

test "a house has one address if a road runs past it or round it, and none otherwise" (seed: u16) {
  doodle(seed, (_, _, after) => {
    numbered = after.streets.flat_map(street => street.layout.homes.map(home => home.plot))
    expect numbered.all(plot => after.land.pieces.get(plot) == :house)
    corners = after.streets.flat_map(street => outside_corners(street.layout.route))
    for plot in after.land.tiles_with(:house) {
      is_served = corners.has(plot) or after.land.roads.any(road => is_abreast(road, plot))
      expect numbered.count(other => other == plot) == if is_served { 1 } else { 0 }
    }
  })
}

test "a home faces a road that runs past it, or else is on a corner of its own street" (seed: u16) {
  doodle(seed, (_, _, after) => {
    for street in after.streets {
      corners = outside_corners(street.layout.route)
      for home in street.layout.homes {
        expect is_abreast(home.frontage, home.plot) or corners.has(home.plot)
      }
    }
  })
}

// Seen from a bend, its outside corner is three eighths of a circle away from both of its legs.
fn outside_corners(route: [Step]) -> List<Tile> {
  var found = List<Tile>()
  for i, step in route {
    next = route[(i + 1) % route.size]
    if step.to != next.from { continue }
    found.extend(
      step.to.neighbors().filter(
        plot => [step.from, next.to].all(leg => -0.8 < sharpness(leg, step.to, plot) < -0.6)
      )
    )
  }

  found
}

fn is_abreast(road: Step, plot: Tile) -> Bool {
  min(plot.distance(road.from), plot.distance(road.to)) == 1
    and sharpness(plot, road.from, road.to) > -0.01
    and sharpness(plot, road.to, road.from) > -0.01
}

test "on finished roads, houses take plain, rising numbers, in any order" (seed: u16) {
  var rng = random.new(seed)
  var paved = Town("Doodle")
  for _ in 0..=rng.below(3) { paved = paved.after(:pave(winding_road(edit rng))) }

  var plots = paved.streets.flat_map(street => saved_plots(street.layout.route))
  in_order = paved.after(:place(:house, plots))
  for street in in_order.streets {
    route = street.layout.route
    passed = street.layout.homes.sorted_by(
      home => (route.find(home.frontage) else panic("a home faces its own street"), progress(home))
    )
    expect passed.all(home => home.number.suffix == 0)
    for _, side in passed.map(home => home.number.value).group_by(value => value % 2) {
      // A ring has no first house, so its numbers may fall anywhere, but only once in a circuit.
      falls = List.filled_by(side.size, i => side[i] > side[(i + 1) % side.size])
      is_ring = route[0].from == route[route.size - 1].to
      expect falls.count(fall => fall) <= 1 and (is_ring or side == side.sorted())
    }
  }

  rng.shuffle(edit plots)
  expect paved.after(:place(:house, plots)).addresses() == in_order.addresses()
}

// The test above lets a ring's numbers fall once anywhere, so it can't tell if they fall too soon.
test "a ring that hooks past a plot is numbered from where it starts to where it ends" {
  ring = [
    at(10, 10), at(11, 10), at(12, 9), at(11, 8), at(10, 7), at(9, 8), at(10, 9), at(11, 9),
    at(12, 10), at(11, 11), at(10, 10),
  ]
  paved = Town("Doodle").after(:pave(ring))
  route = paved.streets[0].layout.route
  var plots = saved_plots(route)
  var rng = random.new(each(0..10))
  rng.shuffle(edit plots)
  passed = paved.after(:place(:house, plots)).streets[0].layout.homes.sorted_by(
    home => (route.find(home.frontage) else panic("a home faces its own street"), progress(home))
  )
  sides = passed.map(home => home.number).group_by(number => number.is_odd())
  expect sides[true].map(number => number.text()).join(" ") == "11 29 31 33 35"
  expect sides[false].map(number => number.text()).join(" ") == "8 10 12 14 16 18 20 22"
}

// One in three comes back to where it began.
fn winding_road(edit rng: random.Rng) -> List<Tile> {
  var corners: List<Tile> = [at(3 + rng.below(patch), 3 + rng.below(patch))]
  for i in 0..=rng.below(8) {
    nearby = corners[i].within(3)
    corners.push(nearby[rng.below(nearby.size)])
  }

  if rng.below(3) == 0 { corners.push(corners[0]) }
  grid.line(corners)
}

// The plots that share a side with one of a street's tiles and that it runs past, and its corners.
fn saved_plots(route: [Step]) -> List<Tile> {
  touching = route
    .flat_map(step => [step.from, step.to])
    .flat_map(tile => tile.neighbors().filter(plot => plot.x == tile.x or plot.y == tile.y))
  touching.filter(plot => route.any(step => is_abreast(step, plot))) + outside_corners(route)
}

// Of two homes that face the same step, the one that's passed later has more.
fn progress(home: Home) -> Int {
  home.frontage.dx() * home.plot.x + home.frontage.dy() * home.plot.y
}

test "someone who walks up a street has the odd numbers on their left" (seed: u16) {
  doodle(seed, (_, _, after) => {
    for _, address in after.addresses() {
      (plot, step) = (address.home.plot, address.home.frontage)
      is_left = (heading(step.from, plot) - heading(step.from, step.to)).sin() < 0.0
      expect is_left == (address.home.number.value % 2 == 1)
    }
  })
}

test "no two addresses are written alike, and no two streets share an id" (seed: u16) {
  doodle(seed, (_, _, after) => {
    written = after.addresses().map((_, address) => address.text())
    expect Set.of(written).size == written.size
    expect Set.of(after.streets.map(street => street.id)).size == after.streets.size
  })
}

test "new road only renumbers homes by joining them to another street's homes" (seed: u16) {
  doodle(seed, (before, change, after) => {
    if change is :clear(_) { return }
    (earlier, later) = (before.addresses(), after.addresses())
    for plot, was in earlier {
      now = later[plot]
      if now.home.number == was.home.number { continue }
      expect change is :pave(_) and now.street != was.street

      // A home that loses its number goes to its nearest road, so look at the road that it had.
      had = before.streets
        .flat_map(street => street.layout.route)
        .filter(
          step => step == was.home.frontage or outside_corners([was.home.frontage, step]).has(plot)
        )
      heirs = after.streets.filter(street => had.any(step => covers(street.layout.route, step)))
      expect earlier.any(
        (other, neighbor) => neighbor.street != was.street
          and heirs.any(heir => heir.id == later[other].street)
      )
    }
  })
}

test "a stroke from a street's dead end never renumbers that street, wherever it goes" (seed: u16) {
  doodle(seed, (before, change, after) => {
    :pave(stroke) = change else return
    if before.land.arm_count(stroke[0]) != 1 { return }
    later = after.addresses()
    for street in before.streets {
      if not street.layout.route.any(step => step.from == stroke[0] or step.to == stroke[0]) {
        continue
      }

      expect street.layout.homes.all(home => later[home.plot].home.number == home.number)
    }
  })
}

test "whenever a stretch of road changes its name, the gazette gives both names" (seed: u16) {
  doodle(seed, (before, _, after) => {
    expect after.notices.starts_with(before.notices)
    headlines = news(before, after)
    for was in before.streets {
      for now in after.streets {
        if was.name.text == now.name.text { continue }
        if was.layout.route.any(
          step => now.layout.route.has(step) or now.layout.route.has(step.reversed())
        ) {
          expect headlines.any(
            line => line.contains(was.name.text) and line.contains(now.name.text)
          )
        }
      }
    }
  })
}

// What the road that had this name in one town is called in another.
fn names_in(other: Town, town: Town, name: Str) -> List<Text> {
  named = town.streets.filter(own => own.name.text == name).flat_map(own => own.layout.route)
  overlapping = other.streets.filter(street => named.any(step => covers(street.layout.route, step)))
  overlapping.map(street => street.name.text)
}

test "whatever the gazette says of a name is so on the map" (seed: u16) {
  doodle(seed, (before, _, after) => {
    for notice in added_notices(before, after) {
      match notice.event {
        :opened(name) => expect names_in(before, after, name.text) == []
        :closed(name) => expect names_in(after, before, name) == []
        :renamed(from, to) => {
          heirs = names_in(after, before, from)
          expect heirs.has(to.text) and not heirs.has(from)
          expect not names_in(before, after, to.text).has(to.text)
        }
        :merged(from, into) => {
          heirs = names_in(after, before, from)
          expect heirs.has(into) and not heirs.has(from)
        }
        :part_renamed(from, to) => {
          heirs = names_in(after, before, from)
          expect from != to and heirs.has(to) and heirs.size > 1
        }
        :renumbered(from, to) => expect from != to
      }
    }
  })
}

test "whenever a home's address changes, the gazette gives both of its streets' names" (seed: u16) {
  doodle(seed, (before, _, after) => {
    headlines = news(before, after)
    later = after.addresses()
    for plot, was in before.addresses() {
      now = later.get(plot) else continue
      if now.text() == was.text() { continue }
      expect headlines.any(
        line => line.contains(was.street_name) and line.contains(now.street_name)
      )
    }
  })
}

// Like `doodle`, but with short strokes in a strip beside a mill that comes and goes, so that
// streets are forever being joined, split, closed and given each other's names. In half of the
// towns, some names are chosen.
fn churn<E>(seed: u16, check: fn(Town, Town) fails E) fails E | town.Refusal {
  var rng = random.new(seed)
  var before = Town("Churn")
  for turn in 0..80 {
    if seed % 2 == 1 and rng.below(6) == 0 and not before.streets.is_empty() {
      street = before.streets[rng.below(before.streets.size)]
      named = before.with_street_named(street.id, "Chosen {turn}")
      check(before, named)
      before = named
    }

    (from, to) = (at(rng.below(7), rng.below(3)), at(rng.below(7), rng.below(3)))
    change: Change = match rng.below(10) {
      0..=3 => :pave(grid.line([from, to]).first_items(3))
      4..=6 => :clear([from])
      7 => :clear(grid.line([from, to]))
      8 => :place(:landmark(:mill), [at(8, 1)])
      else => :clear([at(8, 1)])
    }

    after = before.after(change)
    check(before, after)
    before = after
  }
}

// The streets of this town that have some of another town's street.
fn parts_of(was: Street, town: Town) -> List<Street> {
  town.streets.filter(now => was.layout.route.any(step => covers(now.layout.route, step)))
}

test "every name that a street has had leads to it, so long as it stays in one piece" (seed: u16) {
  // Each name, and a stretch of the road that had it.
  var had = Set<(Text, Step)>()
  churn(seed, (before, after) => {
    for was in before.streets {
      route = was.layout.route
      had.add((was.name.text, route[0]))
      if not after.streets.any(now => route.all(step => covers(now.layout.route, step))) {
        had = had.filter(((_, step)) => not covers(route, step))
      }
    }

    entries = index.entries(after, with_former_names: true)
    for (name, step) in had {
      heir = after.streets.first_where(now => covers(now.layout.route, step))
      expect entries.count(entry => entry.name == name and entry.street == heir?.id) == 1
    }
  })
}

test "old names are those that watching the map gives, in the order that they went" (seed: u16) {
  // For each street's id, the names that have gone out of use, and the turn on which each did.
  var gone = Map<Int, List<(Int, Text)>>(), turn = 0
  churn(seed, (before, after) => {
    turn += 1
    for was in before.streets {
      parts = parts_of(was, after)
      earlier = gone.swap_remove(was.id) else []
      with_its_name = parts.filter(now => now.name.text == was.name.text)
      var heirs = parts.filter(now => now.id == was.id)
      if heirs.is_empty() {
        heirs = if with_its_name.is_empty() { parts } else { with_its_name }
      }

      for heir in heirs {
        edit names = gone.get_or_insert(heir.id, [])
        names.extend(earlier)
        if with_its_name.is_empty() { names.push((turn, was.name.text)) }
      }
    }

    entries =
      index.entries(after, with_former_names: true).filter(entry => not entry.see.is_empty())
    for now in after.streets {
      wanted = (gone.get(now.id) else []).filter(((_, name)) => name != now.name.text).sorted()
      listed = entries.filter(entry => entry.street == now.id).map(entry => entry.name)
      expect listed.sorted() == Set.of(wanted.map(((_, name)) => name)).keys().sorted()
      turns = listed.filter_map(name => wanted.first_where(((_, other)) => other == name)?.0)
      expect turns == turns.sorted()
    }
  })
}

test "a chosen name only gives way to another, and changes nobody's number" (seed: u16) {
  var rng = random.new(seed)
  doodle(seed, (plain, change, plain_after) => {
    var before = copy plain
    for street in plain.streets {
      if rng.below(3) == 0 {
        before = before.with_street_named(street.id, "Chosen {street.id}")
      }
    }

    after = before.after(change)
    expect after.streets.map(now => now.layout) == plain_after.streets.map(now => now.layout)
    for was in before.streets.filter(street => street.name.origin == :chosen) {
      heirs = parts_of(was, after).map(now => now.name)
      expect heirs.has(was.name) or heirs.all(name => name.origin == :chosen)
    }
  })
}

// The numbers on each side, in the order that someone walking up the street passes them.
fn sides_of(street: Street) -> List<List<(Int, Int)>> {
  route = street.layout.route
  passed = street.layout.homes.sorted_by(
    home => (route.find(home.frontage) else panic("a home faces its own street"), progress(home))
  )
  passed
    .map(home => (home.number.value, Int(home.number.suffix)))
    .group_by(number => number.0 % 2)
    .values()
}

test "a renumbered street rises from the chosen end, and nothing else changes" (seed: u16) {
  var last = Town("Doodle")
  doodle(seed, (_, _, after) => { last = after })
  before = if seed % 4 < 2 { last } else { last.after(:place(:house, at(4, 4).within(6))) }
  for index, was in before.streets {
    if was.layout.homes.is_empty() { continue }
    for choice in starts.choices(was.layout.route) {
      after = before.with_street_renumbered(was.id, choice.start)
      now = after.streets[index]
      route = now.layout.route
      expect route[0] == choice.first
      for side in sides_of(now) {
        falls = List.filled_by(side.size, i => side[i] > side[(i + 1) % side.size])
        is_ring = route[0].from == route[route.size - 1].to
        expect falls.count(fall => fall) <= 1 and (is_ring or side == side.sorted())
      }

      (earlier, later) = (before.addresses(), after.addresses())
      var headlines = List<Text>()
      for plot, address in earlier {
        expect later[plot].street == address.street
        expect covers([later[plot].home.frontage], address.home.frontage)
        if later[plot].text() == address.text() { continue }
        expect address.street == was.id and later[plot].street_name == address.street_name
        headlines.push("{address.text()} is now {later[plot].text()}.")
      }

      expect news(before, after) == headlines
      expect after.saved().day == before.saved().day + min(headlines.size, 1)
      expect after.saved().restored() == after
      expect after.with_street_renumbered(was.id, choice.start) == after
    }
  }
}

test "renumbering gives the numbers of a street that's drawn first, from that end" (seed: u16) {
  var rng = random.new(seed)
  line = winding_road(edit rng)
  paved = Town("Doodle").after(:pave(line))
  [street] = paved.streets else return
  if street.layout.route[0].from == street.layout.route[street.layout.route.size - 1].to { return }

  var plots = Set.of(line.flat_map(tile => tile.neighbors())).keys()
  rng.shuffle(edit plots)
  lived_in = paved.after(:place(:house, plots[..plots.size / 2]))
  start = starts.choices(street.layout.route)[rng.below(2)].start
  now = lived_in.with_street_renumbered(street.id, start).streets[0]
  route = now.layout.route

  // Each house is built facing the stretch that it does face, with the set-back row last.
  saved = saved_plots(route)
  in_order = now.layout.homes.sorted_by(
    home => (not saved.has(home.plot), route.find(home.frontage) else 0, progress(home))
  )
  var built = List<Home>()
  for home in in_order {
    built.push(numbering.new_home(home.plot, home.frontage, route, built))
  }

  // Only a set-back house ahead of a side's first number changes whose letter is whose.
  for model in built {
    number = now.layout.homes.first_where(home => home.plot == model.plot)?.number
    expect number == model.number
      or (model.number.value <= 2 and number?.value == model.number.value)
  }
}

test "houses that are built after a renumbering take the numbers that were saved" (seed: u16) {
  var rng = random.new(seed)
  paved = Town("Doodle").after(:pave(winding_road(edit rng)))
  [street] = paved.streets else return
  var plots = saved_plots(street.layout.route)
  rng.shuffle(edit plots)
  start = starts.choices(street.layout.route)[rng.below(2)].start
  early = paved.after(:place(:house, plots[..1 + rng.below(plots.size)]))
  if early.addresses().is_empty() { return }
  filled = early.with_street_renumbered(street.id, start).after(:place(:house, plots))
  expect filled.with_street_renumbered(street.id, start) == filled
  expect filled.addresses().all((_, address) => address.home.number.suffix == 0)
}

test "a number that's free and for its side changes one door, and any other is refused" (
  seed: u16,
) {
  var rng = random.new(seed)
  var last = Town("Doodle")
  doodle(seed, (_, _, after) => { last = after })
  before = last.after(:place(:house, at(4, 4).within(3)))
  earlier = before.addresses()
  for plot, was in earlier {
    typed = any_number(edit rng)
    wanted = "{typed} {was.street_name}"
    step = was.home.frontage
    is_left = (heading(step.from, plot) - heading(step.from, step.to)).sin() < 0.0
    is_odd =
      typed.bytes.last_where(figure => figure.is_digit()) is some('1' | '3' | '5' | '7' | '9')
    is_allowed =
      is_odd == is_left and not earlier.any((other, now) => other != plot and now.text() == wanted)
    after = before.with_house_numbered(plot, typed) catch _ {
      expect not is_allowed
      continue
    }

    expect is_allowed
    expect after.addresses().map((_, now) => now.text())
      == earlier.map((other, now) => if other == plot { wanted } else { now.text() })
    headlines = news(before, after)
    expect headlines == if wanted == was.text() { [] } else { ["{was.text()} is now {wanted}."] }
    expect after.saved().day == before.saved().day + headlines.size
    expect after.saved().restored() == after
  }
}

test "old addresses and the search are what watching the doors gives" (seed: u16) {
  // Each time that a standing house lost an address, oldest first, and every address there has
  // been.
  var lost = List<(Tile, Text)>(), seen = Set<Text>()
  var last = Town("Doodle")
  doodle(seed, (before, _, after) => {
    for next in [before, after] {
      later = next.addresses()
      for plot, was in last.addresses() {
        if later.get(plot)?.text() != was.text() { lost.push((plot, was.text())) }
      }

      lost.retain(((plot, _)) => next.land.pieces.get(plot) == :house)
      for _, now in later { seen.add(now.text()) }
      last = next
    }
  })

  opened = reloaded(last)
  present = opened.addresses()
  for plot in at(4, 4).within(12) {
    own = lost.filter(((other, text)) => other == plot and text != present.get(plot)?.text())
    expect opened.old_addresses(plot) == Set.of(own.map(((_, text)) => text)).keys()
  }

  for address in seen {
    current = present.filter((_, now) => now.text() == address).keys()
    former = lost.filter(((_, text)) => text == address).map(((plot, _)) => plot)
    expect directory.holders(opened, address).map(holder => holder.plot)
      == Set.of(current + former.reversed()).keys()
  }
}

test "surveying an unchanged town again changes nothing" (seed: u16) {
  doodle(seed, (_, _, after) => { expect after.after(:clear([])) == after })
}

test "a save that mixes two towns opens as one that needs no more mending" (seed: u16) {
  doodle(seed, (before, _, after) => {
    mixed = town.SavedTown { ..before.saved(), streets: after.streets + before.streets }
    opened = mixed.restored()
    numbered = opened.streets.flat_map(street => street.layout.homes.map(home => home.plot))
    expect numbered.size == before.addresses().size
      and numbered.all(plot => before.addresses().has(plot))
    expect opened.saved().restored() == opened
  })
}

test "a saved town reads back the same" (seed: u16) {
  doodle(seed, (_, _, after) => { expect reloaded(after) == after })
}
