// The numbers that houses are given, and when they keep them.
import random

import ../routes { covers }
import ../sketch { at }
import ../town { Town }
import ./geometry { each_side_rises, homes_as_passed, is_on_the_left, outside_corners, saved_plots }
import ./towns { doodle, winding_road }

test "on finished roads, houses take plain, rising numbers, in any order" (seed: u16) {
  var rng = random.new(seed)
  var paved = Town("Doodle")
  for _ in 0..=rng.below(3) { paved = paved.after(:pave(winding_road(edit rng))) }

  var plots = paved.streets.flat_map(street => saved_plots(street.layout.route))
  in_order = paved.after(:place(:house, plots))
  for street in in_order.streets {
    expect street.layout.homes.all(home => home.number.suffix == 0) and each_side_rises(street)
  }

  rng.shuffle(edit plots)
  expect paved.after(:place(:house, plots)).addresses() == in_order.addresses()
}

// The test above lets a ring's numbers fall once anywhere, so it can't tell if they fall too soon.
test "a ring that hooks past a plot is numbered from where it starts to where it ends" {
  ring = [
    at(10, 10), at(11, 10), at(12, 9), at(11, 8), at(10, 7), at(9, 8), at(10, 9), at(11, 9),
    at(12, 10), at(11, 11), at(10, 10),
  ]
  paved = Town("Doodle").after(:pave(ring))
  route = paved.streets[0].layout.route
  var plots = saved_plots(route)
  var rng = random.new(each(0..10))
  rng.shuffle(edit plots)
  passed = homes_as_passed(paved.after(:place(:house, plots)).streets[0])
  sides = passed.map(home => home.number).group_by(number => number.is_odd())
  expect sides[true].map(number => number.text()).join(" ") == "11 29 31 33 35"
  expect sides[false].map(number => number.text()).join(" ") == "8 10 12 14 16 18 20 22"
}

test "someone who walks up a street has the odd numbers on their left" (seed: u16) {
  doodle(seed, (_, _, after) => {
    for _, address in after.addresses() {
      expect is_on_the_left(address.home) == (address.home.number.value % 2 == 1)
    }
  })
}

test "new road only renumbers homes by joining them to another street's homes" (seed: u16) {
  doodle(seed, (before, change, after) => {
    if change is :clear(_) { return }
    (earlier, later) = (before.addresses(), after.addresses())
    for plot, was in earlier {
      now = later[plot]
      if now.home.number == was.home.number { continue }
      expect change is :pave(_) and now.street != was.street

      // A home that loses its number goes to its nearest road, so look at the road that it had.
      had = before.streets
        .flat_map(street => street.layout.route)
        .filter(
          step => step == was.home.frontage or outside_corners([was.home.frontage, step]).has(plot)
        )
      heirs = after.streets.filter(street => had.any(step => covers(street.layout.route, step)))
      expect earlier.any(
        (other, neighbor) => neighbor.street != was.street
          and heirs.any(heir => heir.id == later[other].street)
      )
    }
  })
}

test "a stroke from a street's dead end never renumbers that street, wherever it goes" (seed: u16) {
  doodle(seed, (before, change, after) => {
    :pave(stroke) = change else return
    if before.land.arm_count(stroke[0]) != 1 { return }
    later = after.addresses()
    for street in before.streets {
      if not street.layout.route.any(step => step.from == stroke[0] or step.to == stroke[0]) {
        continue
      }

      expect street.layout.homes.all(home => later[home.plot].home.number == home.number)
    }
  })
}
