// The Renumber command.
import random

import ../homes { Home }
import ../numbering
import ../routes { covers }
import ../sketch { at, news }
import ../starts
import ../town { Town }
import ./geometry {
  each_side_rises, homes_as_passed, is_across_from_a_hook, is_closed, saved_plots,
}
import ./towns { last_doodle, winding_road }

test "a renumbered street rises from the chosen end, and nothing else changes" (seed: u16) {
  last = last_doodle(seed)
  before = if seed % 4 < 2 { last } else { last.after(:place(:house, at(4, 4).within(6))) }
  for index, was in before.streets {
    if was.layout.homes.is_empty() { continue }
    for choice in starts.choices(was.layout.route) {
      after = before.with_street_renumbered(was.id, choice.start)
      now = after.streets[index]
      expect now.layout.route[0] == choice.first and each_side_rises(now)

      (earlier, later) = (before.addresses(), after.addresses())
      var headlines = List<Text>()
      for plot, address in earlier {
        expect later[plot].street == address.street
        expect covers([later[plot].home.frontage], address.home.frontage)
        if later[plot].text() == address.text() { continue }
        expect address.street == was.id and later[plot].street_name == address.street_name
        headlines.push("{address.text()} is now {later[plot].text()}.")
      }

      expect news(before, after) == headlines
      expect after.saved().day == before.saved().day + min(headlines.size, 1)
      expect after.saved().restored() == after
      expect after.with_street_renumbered(was.id, choice.start) == after
    }
  }
}

test "renumbering gives the numbers of a street that's drawn first, from that end" (seed: u16) {
  expect_numbers_as_if_drawn_first(seed)
}

test "it does so where a set-back house is across the road from a hook" {
  expect_numbers_as_if_drawn_first(each(1256, 5091, 23054))
}

fn expect_numbers_as_if_drawn_first(seed: u16) {
  var rng = random.new(seed)
  line = winding_road(edit rng)
  paved = Town("Doodle").after(:pave(line))
  [street] = paved.streets else return
  if is_closed(street.layout.route) { return }

  var plots = Set.of(line.flat_map(tile => tile.neighbors())).keys()
  rng.shuffle(edit plots)
  lived_in = paved.after(:place(:house, plots[..plots.size / 2]))
  start = starts.choices(street.layout.route)[rng.below(2)].start
  now = lived_in.with_street_renumbered(street.id, start).streets[0]
  route = now.layout.route

  // Each house is built facing the stretch that it does face, and those with no number saved last.
  saved = saved_plots(route)
  in_order = homes_as_passed(now)
    .sorted_by(home => not saved.has(home.plot) and not is_across_from_a_hook(home, route))
  var built = List<Home>()
  for home in in_order {
    built.push(numbering.new_home(home.plot, home.frontage, route, built))
  }

  // Only a set-back house ahead of a side's first number changes whose letter is whose.
  for model in built {
    number = now.layout.homes.first_where(home => home.plot == model.plot)?.number
    expect number == model.number
      or (model.number.value <= 2 and number?.value == model.number.value)
  }
}

test "houses that are built after a renumbering take the numbers that were saved" (seed: u16) {
  var rng = random.new(seed)
  paved = Town("Doodle").after(:pave(winding_road(edit rng)))
  [street] = paved.streets else return
  var plots = saved_plots(street.layout.route)
  rng.shuffle(edit plots)
  start = starts.choices(street.layout.route)[rng.below(2)].start
  early = paved.after(:place(:house, plots[..1 + rng.below(plots.size)]))
  if early.addresses().is_empty() { return }
  filled = early.with_street_renumbered(street.id, start).after(:place(:house, plots))
  expect filled.with_street_renumbered(street.id, start) == filled
  expect filled.addresses().all((_, address) => address.home.number.suffix == 0)
}
