// The two ways to ask for other numbers: Renumber for a street, and Change number for a house.
part of town

// Numbers a street afresh from one of its two starts. If no number would change, no day passes.
pub fn Town.with_street_renumbered(self, id: Int, start: Start) -> Town {
  claim result.land == @land and result.streets.size == @streets.size

  // No other street changes at all. This one keeps its name, and its homes and what they face.
  claim every i in 0..@streets.size {
    (was, now) = (@streets[i], result.streets[i])
    now == was
      or (was.id == id
        and now.id == id
        and now.name == was.name
        and layouts.is_same_but_for_numbers(now.layout, was.layout))
  }

  claim result == self or result.day == @day + 1
  claim result.carries_on_the_gazette(self) and result.remembers(self)

  at = @streets.find_where(street => street.id == id) else panic("only a street can be renumbered")
  earlier = @streets[at].layout
  layout = earlier.renumbered(is_from_end: starts.start_of(earlier.route) != start)
  if layout.homes.all(home => earlier.homes.has(home)) {
    proof an_unchanged_town_has_no_news(self)
    return self
  }

  @with_new_numbers(at, Street { ..@streets[at], layout, has_fixed_direction: true })
}

// Gives a house the number that's typed. If it has that already, no day passes.
pub fn Town.with_house_numbered(self, plot: Tile, typed: Str) -> Town {
  claim if succeeds { result.changes_only_the_number_of(plot, self) }
  claim if succeeds { result.has_number(plot, typed_numbers.as_on_a_door(typed)) }

  claim if @has_number(plot, typed_numbers.as_on_a_door(typed)) {
    succeeds and result == self
  } else {
    fails or result.day == @day + 1
  }

  claim if succeeds {
    result.carries_on_the_gazette(self) and result.remembers(self)
  }

  present = @addresses().get(plot) else panic("only a house with an address has a number to change")

  // The council's own numbers can go past the highest that may be typed.
  if typed_numbers.as_on_a_door(typed) == present.home.number.text() {
    proof an_unchanged_town_has_no_news(self)
    return self
  }

  @with_number(present, typed_numbers.number_in(typed))
}

fn Town.with_number(self, present: Address, number: Number) -> Town {
  proved require @has_address(present)

  // Any number will do that's for the house's side, and that nobody in its street has.
  claim succeeds
    == (number.is_odd() == present.home.number.is_odd() and every street in @streets {
      if street.id == present.street {
        every home in street.layout.homes { home.number != number }
      }
    })

  claim if succeeds { result.changes_only_the_number_of(present.home.plot, self) }
  claim if succeeds {
    result.day == @day + 1 and any street in result.streets {
      any home in street.layout.homes { home.plot == present.home.plot and home.number == number }
    }
  }

  claim if succeeds {
    result.carries_on_the_gazette(self) and result.remembers(self)
  }

  at = @streets.find_where(street => street.id == present.street)
    else panic("an address is in one of its town's streets")
  earlier = @streets[at].layout
  is_odd = present.home.number.is_odd()
  if number.is_odd() != is_odd { fail Refusal.wrong_side(is_odd) }
  if earlier.homes.first_where(home => home.number == number) is some(home) {
    fail Refusal.number_taken(Address { ..present, home }.text())
  }

  @with_new_numbers(at, Street {
    ..@streets[at],
    layout: earlier.with_number(present.home, number),
  })
}

// Puts in place of one street the same street with other numbers. That needs no survey.
fn Town.with_new_numbers(self, at: Size, take street: Street) -> Town {
  proved require at < @streets.size
  proved require street.id == @streets[at].id and street.name == @streets[at].name
  proved require layouts.is_same_but_for_numbers(street.layout, @streets[at].layout)
  proved require if layouts.have_own_plots(@streets[at].layout.homes) {
    layouts.have_own_plots(street.layout.homes)
  }

  claim result.land == @land and result.day == @day + 1 and result.streets.size == @streets.size
  claim every i in 0..@streets.size {
    result.streets[i] == if i == at { street } else { @streets[i] }
  }

  claim result.carries_on_the_gazette(self) and result.remembers(self)

  proof streets.homes_have_their_own_plots(@streets)
  var changed = copy @streets
  changed[at] = street
  proof streets.new_numbers_keep_the_rules(
    @streets,
    changed,
    @land,
    junctions.pairs_of(@land.roads),
  )
  @followed_by(Town { ..copy self, streets: changed })
}
