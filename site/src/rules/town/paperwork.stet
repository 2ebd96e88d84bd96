// What follows a change: the survey, the gazette's notices and the register of old addresses.
part of town

fn Town.resurveyed(self, land: Ground, before: [Street], origin: Tile? = none) -> Town {
  proved require streets.layouts_of(before) == streets.layouts_of(@streets)
  claim result.carries_on_the_gazette(self) and result.remembers(self)
  claim result.land == land and streets.lose_only_by_clashes(@streets, result.streets, land, origin)
  claim if before == @streets { streets.keep_chosen_names(result.streets, @streets) }
  claim if builds_on(land, @land) {
    streets.keep_every_home(result.streets, @streets)
      and every street in result.streets { streets.keeps_numbers(street.layout, @streets) }
  }

  claim if builds_on(land, @land) and land.roads == @land.roads {
    streets.keep_every_number(result.streets, @streets)
  }

  found = survey.survey(land, before, origin, @next_id)
  proof if builds_on(land, @land) {
    streets.building_spares_every_home(@streets, @land, land)
    prove before.size == @streets.size
      and every i in 0..before.size { before[i].layout == @streets[i].layout }
    streets.extending_keeps_numbers(@streets, found, @land, land, origin)
    if land.roads == @land.roads {
      streets.the_same_roads_keep_every_number(
        @streets,
        found,
        land.roads,
        junctions.pairs_of(land.roads),
      )
    }
  }

  if land == @land and found == @streets { return Town { ..copy self, land, streets: found } }
  given_up = register.of_standing_houses(@given_up, land)
  @followed_by(Town { ..copy self, land, streets: found, given_up })
}

// All that there is to write down once the streets have changed, whether by a change to the town or
// by opening its save. `lost` has the addresses that the houses are to remember.
data Paperwork { day: Int, news: List<Notice>, lost: Map<Tile, Address> }

fn Town.file(edit self, work: Paperwork) {
  @day = work.day
  @next_id = streets.next_id(@streets, @next_id)
  @notices.extend(work.news)
  register.record(edit @given_up, work.lost, @land, work.day)
}

// Takes a town that has changed since this one, and still has its records. A change takes a day,
// and all that it does to a name or an address is written down.
fn Town.followed_by(self, take town: Town) -> Town {
  proved require town.notices == @notices
  proved require every plot: Tile {
    if town.land.pieces.get(plot) == :house { town.given_up.get(plot) == @given_up.get(plot) }
  }

  claim result.carries_on_the_gazette(self) and result.remembers(self)
  claim result.land == town.land and result.streets == town.streets and result.day == @day + 1

  day = @day + 1
  (earlier, later) = (@addresses(), town.addresses())
  news = @notices_of(town, day)
  town.file(Paperwork { day, news, lost: register.lost_between(earlier, later) })

  // The register goes by the lists of addresses, and the claim goes by the streets.
  prove every plot: Tile {
    every address: Text {
      (earlier.get(plot)?.text() == address) == @delivers(address, plot)
        and (later.get(plot)?.text() == address) == town.delivers(address, plot)
    }
  }

  // This step keeps the proof quick.
  prove every plot: Tile {
    every address: Text {
      register.lists(town.given_up, plot, address)
        == (town.land.pieces.get(plot) == :house
          and (register.lists(@given_up, plot, address)
            or (@delivers(address, plot) and not town.delivers(address, plot))))
    }
  }

  town
}

fn Town.notices_of(self, after: Town, day: Int) -> List<Notice> {
  claim gazette.record_every_renaming(result, @streets, after.streets)
  claim record_every_move(result, @streets, after.streets)

  moved = @moves_to(after).map(move => Notice {
    day,
    street: move.now.street,
    event: :moved(move.was.text(), move.now.text()),
  })

  gazette.notices(day, @streets, after.streets) + moved
}
