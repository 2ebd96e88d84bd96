// Saving a town, and opening a save.
part of town

pub data SavedTown is Json {
  name: Text,
  land: Ground,
  streets: List<Street>,
  notices: List<Notice>,
  given_up: Register = Map(),
  day: Int,
  next_id: Int,
}

pub fn Town.saved(self) -> SavedTown {
  SavedTown {
    name: @name,
    land: @land,
    streets: @streets,
    notices: @notices,
    given_up: @given_up,
    day: @day,
    next_id: @next_id,
  }
}

// Surveying it again leaves a sound town as it was, and puts right one that was edited by hand. An
// older save may have corner houses waiting, and as homes they can earn their street a new name. Or
// it may have a name of the council's that has to give way to a chosen one.
pub fn SavedTown.restored(self) -> Town {
  claim junctions.pairs_of(@land.roads) returns _

  // Opening a town never changes its homes' numbers, unless the save's streets don't match its map.
  claim if streets.fit(@streets, @land) {
    every street in result.streets { streets.keeps_numbers(street.layout, @streets) }
  }

  claim if streets.fit(@streets, @land)
      and streets.are_traced(@streets, junctions.pairs_of(@land.roads)) {
    streets.keep_every_number(result.streets, @streets)
  }

  // Even then, a home that has its house and its road only loses its number by a clash.
  claim if addressing.have_one_address(streets.layouts_of(@streets)) {
    streets.lose_only_by_clashes(@streets, result.streets, @land, none)
  }

  // Opening a town takes no old address from a house that's standing. It gives none either, unless
  // a name has to give way.
  claim every plot: Tile {
    if @land.pieces.get(plot) == :house {
      result.given_up.get(plot) == @given_up.get(plot)
        or (names.one_must_give_way(@streets.map(street => street.name)) and every address: Text {
          if register.lists(@given_up, plot, address) {
            register.lists(result.given_up, plot, address)
          }
        })
    }
  }

  claim @notices.is_prefix_of(result.notices)
  claim if streets.are_apart(@streets) {
    gazette.record_every_renaming(result.notices[@notices.size..], @streets, result.streets)
  }

  found = survey.survey(@land, streets.without_repeated_homes(@streets), none, @next_id)
  proof if streets.fit(@streets, @land) {
    streets.extending_keeps_numbers(@streets, found, @land, @land, none)
    spec pairs = junctions.pairs_of(@land.roads)
    if streets.are_traced(@streets, pairs) {
      streets.the_same_roads_keep_every_number(@streets, found, @land.roads, pairs)
    }
  }

  work = @paperwork_on_opening(found)
  var opened = Town {
    name: @name,
    land: @land,
    streets: found,
    notices: @notices,
    given_up: register.of_standing_houses(@given_up, @land),
    day: @day,
    next_id: @next_id,
  }

  opened.file(work)
  opened
}

// Opening has less to write down than a change does. Only streets get notices, and it takes no day
// if none does. The houses only remember the addresses that they were saved with if a name has had
// to give way.
fn SavedTown.paperwork_on_opening(self, found: [Street]) -> Paperwork {
  news = gazette.notices(@day + 1, @streets, found)
  lost = if names.one_must_give_way(@streets.map(street => street.name)) {
    register.lost_between(addresses_in(@streets), addresses_in(found))
  } else {
    Map<Tile, Address>()
  }

  Paperwork { day: if news.is_empty() { @day } else { @day + 1 }, news, lost }
}

pub proof fn a_town_opens_with_the_numbers_that_it_was_saved_with(town: Town) {
  claim if town.saved().restored() returns opened {
    streets.keep_every_number(opened.streets, town.streets)
  }
}
