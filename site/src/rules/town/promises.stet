// The words of the town's claims. They're never run.
part of town

pub spec fn Town.has_address(self, address: Address) -> Bool {
  post_office.is_in(@streets, address)
}

// The house on this plot has this address now.
pub spec fn Town.delivers(self, address: Text, plot: Tile) -> Bool {
  any street in @streets {
    any home in street.layout.homes {
      home.plot == plot and address_of(home, street).text() == address
    }
  }
}

pub spec fn Town.has_on_record(self, address: Text, plot: Tile) -> Bool {
  @delivers(address, plot) or register.lists(@given_up, plot, address)
}

// Each house has on record its present address and all that it had on record before, and no other.
pub spec fn Town.remembers(self, before: Town) -> Bool {
  opaque
  every plot: Tile {
    every address: Text {
      @has_on_record(address, plot)
        == (@delivers(address, plot)
          or (@land.pieces.get(plot) == :house and before.has_on_record(address, plot)))
    }
  }
}

// The gazette keeps all that it had. Its new notices tell of every road whose name has changed, and
// of every home whose address has changed in any other way.
pub spec fn Town.carries_on_the_gazette(self, before: Town) -> Bool {
  before.notices.is_prefix_of(@notices)
    and gazette.record_every_renaming(@notices[before.notices.size..], before.streets, @streets)
    and record_every_move(@notices[before.notices.size..], before.streets, @streets)
}

pub spec fn record_every_move(news: [Notice], before: [Street], after: [Street]) -> Bool {
  every was in before {
    every home in was.layout.homes {
      every now in after {
        every later in now.layout.homes {
          if later.plot == home.plot and not streets.still_address(after, home, was) {
            any notice in news {
              notice.event is :moved(from, to)
                and from == address_of(home, was).text()
                and to == address_of(later, now).text()
            }
          }
        }
      }
    }
  }
}

pub spec fn Town.is_true_of(self, move: Move, after: Town) -> Bool {
  after.has_address(move.now) and move.now.home.plot == move.was.home.plot and any own in @streets {
    own.layout.homes.has(move.was.home)
      and move.was == address_of(move.was.home, own)
      and not streets.still_address(after.streets, move.was.home, own)
  }
}

pub spec fn is_listed_if_moved(home: Home, own: Street, moves: [Move], after: Town) -> Bool {
  streets.still_address(after.streets, home, own)
    or not addressing.has_address(streets.layouts_of(after.streets), home.plot)
    or any move in moves { move.was == address_of(home, own) }
}

// A stroke that begins here starts from one of this street's dead ends.
pub spec fn Town.is_extended(self, street: Street, origin: Tile?) -> Bool {
  any last: Step {
    last.to == origin and covers(street.layout.route, last) and @land.ends_with(last)
  }
}

// No house has a different number in a street that has the same id as before.
pub spec fn Town.moves_nobody_within_a_street(self, after: Town) -> Bool {
  every was in @streets {
    every now in after.streets {
      every home in was.layout.homes {
        every later in now.layout.homes {
          if now.id == was.id and later.plot == home.plot { later.number == home.number }
        }
      }
    }
  }
}

// This is what's written on the door of the house on this plot.
pub spec fn Town.has_number(self, plot: Tile, written: Text) -> Bool {
  any street in @streets {
    any home in street.layout.homes { home.plot == plot and home.number.text() == written }
  }
}

// The ground, the streets and their names are as they were, and so is every other home.
pub spec fn Town.changes_only_the_number_of(self, plot: Tile, before: Town) -> Bool {
  @land == before.land and @streets.size == before.streets.size and every i in 0..@streets.size {
    (was, now) = (before.streets[i], @streets[i])
    now.id == was.id
      and now.name == was.name
      and now.has_fixed_direction == was.has_fixed_direction
      and now.layout.route == was.layout.route
      and now.layout.homes.size == was.layout.homes.size
      and every j in 0..was.layout.homes.size {
        (home, later) = (was.layout.homes[j], now.layout.homes[j])
        later == home
          or (home.plot == plot and later.plot == plot and later.frontage == home.frontage)
      }
  }
}
