// Strokes of road, building and erasing, and the roads that are refused.
part of town

pub type Change =
  | pave(stroke: List<Tile>)
  | place(piece: Piece, tiles: List<Tile>)
  | clear(tiles: List<Tile>)

// Where a stroke of road began.
pub fn Change.origin(self) -> Tile? {
  if self is :pave(stroke) { stroke.first() } else { none }
}

pub fn Town.after(self, change: Change) -> Town {
  // Whatever is joined, split or erased, a home that still has its house and its road only loses
  // its number by a clash with another home.
  claim if succeeds {
    streets.lose_only_by_clashes(@streets, result.streets, result.land, change.origin())
  }

  // Extending a street never changes its homes' numbers, and no home loses its address to a new
  // road.
  claim if succeeds and change is not :clear(_) {
    streets.keep_every_home(result.streets, @streets)
      and every street in result.streets { streets.keeps_numbers(street.layout, @streets) }
  }

  // Nor does a stroke from a street's dead end, wherever it goes. That's refused if it would.
  claim if succeeds {
    every street in @streets {
      if @is_extended(street, change.origin()) {
        every home in street.layout.homes { streets.still_address(result.streets, home, street) }
      }
    }
  }

  // No stroke moves a home that stays in its street. That's refused too.
  claim if succeeds and change.origin() is not none { @moves_nobody_within_a_street(result) }

  // No join replaces a chosen name with one of the council's.
  claim if succeeds { streets.keep_chosen_names(result.streets, @streets) }

  // Building changes nobody's number.
  claim if change is :place(_, _) {
    succeeds and streets.keep_every_number(result.streets, @streets)
  }

  // Erasing spares every road and house that it doesn't touch.
  claim if change is :clear(tiles) { succeeds and keeps_all_but(tiles, result.land, @land) }
  claim if succeeds {
    result.carries_on_the_gazette(self) and result.remembers(self)
  }

  var ground = copy @land
  match change {
    :pave(stroke) => {
      ground.pave(stroke)
      town = @resurveyed(ground, @streets, change.origin())
      @refuse_moves_within_a_street(town, change.origin())
      town
    }
    :place(piece, tiles) => {
      for tile in tiles {
        invariant builds_on(ground, @land) and ground.roads == @land.roads

        ground.place(piece, tile)
      }

      @resurveyed(ground, @streets)
    }
    :clear(tiles) => {
      for tile in Set.of(tiles) {
        invariant keeps_all_but(tiles, ground, @land)

        ground.clear(tile)
      }

      @resurveyed(ground, @streets)
    }
  }
}

// A street that's led round into one of its own corners may then run backward past some of its
// homes. They would have to change their numbers or be on the wrong side, so it isn't allowed.
// Nor is a road that splits and joins streets so that a home is moved without leaving its own.
fn Town.refuse_moves_within_a_street(self, after: Town, origin: Tile?) {
  proved require streets.keep_every_home(after.streets, @streets)
  claim if streets.keep_every_address(after.streets, @streets) { succeeds }
  claim if succeeds and origin is not none { @moves_nobody_within_a_street(after) }
  claim if succeeds {
    every street in @streets {
      if @is_extended(street, origin) {
        every home in street.layout.homes { streets.still_address(after.streets, home, street) }
      }
    }
  }

  start = origin else return
  moves = @moves_to(after)
  proof a_plot_has_one_address(after)
  if moves.is_empty() { return }
  pairs = junctions.pairs_of(after.land.roads)
  extended = if @land.arm_count(start) == 1 { @street_at(start)?.id } else { none }
  prove every street in @streets {
    if @is_extended(street, origin) { extended == street.id }
  } by {
    a_dead_end_is_in_one_street(self, street, start)
  }

  for at, move in moves {
    invariant every passed in moves[..at] {
      passed.was.street != extended and passed.was.street != passed.now.street
    }

    if move.was.street == move.now.street
        or move.was.street == extended
        or @keeps_road_of(move.was, after, pairs) {
      name = move.was.street_name
      fail if @turns_back(move.was.street, after) {
        Refusal.doubles_back(name)
      } else {
        Refusal.splits_and_joins(name)
      }
    }
  }
}

// Whether one of the later streets runs forward along part of this one, and backward along another.
fn Town.turns_back(self, id: Int, after: Town) -> Bool {
  was = @street(id) else panic("an address is in one of its town's streets")
  after.streets.any(
    now => was.layout.route.any(step => now.layout.route.has(step))
      and was.layout.route.any(step => now.layout.route.has(step.reversed()))
  )
}

// Whether the road that this home faced is still in the same street afterward.
fn Town.keeps_road_of(self, address: Address, after: Town, pairs: Pairs) -> Bool {
  proved require junctions.pair_off(pairs, after.land.roads)

  was = @street(address.street) else panic("an address is in one of its town's streets")
  now = after.street(address.street) else return false
  was.layout.refaced(after.land, pairs).homes
    .any(home => home.plot == address.home.plot and covers(now.layout.route, home.frontage))
}
