// The town: what's on the ground, and the paperwork that goes with it.
import json { Json }

import ./addressing
import ./gazette { Notice }
import ./grid { Step, Tile }
import ./ground { Ground, Piece, builds_on, keeps_all_but }
import ./homes { Home, Number }
import ./junctions { Pairs }
import ./layouts
import ./names { Name }
import ./post_office { Address, address_of, addresses_in }
import ./refusals { Refusal }
import ./register { Register }
import ./routes { covers }
import ./spelling
import ./starts { Start }
import ./streets { Street }
import ./survey
import ./typed_names
import ./typed_numbers

part proofs/town

pub type Change =
  | pave(stroke: List<Tile>)
  | place(piece: Piece, tiles: List<Tile>)
  | clear(tiles: List<Tile>)

// Where a stroke of road began.
pub fn Change.origin(self) -> Tile? {
  if self is :pave(stroke) { stroke.first() } else { none }
}

pub type Town {
  pub readonly name: Text,
  pub readonly land: Ground = Ground(),
  pub readonly streets: List<Street> = [],
  pub readonly notices: List<Notice> = [],
  pub readonly given_up: Register = Map(),
  day: Int = 0,
  next_id: Int = 1,
}
  claim streets.share_out(@streets, @land.roads)
  claim streets.go_straightest(@streets, @land.roads)
  // So the streets depend only on the roads, and on the order that they were drawn in.
  claim if junctions.pairs_of(@land.roads) returns paired { streets.are_traced(@streets, paired) }
  claim @streets.is_empty() or junctions.pairs_of(@land.roads) returns _
  claim streets.address_every_house(@streets, @land)
  claim streets.have_different_names(@streets) and streets.have_different_ids(@streets)
  claim streets.have_unlike_names(@streets)
  // Only a house that's standing has old addresses.
  claim every plot, _ in @given_up { @land.pieces.get(plot) == :house }

pub data SavedTown is Json {
  name: Text,
  land: Ground,
  streets: List<Street>,
  notices: List<Notice>,
  given_up: Register = Map(),
  day: Int,
  next_id: Int,
}

pub fn Town.saved(self) -> SavedTown {
  SavedTown {
    name: @name,
    land: @land,
    streets: @streets,
    notices: @notices,
    given_up: @given_up,
    day: @day,
    next_id: @next_id,
  }
}

// Surveying it again leaves a sound town as it was, and puts right one that was edited by hand. An
// older save may have corner houses waiting, and as homes they can earn their street a new name. Or
// it may have a name of the council's that has to give way to a chosen one.
pub fn SavedTown.restored(self) -> Town {
  claim junctions.pairs_of(@land.roads) returns _

  // Opening a town never renumbers its homes, unless the save's streets don't match its map.
  claim if streets.fit(@streets, @land) {
    every street in result.streets { streets.keeps_numbers(street.layout, @streets) }
  }

  claim if streets.fit(@streets, @land)
      and streets.are_traced(@streets, junctions.pairs_of(@land.roads)) {
    streets.keep_every_number(result.streets, @streets)
  }

  // Even then, a home that has its house and its road only loses its number by a clash.
  claim if addressing.have_one_address(streets.layouts_of(@streets)) {
    streets.lose_only_by_clashes(@streets, result.streets, @land, none)
  }

  // Opening a town takes no old address from a house that's standing. It gives none either, unless
  // a name has to give way.
  claim every plot: Tile {
    if @land.pieces.get(plot) == :house {
      result.given_up.get(plot) == @given_up.get(plot)
        or (names.have_a_clash(@streets.map(street => street.name)) and every address: Text {
          if register.lists(@given_up, plot, address) {
            register.lists(result.given_up, plot, address)
          }
        })
    }
  }

  claim @notices.is_prefix_of(result.notices)
  claim if streets.are_apart(@streets) {
    gazette.record_every_renaming(result.notices[@notices.size..], @streets, result.streets)
  }

  found = survey.survey(@land, streets.without_repeated_homes(@streets), none, @next_id)
  proof if streets.fit(@streets, @land) {
    streets.extending_keeps_numbers(@streets, found, @land, @land, none)
    spec pairs = junctions.pairs_of(@land.roads)
    if streets.are_traced(@streets, pairs) {
      streets.the_same_roads_keep_every_number(@streets, found, @land.roads, pairs)
    }
  }

  next_id = streets.next_id(found, @next_id)
  news = gazette.notices(@day + 1, @streets, found)
  day = if news.is_empty() { @day } else { @day + 1 }
  notices = @notices + news
  var lost = copy @given_up
  if names.have_a_clash(@streets.map(street => street.name)) {
    register.record(edit lost, addresses_in(@streets), addresses_in(found), day)
  }

  given_up = register.of_standing_houses(lost, @land)
  Town { name: @name, land: @land, streets: found, notices, given_up, day, next_id }
}

pub proof fn a_town_opens_with_the_numbers_that_it_was_saved_with(town: Town) {
  claim if town.saved().restored() returns opened {
    streets.keep_every_number(opened.streets, town.streets)
  }
}

pub fn Town.new(name: Str) -> Town { Town { name } }

// Whichever two homes are picked, a letter to one can't be meant for the other.
pub proof fn no_two_homes_share_an_address(town: Town, a: (Size, Size), b: (Size, Size)) {
  require a != b and a.0 < town.streets.size and b.0 < town.streets.size

  spec first = town.streets[a.0]
  spec second = town.streets[b.0]

  require a.1 < first.layout.homes.size and b.1 < second.layout.homes.size

  claim first.name.text != second.name.text
    or first.layout.homes[a.1].number != second.layout.homes[b.1].number
  claim address_of(first.layout.homes[a.1], first).text()
    != address_of(second.layout.homes[b.1], second).text()

  addresses_are_written_differently(
    address_of(first.layout.homes[a.1], first),
    address_of(second.layout.homes[b.1], second),
  )
}

pub fn Town.after(self, change: Change) -> Town {
  // Whatever is joined, split or erased, a home that still has its house and its road only loses
  // its number by a clash with another home.
  claim if succeeds {
    streets.lose_only_by_clashes(@streets, result.streets, result.land, change.origin())
  }

  // Extending a street never renumbers its homes, and no home loses its address to a new road.
  claim if succeeds and change is not :clear(_) {
    streets.keep_every_home(result.streets, @streets)
      and every street in result.streets { streets.keeps_numbers(street.layout, @streets) }
  }

  // Nor does a stroke from a street's dead end, wherever it goes. That's refused if it would.
  claim if succeeds {
    every street in @streets {
      if @is_extended(street, change.origin()) {
        every home in street.layout.homes { streets.still_address(result.streets, home, street) }
      }
    }
  }

  // No stroke renumbers a home that stays in its street. That's refused too.
  claim if succeeds and change.origin() is not none { @renumbers_within_no_street(result) }

  // No join replaces a chosen name with one of the council's.
  claim if succeeds { streets.keep_chosen_names(result.streets, @streets) }

  // Building renumbers nobody.
  claim if change is :place(_, _) {
    succeeds and streets.keep_every_number(result.streets, @streets)
  }

  // Erasing spares every road and house that it doesn't touch.
  claim if change is :clear(tiles) { succeeds and keeps_all_but(tiles, result.land, @land) }
  claim if succeeds {
    result.carries_on_the_gazette(self) and result.remembers(self)
  }

  var ground = copy @land
  match change {
    :pave(stroke) => {
      ground.pave(stroke)
      town = @resurveyed(ground, @streets, change.origin())
      @refuse_renumbering_within(town, change.origin())
      town
    }
    :place(piece, tiles) => {
      for tile in tiles {
        invariant builds_on(ground, @land) and ground.roads == @land.roads

        ground.place(piece, tile)
      }

      @resurveyed(ground, @streets)
    }
    :clear(tiles) => {
      for tile in Set.of(tiles) {
        invariant keeps_all_but(tiles, ground, @land)

        ground.clear(tile)
      }

      @resurveyed(ground, @streets)
    }
  }
}

fn Town.resurveyed(self, land: Ground, before: [Street], origin: Tile? = none) -> Town {
  proved require streets.layouts_of(before) == streets.layouts_of(@streets)
  claim result.carries_on_the_gazette(self) and result.remembers(self)
  claim result.land == land and streets.lose_only_by_clashes(@streets, result.streets, land, origin)
  claim if before == @streets { streets.keep_chosen_names(result.streets, @streets) }
  claim if builds_on(land, @land) {
    streets.keep_every_home(result.streets, @streets)
      and every street in result.streets { streets.keeps_numbers(street.layout, @streets) }
  }

  claim if builds_on(land, @land) and land.roads == @land.roads {
    streets.keep_every_number(result.streets, @streets)
  }

  found = survey.survey(land, before, origin, @next_id)
  proof if builds_on(land, @land) {
    streets.building_spares_every_home(@streets, @land, land)
    prove before.size == @streets.size
      and every i in 0..before.size { before[i].layout == @streets[i].layout }
    streets.extending_keeps_numbers(@streets, found, @land, land, origin)
    if land.roads == @land.roads {
      streets.the_same_roads_keep_every_number(
        @streets,
        found,
        land.roads,
        junctions.pairs_of(land.roads),
      )
    }
  }

  if land == @land and found == @streets { return Town { ..copy self, land, streets: found } }
  next_id = streets.next_id(found, @next_id)
  given_up = register.of_standing_houses(@given_up, land)
  @followed_by(Town { ..copy self, land, streets: found, given_up, day: @day + 1, next_id })
}

// Does the day's paperwork for a town that has changed since this one.
fn Town.followed_by(self, take town: Town) -> Town {
  proved require town.notices == @notices
  claim result.carries_on_the_gazette(self) and result.remembers(self)
  claim result.land == town.land and result.streets == town.streets and result.day == town.day

  town.notices.extend(@notices_of(town))
  (earlier, later) = (@addresses(), town.addresses())
  var given_up = copy @given_up
  register.record(edit given_up, earlier, later, town.day)
  town.given_up = register.of_standing_houses(given_up, town.land)

  // The register goes by the lists of addresses, and the claim goes by the streets.
  prove every plot: Tile {
    every address: Text {
      (earlier.get(plot)?.text() == address) == @delivers(address, plot)
        and (later.get(plot)?.text() == address) == town.delivers(address, plot)
    }
  }

  // This step keeps the proof quick.
  prove every plot: Tile {
    every address: Text {
      register.lists(town.given_up, plot, address)
        == (town.land.pieces.get(plot) == :house
          and (register.lists(@given_up, plot, address)
            or (@delivers(address, plot) and not town.delivers(address, plot))))
    }
  }

  town
}

// The house on this plot has this address now.
pub spec fn Town.delivers(self, address: Text, plot: Tile) -> Bool {
  any street in @streets {
    any home in street.layout.homes {
      home.plot == plot and address_of(home, street).text() == address
    }
  }
}

pub spec fn Town.has_on_record(self, address: Text, plot: Tile) -> Bool {
  @delivers(address, plot) or register.lists(@given_up, plot, address)
}

// Each house has on record its present address and all that it had on record before, and no other.
pub spec fn Town.remembers(self, before: Town) -> Bool {
  opaque
  every plot: Tile {
    every address: Text {
      @has_on_record(address, plot)
        == (@delivers(address, plot)
          or (@land.pieces.get(plot) == :house and before.has_on_record(address, plot)))
    }
  }
}

// The gazette keeps all that it had. Its new notices tell of every road whose name has changed, and
// of every home whose address has changed in any other way.
pub spec fn Town.carries_on_the_gazette(self, before: Town) -> Bool {
  before.notices.is_prefix_of(@notices)
    and gazette.record_every_renaming(@notices[before.notices.size..], before.streets, @streets)
    and record_every_move(@notices[before.notices.size..], before.streets, @streets)
}

pub spec fn record_every_move(news: [Notice], before: [Street], after: [Street]) -> Bool {
  every was in before {
    every home in was.layout.homes {
      every now in after {
        every later in now.layout.homes {
          if later.plot == home.plot and not streets.still_address(after, home, was) {
            any notice in news {
              notice.event is :renumbered(from, to)
                and from == address_of(home, was).text()
                and to == address_of(later, now).text()
            }
          }
        }
      }
    }
  }
}

fn Town.notices_of(self, after: Town) -> List<Notice> {
  claim gazette.record_every_renaming(result, @streets, after.streets)
  claim record_every_move(result, @streets, after.streets)

  renumbered = @renumberings(after).map(move => Notice {
    day: after.day,
    street: move.now.street,
    event: :renumbered(move.was.text(), move.now.text()),
  })

  gazette.notices(after.day, @streets, after.streets) + renumbered
}

// A stroke that begins here starts from one of this street's dead ends.
pub spec fn Town.is_extended(self, street: Street, origin: Tile?) -> Bool {
  any last: Step {
    last.to == origin and covers(street.layout.route, last) and @land.ends_with(last)
  }
}

// A street that's led round into one of its own corners may then run backward past some of its
// homes. They would have to change their numbers or be on the wrong side, so it isn't allowed.
// Nor is a road that splits and joins streets so that a home is renumbered without leaving its own.
fn Town.refuse_renumbering_within(self, after: Town, origin: Tile?) {
  proved require streets.keep_every_home(after.streets, @streets)
  claim if streets.keep_every_address(after.streets, @streets) { succeeds }
  claim if succeeds and origin is not none { @renumbers_within_no_street(after) }
  claim if succeeds {
    every street in @streets {
      if @is_extended(street, origin) {
        every home in street.layout.homes { streets.still_address(after.streets, home, street) }
      }
    }
  }

  start = origin else return
  moves = @renumberings(after)
  proof a_plot_has_one_address(after)
  if moves.is_empty() { return }
  pairs = junctions.pairs_of(after.land.roads)
  extended = if @land.arm_count(start) == 1 { @street_at(start)?.id } else { none }
  prove every street in @streets {
    if @is_extended(street, origin) { extended == street.id }
  } by {
    a_dead_end_is_in_one_street(self, street, start)
  }

  for at, move in moves {
    invariant every passed in moves[..at] {
      passed.was.street != extended and passed.was.street != passed.now.street
    }

    if move.was.street == move.now.street
        or move.was.street == extended
        or @keeps_road_of(move.was, after, pairs) {
      name = move.was.street_name
      fail if @turns_back(move.was.street, after) {
        Refusal.doubles_back(name)
      } else {
        Refusal.splits_and_joins(name)
      }
    }
  }
}

// Whether one of the later streets runs forward along part of this one, and backward along another.
fn Town.turns_back(self, id: Int, after: Town) -> Bool {
  was = @street(id) else panic("an address is in one of its town's streets")
  after.streets.any(
    now => was.layout.route.any(step => now.layout.route.has(step))
      and was.layout.route.any(step => now.layout.route.has(step.reversed()))
  )
}

// No house has a different number in a street that has the same id as before.
pub spec fn Town.renumbers_within_no_street(self, after: Town) -> Bool {
  every was in @streets {
    every now in after.streets {
      every home in was.layout.homes {
        every later in now.layout.homes {
          if now.id == was.id and later.plot == home.plot { later.number == home.number }
        }
      }
    }
  }
}

// Whether the road that this home faced is still in the same street afterward.
fn Town.keeps_road_of(self, address: Address, after: Town, pairs: Pairs) -> Bool {
  proved require junctions.pair_off(pairs, after.land.roads)

  was = @street(address.street) else panic("an address is in one of its town's streets")
  now = after.street(address.street) else return false
  was.layout.refaced(after.land, pairs).homes
    .any(home => home.plot == address.home.plot and covers(now.layout.route, home.frontage))
}

pub spec fn Town.has_address(self, address: Address) -> Bool {
  post_office.is_in(@streets, address)
}

pub fn Town.addresses(self) -> Map<Tile, Address> {
  claim every plot, address in result { address.home.plot == plot and @has_address(address) }
  claim every street in @streets {
    every home in street.layout.homes { result.get(home.plot) == address_of(home, street) }
  }

  proof a_plot_has_one_address(self)
  addresses_in(@streets)
}

pub proof fn a_plot_has_one_address(town: Town) {
  claim every a in town.streets {
    every b in town.streets {
      every first in a.layout.homes {
        every second in b.layout.homes {
          if first.plot == second.plot { a == b and first == second }
        }
      }
    }
  }
}

// The house's addresses apart from its present one, in the order that they first went out of use.
pub fn Town.old_addresses(self, plot: Tile) -> List<Text> {
  claim every address in result { @has_on_record(address, plot) }
  claim every address: Text {
    if @has_on_record(address, plot) {
      spelling.is_among(address, result) != any present: Text {
        @delivers(present, plot) and spelling.looks_like(address, present)
      }
    }
  }

  claim spelling.look_different(result)

  present = @addresses().get(plot)?.text()
  spelling.others((@given_up.get(plot) else return []).keys(), present)
}

// How many houses have no road running past or round them, and so no address.
pub fn Town.waiting_count(self) -> Int { @land.tiles_with(:house).size - @addresses().size }

pub data Renumbering { was: Address, now: Address }

// The homes that have an address in both towns, but have been given another number or been handed
// to another street. One whose street has only been renamed, split or joined isn't among them.
pub fn Town.renumberings(self, after: Town) -> List<Renumbering> {
  claim every move in result { @is_true_of(move, after) }
  claim every street in @streets {
    every home in street.layout.homes { is_listed_if_moved(home, street, result, after) }
  }

  later = after.addresses()
  proof a_plot_has_one_address(after)
  var moves = List<Renumbering>()
  for index, street in @streets {
    invariant every move in moves { @is_true_of(move, after) }
    invariant every done in @streets[..index] {
      every home in done.layout.homes { is_listed_if_moved(home, done, moves, after) }
    }

    for at, home in street.layout.homes {
      invariant every move in moves { @is_true_of(move, after) }
      invariant every done in @streets[..index] {
        every own in done.layout.homes { is_listed_if_moved(own, done, moves, after) }
      }

      invariant every own in street.layout.homes[..at] {
        is_listed_if_moved(own, street, moves, after)
      }

      now = later.get(home.plot) else continue
      if after.keeps_address(home, street, now) { continue }
      was = Address { street: street.id, street_name: street.name.text, home }
      moves.push(Renumbering { was, now })
    }
  }

  moves
}

pub spec fn Town.is_true_of(self, move: Renumbering, after: Town) -> Bool {
  after.has_address(move.now) and move.now.home.plot == move.was.home.plot and any own in @streets {
    own.layout.homes.has(move.was.home)
      and move.was == address_of(move.was.home, own)
      and not streets.still_address(after.streets, move.was.home, own)
  }
}

pub spec fn is_listed_if_moved(home: Home, own: Street, moves: [Renumbering], after: Town) -> Bool {
  streets.still_address(after.streets, home, own)
    or not addressing.has_address(streets.layouts_of(after.streets), home.plot)
    or any move in moves { move.was == address_of(home, own) }
}

// `now` is the address in this town of a home that was in `own`.
fn Town.keeps_address(self, home: Home, own: Street, now: Address) -> Bool {
  proved require @has_address(now) and now.home.plot == home.plot
  claim result == streets.still_address(@streets, home, own)

  proof a_plot_has_one_address(self)
  if now.home.number != home.number { return false }
  heir = @street(now.street) else panic("an address is in one of its town's streets")
  heir.name.text == own.name.text or heir.layout.route.any(step => covers(own.layout.route, step))
}

pub fn Town.street(self, id: Int) -> read Street? {
  @streets.first_where(street => street.id == id)
}

// The street of the house or the road on this tile. At a junction, one that goes through comes
// first.
pub fn Town.street_at(self, tile: Tile) -> read Street? {
  claim if @land.pieces.get(tile) != :house and @land.arm_count(tile) > 0 {
    every street in @streets {
      if routes.touches(street.layout.route, tile) {
        result is some(found) and @streets.has(found) and routes.touches(found.layout.route, tile)
      }
    }
  }

  if @addresses().get(tile) is some(address) { return @street(address.street) }
  if @land.arm_count(tile) == 0 { return none }
  @streets.max_by(street => street.layout.route.count(step => step.from == tile or step.to == tile))
}

pub fn Town.named(self, typed: Str) -> Town { Town { ..self, name: typed_names.name_in(typed) } }

pub fn Town.with_street_named(self, id: Int, typed: Str) -> Town {
  claim if succeeds {
    streets.keep_every_number(result.streets, @streets) and result.carries_on_the_gazette(self)
  }

  claim if succeeds { result.remembers(self) }

  text = typed_names.name_in(typed)
  for other in @streets {
    if other.id != id and names.key(other.name.text) == names.key(text) {
      fail Refusal.name_taken(other.name.text)
    }
  }

  @with_name(id, Name { text, origin: :chosen })
}

// Lets the survey name a street again, in place of a name that was chosen for it.
pub fn Town.with_street_released(self, id: Int) -> Town {
  claim streets.keep_every_number(result.streets, @streets) and result.carries_on_the_gazette(self)
  claim result.remembers(self)

  @with_name(id, Name { text: "", origin: :pending })
}

fn Town.with_name(self, id: Int, name: Name) -> Town {
  renamed = @streets.map(street => if street.id == id { Street { ..street, name } } else { street })
  @resurveyed(@land, renamed)
}

// Numbers a street afresh from one of its two starts. If no number would change, no day passes.
pub fn Town.with_street_renumbered(self, id: Int, start: Start) -> Town {
  claim result.land == @land and result.streets.size == @streets.size

  // No other street changes at all. This one keeps its name, and its homes and what they face.
  claim every i in 0..@streets.size {
    (was, now) = (@streets[i], result.streets[i])
    now == was
      or (was.id == id
        and now.id == id
        and now.name == was.name
        and layouts.is_renumbering(now.layout, was.layout))
  }

  claim result == self or result.day == @day + 1
  claim result.carries_on_the_gazette(self) and result.remembers(self)

  at = @streets.find_where(street => street.id == id) else panic("only a street can be renumbered")
  earlier = @streets[at].layout
  layout = earlier.renumbered(is_from_end: starts.start_of(earlier.route) != start)
  if layout.homes.all(home => earlier.homes.has(home)) {
    proof an_unchanged_town_has_no_news(self)
    return self
  }

  proof streets.homes_have_their_own_plots(@streets)
  var renumbered = copy @streets
  renumbered[at] = Street { ..@streets[at], layout, has_fixed_direction: true }
  proof streets.renumbering_keeps_the_rules(
    @streets,
    renumbered,
    @land,
    junctions.pairs_of(@land.roads),
  )
  @followed_by(Town { ..copy self, streets: renumbered, day: @day + 1 })
}

// Gives a house the number that's typed. If it has that already, no day passes.
pub fn Town.with_house_numbered(self, plot: Tile, typed: Str) -> Town {
  claim if succeeds { result.changes_only_the_number_of(plot, self) }
  claim if succeeds { result.has_number(plot, typed_numbers.tidied(typed)) }

  claim if @has_number(plot, typed_numbers.tidied(typed)) {
    succeeds and result == self
  } else {
    fails or result.day == @day + 1
  }

  claim if succeeds {
    result.carries_on_the_gazette(self) and result.remembers(self)
  }

  present = @addresses().get(plot) else panic("only a house with an address has a number to change")

  // The council's own numbers can go past the highest that may be typed.
  if typed_numbers.tidied(typed) == present.home.number.text() {
    proof an_unchanged_town_has_no_news(self)
    return self
  }

  @with_number(present, typed_numbers.number_in(typed))
}

// This is what's written on the door of the house on this plot.
pub spec fn Town.has_number(self, plot: Tile, written: Text) -> Bool {
  any street in @streets {
    any home in street.layout.homes { home.plot == plot and home.number.text() == written }
  }
}

// The ground, the streets and their names are as they were, and so is every other home.
pub spec fn Town.changes_only_the_number_of(self, plot: Tile, before: Town) -> Bool {
  @land == before.land and @streets.size == before.streets.size and every i in 0..@streets.size {
    (was, now) = (before.streets[i], @streets[i])
    now.id == was.id
      and now.name == was.name
      and now.has_fixed_direction == was.has_fixed_direction
      and now.layout.route == was.layout.route
      and now.layout.homes.size == was.layout.homes.size
      and every j in 0..was.layout.homes.size {
        (home, later) = (was.layout.homes[j], now.layout.homes[j])
        later == home
          or (home.plot == plot and later.plot == plot and later.frontage == home.frontage)
      }
  }
}

fn Town.with_number(self, present: Address, number: Number) -> Town {
  proved require @has_address(present)

  // Any number will do that's for the house's side, and that nobody in its street has.
  claim succeeds
    == (number.is_odd() == present.home.number.is_odd() and every street in @streets {
      if street.id == present.street {
        every home in street.layout.homes { home.number != number }
      }
    })

  claim if succeeds { result.changes_only_the_number_of(present.home.plot, self) }
  claim if succeeds {
    result.day == @day + 1 and any street in result.streets {
      any home in street.layout.homes { home.plot == present.home.plot and home.number == number }
    }
  }

  claim if succeeds {
    result.carries_on_the_gazette(self) and result.remembers(self)
  }

  at = @streets.find_where(street => street.id == present.street)
    else panic("an address is in one of its town's streets")
  earlier = @streets[at].layout
  is_odd = present.home.number.is_odd()
  if number.is_odd() != is_odd { fail Refusal.wrong_side(is_odd) }
  if earlier.homes.first_where(home => home.number == number) is some(home) {
    fail Refusal.number_taken(Address { ..present, home }.text())
  }

  proof streets.homes_have_their_own_plots(@streets)
  var renumbered = copy @streets
  renumbered[at] = Street { ..@streets[at], layout: earlier.with_number(present.home, number) }
  proof streets.renumbering_keeps_the_rules(
    @streets,
    renumbered,
    @land,
    junctions.pairs_of(@land.roads),
  )
  @followed_by(Town { ..copy self, streets: renumbered, day: @day + 1 })
}
