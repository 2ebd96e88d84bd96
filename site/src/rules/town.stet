// The town: what's on the ground, and the paperwork that goes with it.
import json { Json }

import ./addressing
import ./gazette { Notice }
import ./grid { Step, Tile }
import ./ground { Ground, Piece, builds_on, keeps_all_but }
import ./homes { Home, Number }
import ./junctions { Pairs }
import ./layouts
import ./names { Name }
import ./post_office { Address, address_of, addresses_in }
import ./refusals { Refusal }
import ./register { Register }
import ./routes { covers }
import ./spelling
import ./starts { Start }
import ./streets { Street }
import ./survey
import ./typed_names
import ./typed_numbers

// The ways to get another town.
part town/strokes, town/renaming, town/numbers, town/saving

// What those have in common.
part town/paperwork, town/addresses, town/moves

part town/promises, proofs/town

pub type Town {
  pub readonly name: Text,
  pub readonly land: Ground = Ground(),
  pub readonly streets: List<Street> = [],
  pub readonly notices: List<Notice> = [],
  pub readonly given_up: Register = Map(),
  day: Int = 0,
  next_id: Int = 1,
}
  claim streets.share_out(@streets, @land.roads)
  claim streets.go_straightest(@streets, @land.roads)
  // So the streets depend only on the roads, and on the order that they were drawn in.
  claim if junctions.pairs_of(@land.roads) returns paired { streets.are_traced(@streets, paired) }
  claim @streets.is_empty() or junctions.pairs_of(@land.roads) returns _
  claim streets.address_every_house(@streets, @land)
  claim streets.have_different_names_as_typed(@streets) and streets.have_different_ids(@streets)
  claim streets.have_different_caseless_names(@streets)
  // Only a house that's standing has old addresses.
  claim every plot, _ in @given_up { @land.pieces.get(plot) == :house }

pub fn Town.new(name: Str) -> Town { Town { name } }

pub fn Town.street(self, id: Int) -> read Street? {
  @streets.first_where(street => street.id == id)
}

// The street of the house or the road on this tile. At a junction, one that goes through comes
// first.
pub fn Town.street_at(self, tile: Tile) -> read Street? {
  claim if @land.pieces.get(tile) != :house and @land.arm_count(tile) > 0 {
    every street in @streets {
      if routes.touches(street.layout.route, tile) {
        result is some(found) and @streets.has(found) and routes.touches(found.layout.route, tile)
      }
    }
  }

  if @addresses().get(tile) is some(address) { return @street(address.street) }
  if @land.arm_count(tile) == 0 { return none }
  @streets.max_by(street => street.layout.route.count(step => step.from == tile or step.to == tile))
}
