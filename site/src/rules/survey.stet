// Works out the streets afresh after a change, keeping all that it can of the old ones. First the
// roads and homes are laid out, and then each layout gets an id and a name.
import ./addressing { has_address, have_one_address }
import ./grid { Tile }
import ./ground { Ground }
import ./junctions
import ./keeping
import ./planning
import ./streets { Street }
import ./succession

// `origin` is where the latest stroke began. New streets get ids from `first_id` up.
pub fn survey(land: Ground, before: [Street], origin: Tile?, first_id: Int) -> List<Street> {
  proved require have_one_address(streets.layouts_of(before))
  claim streets.share_out(result, land.roads)
  claim streets.go_straightest(result, land.roads)
  claim junctions.pairs_of(land.roads) returns _
  claim streets.are_traced(result, junctions.pairs_of(land.roads))
  claim streets.address_every_house(result, land)
  claim streets.have_different_names_as_typed(result) and streets.have_different_ids(result)
  claim streets.have_different_caseless_names(result)
  claim streets.lose_only_by_clashes(before, result, land, origin)
  claim if streets.are_apart(before) and streets.have_different_names_as_typed(before) {
    streets.keep_chosen_names(result, before)
  }

  claim every street in before {
    every home in street.layout.homes {
      if keeping.is_spared(home, street.layout, land) {
        has_address(streets.layouts_of(result), home.plot)
      }
    }
  }

  pairs = junctions.pairs_of(land.roads)
  plan = planning.plan_for(before, land, pairs, origin)
  found = succession.streets_for(plan, before, land, first_id)
  proof streets.tracing_goes_straightest(found, pairs, land.roads)
  found
}
