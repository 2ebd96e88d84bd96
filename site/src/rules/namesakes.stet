// The first word of a street's name, which comes from its surroundings.
import ./grid { Step, Tile }
import ./ground { Ground, Landmark }
import ./routes

const reach = 2
const trees_in_a_wood = 3
const homes_on_a_high_street = 16

pub type Namesake = bustle | landmark(Landmark) | bridge | river | pond | woods | worthy

// A street only changes its namesake for one of a higher rank.
pub table rank(namesake: Namesake) -> Int {
  :bustle         => 5
  :landmark(_)    => 4
  :bridge         => 3
  :river or :pond => 2
  :woods          => 1
  :worthy         => 0
}

// No two streets get the same word, so each namesake has a few.
pub fn words(namesake: Namesake) -> List<Text> {
  match namesake {
    :bustle => ["High"]
    :landmark(:mill) => ["Mill", "Miller's", "Granary"]
    :landmark(:church) => ["Church", "Vicarage", "Steeple"]
    :landmark(:school) => ["School", "Scholars'", "Inkwell"]
    :landmark(:inn) => ["Red Lion", "Tavern", "Ostler's"]
    :landmark(:market) => ["Market", "Butter", "Pedlar's"]
    :landmark(:castle) => ["Castle", "Barbican", "Rampart"]
    :bridge => ["Bridge", "Ford", "Toll"]
    :river => ["River", "Ferry", "Wharf", "Otter"]
    :pond => ["Pond", "Heron", "Mallard", "Lily"]
    :woods => ["Oak", "Elm", "Linden", "Chestnut", "Hazel", "Rowan"]
    :worthy => worthies
  }
}

const worthies: List<Text> = [
  "Lovelace", "Brunel", "Austen", "Darwin", "Seacole", "Turner", "Anning", "Faraday", "Bronte",
  "Telford", "Herschel", "Keats", "Franklin", "Elgar", "Somerville", "Wren", "Hepworth", "Turing",
  "Gaskell", "Halley", "Pankhurst", "Hogarth", "Cavell", "Purcell",
]

pub fn describe(namesake: Namesake) -> Text {
  match namesake {
    :bustle => "its many front doors"
    :landmark(landmark) => "the {landmark.name} nearby"
    :bridge => "its bridge"
    :river => "the river nearby"
    :pond => "the pond nearby"
    :woods => "the trees nearby"
    :worthy => "someone the council admires"
  }
}

// Water is a river if it reaches the edge of the map, and otherwise it's a pond.
pub fn river_tiles(land: Ground) -> Set<Tile> {
  var river = Set<Tile>()
  var waiting = land.tiles_with(:water).filter(tile => tile.is_on_edge())
  while waiting.pop() is some(tile) {
    if land.pieces.get(tile) == :water and river.add(tile) { waiting.extend(tile.neighbors()) }
  }

  river
}

// All that a street could be named after, with the nearest landmarks first.
pub fn around(route: [Step], home_count: Int, land: Ground, river: Set<Tile>) -> List<Namesake> {
  tiles = routes.tiles(route)
  var nearby = Set<Tile>()
  for distance in 0..=reach {
    for tile in tiles { nearby.extend(tile.within(u8(distance))) }
  }

  var found = Set<Namesake>()
  for tile in nearby {
    match land.pieces.get(tile) else continue {
      :landmark(landmark) => found.add(:landmark(landmark))
      :water => found.add(if river.has(tile) { :river } else { :pond })
      :house | :trees => {}
    }
  }

  if home_count >= homes_on_a_high_street { found.add(:bustle) }
  if tiles.any(tile => land.pieces.get(tile) == :water) { found.add(:bridge) }
  if nearby.count(tile => land.pieces.get(tile) == :trees) >= trees_in_a_wood { found.add(:woods) }
  found.add(:worthy)
  found.into_list()
}
