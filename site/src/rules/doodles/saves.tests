// Surveying a town again, and opening its save.
import ../sketch { reloaded }
import ../town { SavedTown }
import ./towns { doodle }

test "surveying an unchanged town again changes nothing" (seed: u16) {
  doodle(seed, (_, _, after) => { expect after.after(:clear([])) == after })
}

test "a save that mixes two towns opens as one that needs no more mending" (seed: u16) {
  doodle(seed, (before, _, after) => {
    mixed = SavedTown { ..before.saved(), streets: after.streets + before.streets }
    opened = mixed.restored()
    numbered = opened.streets.flat_map(street => street.layout.homes.map(home => home.plot))
    expect numbered.size == before.addresses().size
      and numbered.all(plot => before.addresses().has(plot))
    expect opened.saved().restored() == opened
  })
}

test "a saved town reads back the same" (seed: u16) {
  doodle(seed, (_, _, after) => { expect reloaded(after) == after })
}
