// The addresses that the town's houses have, and those that they used to have.
part of town

pub fn Town.addresses(self) -> Map<Tile, Address> {
  claim every plot, address in result { address.home.plot == plot and @has_address(address) }
  claim every street in @streets {
    every home in street.layout.homes { result.get(home.plot) == address_of(home, street) }
  }

  proof a_plot_has_one_address(self)
  addresses_in(@streets)
}

// Whichever two homes are picked, a letter to one can't be meant for the other.
pub proof fn no_two_homes_share_an_address(town: Town, a: (Size, Size), b: (Size, Size)) {
  require a != b and a.0 < town.streets.size and b.0 < town.streets.size

  spec first = town.streets[a.0]
  spec second = town.streets[b.0]

  require a.1 < first.layout.homes.size and b.1 < second.layout.homes.size

  claim first.name.text != second.name.text
    or first.layout.homes[a.1].number != second.layout.homes[b.1].number
  claim address_of(first.layout.homes[a.1], first).text()
    != address_of(second.layout.homes[b.1], second).text()

  addresses_are_written_differently(
    address_of(first.layout.homes[a.1], first),
    address_of(second.layout.homes[b.1], second),
  )
}

// The house's addresses apart from its present one, in the order that they first went out of use.
pub fn Town.old_addresses(self, plot: Tile) -> List<Text> {
  claim every address in result { @has_on_record(address, plot) }
  claim every address: Text {
    if @has_on_record(address, plot) {
      spelling.has_cased_form_in(address, result) != any present: Text {
        @delivers(present, plot) and spelling.has_cased_form_of(address, present)
      }
    }
  }

  claim spelling.have_different_cased_forms(result)

  present = @addresses().get(plot)?.text()
  spelling.listed_once((@given_up.get(plot) else return []).keys(), present)
}

// How many houses have no road running past or round them, and so no address.
pub fn Town.waiting_count(self) -> Int { @land.tiles_with(:house).size - @addresses().size }
