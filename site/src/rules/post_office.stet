// The addresses that the streets give their homes.
import ./grid { Tile }
import ./homes { Home }
import ./streets { Street }

// A home as the post office knows it.
pub data Address { street: Int, street_name: Text, home: Home }

pub fn Address.text(self) -> Text { "{@home.number.text()} {@street_name}" }

pub spec fn address_of(home: Home, street: Street) -> Address {
  Address { street: street.id, street_name: street.name.text, home }
}

pub spec fn is_in(all: [Street], address: Address) -> Bool {
  any street in all {
    street.layout.homes.has(address.home) and address == address_of(address.home, street)
  }
}

pub fn addresses_in(all: [Street]) -> Map<Tile, Address> {
  claim every plot, address in result { address.home.plot == plot and is_in(all, address) }
  claim every street in all {
    every home in street.layout.homes { result.has(home.plot) }
  }

  var found = Map<Tile, Address>()
  for index, street in all {
    invariant every plot, address in found { address.home.plot == plot and is_in(all, address) }
    invariant every done in all[..index] {
      every home in done.layout.homes { found.has(home.plot) }
    }

    for home in street.layout.homes {
      found[home.plot] = Address { street: street.id, street_name: street.name.text, home }
    }
  }

  found
}
