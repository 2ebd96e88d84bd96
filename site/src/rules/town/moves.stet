// Finds the homes that a change has given another number, or handed to another street.
part of town

// To the post office, a home that gets another number or street has moved, whatever did it. The
// page calls that renumbering, but the code's names keep that word for the Renumber command.
pub data Move { was: Address, now: Address }

// The homes that have an address in both towns, but have been given another number or been handed
// to another street. One whose street has only been renamed, split or joined isn't among them.
pub fn Town.moves_to(self, after: Town) -> List<Move> {
  claim every move in result { @is_true_of(move, after) }
  claim every street in @streets {
    every home in street.layout.homes { is_listed_if_moved(home, street, result, after) }
  }

  later = after.addresses()
  proof a_plot_has_one_address(after)
  var moves = List<Move>()
  for index, street in @streets {
    invariant every move in moves { @is_true_of(move, after) }
    invariant every done in @streets[..index] {
      every home in done.layout.homes { is_listed_if_moved(home, done, moves, after) }
    }

    for at, home in street.layout.homes {
      invariant every move in moves { @is_true_of(move, after) }
      invariant every done in @streets[..index] {
        every own in done.layout.homes { is_listed_if_moved(own, done, moves, after) }
      }

      invariant every own in street.layout.homes[..at] {
        is_listed_if_moved(own, street, moves, after)
      }

      now = later.get(home.plot) else continue
      if after.keeps_address(home, street, now) { continue }
      was = Address { street: street.id, street_name: street.name.text, home }
      moves.push(Move { was, now })
    }
  }

  moves
}

// `now` is the address in this town of a home that was in `own`.
fn Town.keeps_address(self, home: Home, own: Street, now: Address) -> Bool {
  proved require @has_address(now) and now.home.plot == home.plot
  claim result == streets.still_address(@streets, home, own)

  proof a_plot_has_one_address(self)
  if now.home.number != home.number { return false }
  heir = @street(now.street) else panic("an address is in one of its town's streets")
  heir.name.text == own.name.text or heir.layout.route.any(step => covers(own.layout.route, step))
}
