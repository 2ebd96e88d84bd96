// Finds where a ring's numbers begin, by the three rules under "Rings" in README.md.
//
// A ring's *start* is a place on its road, from which the ruler measures. Its *cut* is where its
// numbers begin, which can be anywhere.
import ./ruler { Door, plot_length, saved_pair }

const ring_start = 0

// Where to cut a ring open, so that a new house on this side is numbered as on any other street.
pub fn cut_for(doors: [Door], is_odd: Bool, circuit: Int) -> Int {
  if doors.is_empty() { return ring_start }
  gaps = gaps_between(doors, circuit)
  if end_of_the_first_lap(gaps, circuit) is some(gap) { return gap.cut_after(0) }

  // If the house's own side is empty, it goes by the other.
  own = doors.filter(door => door.is_odd == is_odd)
  side = gaps_between(if own.is_empty() { doors } else { own[..] }, circuit)
  if counts_back_to_the_start(side, circuit) { return ring_start }

  cut_in_the_break(side, gaps, circuit)
}

// Rule 1. If the numbers go once round from the ring's start, this is the gap where they run out.
fn end_of_the_first_lap(gaps: [Gap], circuit: Int) -> Gap? {
  steepest = try gaps.max_by(gap => (gap.fall(), gap.width()))

  // Each set-back house can put the numbers out by a plot, either way.
  leeway = plot_length * gaps.count(gap => gap.from.is_set_back())
  never_leap_ahead = gaps.all(gap => gap.spare_room() >= -leeway)
  go_once_round = (steepest.spare_room() - circuit).abs() <= leeway

  // Number 1 is a plot sooner still if the street was built on before it was closed.
  one = steepest.to.place_of_number_one()
  (earliest, latest) = (ring_start - leeway - plot_length, ring_start + leeway)
  is_one_at_the_start = (one - earliest).floor_mod(circuit) <= latest - earliest
  is_one_in_the_gap = one + leeway > steepest.from.position

  if never_leap_ahead and go_once_round and is_one_at_the_start and is_one_in_the_gap {
    steepest
  } else {
    none
  }
}

// Rule 2. The side's numbers fall to their lowest at a door that has the number that was saved for
// its plot, and they don't count straight on past the ring's start.
fn counts_back_to_the_start(side: [Gap], circuit: Int) -> Bool {
  counts_straight_past = side.last()?.spare_room() == 0
  lowest = side.map(gap => gap.to.pair).min()
  not counts_straight_past
    and side.any(
      gap => (gap.fall() > 0 or gap.ends_a_lap(circuit))
        and gap.to.pair == lowest
        and has_its_saved_pair(gap.to, circuit)
    )
}

// Rule 3. The cut is in the gap where the side's numbers break off.
fn cut_in_the_break(side: [Gap], both_sides: [Gap], circuit: Int) -> Int {
  // Doors across the road may divide this side's gap.
  wide = break_among(side, circuit)
  narrow = break_among(both_sides.filter(gap => wide.has(gap, circuit)), circuit)

  // A house counts from the nearer end, but a door that has its saved number keeps those that were
  // saved before it.
  narrow.cut_after(if has_its_saved_pair(narrow.to, circuit) { 0 } else { narrow.width() / 2 })
}

// The gap where the numbers have gone just once round, or else the widest where they fall or run
// up against the highest.
fn break_among(gaps: [Gap], circuit: Int) -> Gap {
  highest = gaps.map(gap => gap.to.pair).max()
  gaps.max_by(gap => {
    is_break = gap.fall() > 0 or (gap.to.pair == highest and gap.spare_room() > 0)
    (gap.ends_a_lap(circuit), is_break, gap.width(), gap.fall())
  }) else panic("there's a gap after each door")
}

fn has_its_saved_pair(door: Door, circuit: Int) -> Bool {
  door.pair == saved_pair(door.position % circuit)
}

// The stretch of a ring from one door to the next. Across the ring's start, `to` is a lap on.
data Gap { from: Door, to: Door }

// There's a gap after each door, and the last is the one across the ring's start.
fn gaps_between(doors: [Door], circuit: Int) -> List<Gap> {
  var lap = doors.sorted_by(door => (door.position, door.pair))
  first = lap.first() else return []
  lap.push(Door { ..first, position: first.position + circuit })
  List.filled_by(doors.size, i => Gap { from: lap[i], to: lap[i + 1] })
}

fn Gap.width(self) -> Int { @to.position - @from.position }
fn Gap.fall(self) -> Int { @from.pair - @to.pair }

// How much wider the gap is than its numbers need. It's 0 if they count straight on, and less if
// they leap ahead. Round a ring, these add up to its circuit.
fn Gap.spare_room(self) -> Int { @to.place_of_number_one() - @from.place_of_number_one() }

fn Gap.ends_a_lap(self, circuit: Int) -> Bool { @spare_room() == circuit }

fn Gap.has(self, other: Gap, circuit: Int) -> Bool {
  (other.from.position - @from.position).floor_mod(circuit) + other.width() <= @width()
}

// This much of the gap counts on from its first door. The rest counts back from its second, but
// never past number 1.
fn Gap.cut_after(self, share: Int) -> Int {
  max(@from.position + share + 1, @to.place_of_number_one())
}
