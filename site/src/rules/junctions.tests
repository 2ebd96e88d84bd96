import ./sketch { at }

table Compass | dx: Int | dy: Int {
  n           | 0       | -1
  ne          | 1       | -1
  e           | 1       | 0
  se          | 1       | 1
  s           | 0       | 1
  sw          | -1      | 1
  w           | -1      | 0
  nw          | -1      | -1
}

fn arm(way: Compass) -> Step { Step { from: at(5, 5), to: at(5 + way.dx, 5 + way.dy) } }

// The pairs at a junction whose arms were laid in this order.
fn paired(ways: [Compass]) -> List<Text> {
  pairs = pair_up(ways.map(arm))
  var found = List<Text>()
  for i, way in ways {
    for other in ways[i..] {
      if pairs.get(arm(way)) == arm(other) { found.push("{way.name}-{other.name}") }
    }
  }

  found
}

test "the straight pair continues through a T, though the corner came first" {
  expect paired([:w, :s, :e]) == ["w-e"]
}

test "both roads continue through a crossroads" {
  expect paired([:n, :e, :s, :w]) == ["n-s", "e-w"]
}

test "a slight bend beats a right angle" { expect paired([:w, :n, :ne]) == ["w-ne"] }

test "at an even fork, the older branch continues" {
  expect paired([:w, :ne, :se]) == ["w-ne"]
  expect paired([:w, :se, :ne]) == ["w-se"]
}

test "a street turns a right angle, but not a hairpin" {
  expect paired([:w, :s]) == ["w-s"]
  expect paired([:w, :sw]) == []
}

test "every junction is crossed by a straightest pair" (ways: Set<Compass>) {
  if ways.size < 3 { return }
  arms = ways.map(arm)
  straightest = arms.flat_map(a => arms.map(b => bend(a, b))).min()
  expect pair_up(arms).any((a, b) => bend(a, b) == straightest)
}
