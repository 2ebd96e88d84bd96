import ./sketch { at, steps }

fn build(edit built: List<Home>, route: [Step], plots: [(Int, Int)]) -> Text {
  for (x, y) in plots {
    plot = at(x, y)
    frontage = homes.nearest_frontage(route, plot) else panic("no road runs past the plot")
    built.push(new_home(plot, frontage, route, built))
  }

  built.map(home => home.number.text()).join(" ")
}

test "numbers are saved for empty plots, whatever order the houses come in" {
  var built = List<Home>()
  expect build(edit built, steps([(0, 5), (9, 5)]), [
    (4, 4), (0, 4), (4, 6), (1, 6), (2, 4), (9, 4),
  ]) == "9 1 10 4 5 19"
}

test "houses before number 1 take letters" {
  var built = List<Home>()
  expect build(edit built, steps([(5, 5), (9, 5)]), [(5, 4), (6, 6)]) == "1 4"
  expect build(edit built, steps([(0, 5), (9, 5)]), [(4, 4), (3, 4), (4, 6), (3, 6)])
    == "1 4 1A 1B 2 2A"
}

test "a house that's squeezed between two others takes a letter" {
  var built = List<Home>()
  expect build(edit built, steps([(0, 1), (4, 5)]), [(1, 1), (2, 2), (2, 1)]) == "1 3 1A"
}

test "after Z comes the next number on that side" {
  expect Number { value: 1, suffix: 26 }.text() == "1Z"
  expect next_on_its_side(Number { value: 1, suffix: 26 }).text() == "3"
}
