import ./sketch { at, steps }

fn laid_out(corners: [(Int, Int)], plots: [(Int, Int)]) -> Layout {
  route = steps(corners)
  applicants = plots.filter_map(((x, y)) => Applicant {
    plot: at(x, y),
    road: try homes.nearest_frontage(route, at(x, y), junctions.pairs_of(route)),
  })

  Layout(route).welcoming(applicants)
}

fn numbers(layout: Layout) -> Text { layout.homes.map(home => home.number.text()).join(" ") }

test "a longer route keeps the homes, even if it was traced from the other end" {
  short = laid_out([(3, 5), (6, 5)], [(3, 4), (5, 6)])
  longer = carry_over(steps([(9, 5), (0, 5)]), [short])
  expect longer.homes == short.homes and longer.route == steps([(0, 5), (9, 5)])
}

test "a street that's joined on keeps its numbers only if they all fit" {
  whole = steps([(0, 5), (12, 5)])
  senior = laid_out([(0, 5), (3, 5)], [(0, 4), (1, 4)])
  expect numbers(carry_over(whole, [senior, laid_out([(6, 5), (12, 5)], [(9, 4), (6, 6)])]))
    == "1 3 7 2"
  expect numbers(carry_over(whole, [senior, laid_out([(6, 5), (12, 5)], [(9, 4), (6, 4)])]))
    == "1 3"

  // Its 7 is free, but would be on the even side.
  expect numbers(carry_over(whole, [senior, laid_out([(12, 5), (6, 5)], [(9, 6)])])) == "1 3"
}
