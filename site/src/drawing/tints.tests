import ../rules/sample

test "the seventh street meets the first, so it doesn't share its tint" {
  expect tints(sample.sample_town().streets).values() == [1, 2, 3, 4, 5, 0, 2, 2]
}
