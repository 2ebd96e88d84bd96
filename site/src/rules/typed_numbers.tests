test "every number from 1 to 999 is read, bare or with any letter" {
  for value in 1..=999 {
    expect number_in("{value}") == Number { value }
    for i, letter in "ABCDEFGHIJKLMNOPQRSTUVWXYZ".chars.list() {
      expect number_in("{value}{letter}") == Number { value, suffix: i + 1 }
    }
  }
}

test "spaces at either end are ignored, and a small letter becomes a capital" {
  expect number_in(each("221b", " 221b ", "\t221B\u{a0}", "\u{3000}221b")).text() == "221B"
}

test "anything else is refused, with its own reason" {
  expect number_in("") fails Refusal.blank_number
  expect number_in("  ") fails Refusal.blank_number
  for typed in ["0", "00", "0A", "1000", "1001", "1001A", "9".repeat(40)] {
    expect number_in(typed) fails Refusal.number_out_of_range
  }

  for typed in ["09", "009B", "0999"] { expect number_in(typed) fails Refusal.leading_zero }
  for typed in [
    "-9", "+9", "9.5", "9 A", "9AB", "B", "B9", "9 9", "1e2", "1_1", "9@", "9[", "9é", "9ı", "９",
  ] {
    expect number_in(typed) fails Refusal.not_a_number
  }
}
