// Reads the number that someone has typed for a house.
import unicode

import ./homes { Number, Suffix }
import ./refusals { Refusal, highest_number }

const digits = ascii_set("0123456789")

// What was typed, as it would be written on a door.
pub fn as_on_a_door(typed: Str) -> Text { unicode.trim(typed).upper_ascii() }

pub fn number_in(typed: Str) -> Number {
  claim if succeeds { result.value <= 999 and result.text() == as_on_a_door(typed) }

  text = as_on_a_door(typed)
  if text.is_empty() { fail Refusal.blank_number }
  length = text.skip(0, digits)
  if length == 0 { fail Refusal.not_a_number }
  suffix = suffix_in(text.bytes[length..]) else fail Refusal.not_a_number

  // Figures can only fail to parse by being too many.
  value = text.bytes[..length].parse_digits(10) else fail Refusal.number_out_of_range
  if not 1 <= value <= highest_number { fail Refusal.number_out_of_range }
  if text[0] == '0' { fail Refusal.leading_zero }
  proof one_decimal(text.bytes[..length])
  Number { value, suffix }
}

fn suffix_in(rest: [u8]) -> Suffix? {
  match rest {
    [] => 0
    [letter] if letter is 'A'..='Z' => Int(letter - 'A') + 1
    else => none
  }
}
