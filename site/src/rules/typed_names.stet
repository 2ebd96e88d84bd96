// Reads the name that someone has typed for a street or the town.
import unicode

import ./refusals { Refusal, longest_name }
import ./spelling

pub fn name_in(typed: Str) -> Text {
  text = unicode.trim(typed).words().map(word => Text(word)).join(" ")
  if spelling.caseless_form(text).is_empty() { fail Refusal.blank_name }
  if text.char_count() > longest_name { fail Refusal.long_name }
  text
}
