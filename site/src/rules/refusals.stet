// Why a change to the town is refused, and how that's put to the person who asked for it.

pub const longest_name = 28
pub const highest_number = 999

pub type Refusal =
  | doubles_back(street: Text)
  | splits_and_joins(street: Text)
  | blank_name
  | long_name
  | name_taken(street: Text)
  | blank_number
  | not_a_number
  | number_out_of_range
  | leading_zero
  | wrong_side(is_odd: Bool)
  | number_taken(address: Text)

pub fn Refusal.message(self) -> Text {
  match self {
    :doubles_back(street) =>
      "That road would turn {street} back on itself, and swap its odd and even sides."
    :splits_and_joins(street) =>
      "That road would split one street and join two at once, and renumber homes within {street}."
    :blank_name => "Type a name first."
    :long_name => "A name can have {longest_name} characters at most."
    :name_taken(street) => "There's already a street called {street}."
    :blank_number => "Type a number first."
    :not_a_number => "Type a whole number, with at most one letter straight after it, as in 221B."
    :number_out_of_range => "A number has to be from 1 to {highest_number}."
    :leading_zero => "A number can't begin with 0."
    :wrong_side(true) => "This house is on the odd side of its street, so it needs an odd number."
    :wrong_side(false) =>
      "This house is on the even side of its street, so it needs an even number."
    :number_taken(address) => "Another house is already {address}."
  }
}
