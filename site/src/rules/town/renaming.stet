// Renaming the town and its streets.
part of town

pub fn Town.named(self, typed: Str) -> Town { Town { ..self, name: typed_names.name_in(typed) } }

pub fn Town.with_street_named(self, id: Int, typed: Str) -> Town {
  claim if succeeds {
    streets.keep_every_number(result.streets, @streets) and result.carries_on_the_gazette(self)
  }

  claim if succeeds { result.remembers(self) }

  text = typed_names.name_in(typed)
  for other in @streets {
    if other.id != id and spelling.caseless_form(other.name.text) == spelling.caseless_form(text) {
      fail Refusal.name_taken(other.name.text)
    }
  }

  @with_name(id, Name { text, origin: :chosen })
}

// Lets the survey name a street again, in place of a name that was chosen for it.
pub fn Town.with_street_released(self, id: Int) -> Town {
  claim streets.keep_every_number(result.streets, @streets) and result.carries_on_the_gazette(self)
  claim result.remembers(self)

  @with_name(id, Name { text: "", origin: :pending })
}

fn Town.with_name(self, id: Int, name: Name) -> Town {
  renamed = @streets.map(street => if street.id == id { Street { ..street, name } } else { street })
  @resurveyed(@land, renamed)
}
