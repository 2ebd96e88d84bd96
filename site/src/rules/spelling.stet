// When two names or two addresses count as the same. Typed and pasted text can differ in ways that
// nobody sees or means, so each is kept as it was typed, and is compared in one of two forms.
//
// - The cased form is how it looks, capitals and all. A list of old names or old addresses has each
//   cased form once.
// - The caseless form ignores capitals too. It says whether a name is taken, and whether an address
//   is the one that's searched for.
import unicode

// The text with single plain spaces between its words, plain apostrophes, and nothing that's
// unseen.
pub fn cased_form(text: Str) -> Text {
  var seen = ""
  for letter in text.chars {
    // The blank braille pattern isn't a space to Unicode, but it looks just like one.
    if letter.is_space() or letter == '\u{2800}' {
      seen.push(' ')
    } else if letter is '‘' | '’' {
      seen.push('\'')
    } else if not shows_nothing(letter) {
      seen.push_char(letter)
    }
  }

  seen.words().list().join(" ")
}

pub fn caseless_form(text: Str) -> Text { unicode.name_key(cased_form(text)) }

// U+FFF9 to U+FFFC mark annotations and objects, and a browser draws nothing for them.
fn shows_nothing(letter: Char) -> Bool {
  unicode.is_default_ignorable(letter)
    or unicode.category(letter) == :control
    or letter is '\u{fff9}'..='\u{fffc}'
}

// The first of these with each cased form, leaving out any that has the present one's.
pub fn listed_once(texts: [Text], present: Text?) -> List<Text> {
  claim every text in result { texts.has(text) and not has_cased_form_of(text, present) }
  claim every text in texts {
    has_cased_form_of(text, present) or has_cased_form_in(text, result)
  }

  claim have_different_cased_forms(result)

  var seen = Set<Text>(), found = List<Text>()
  if present is some(text) { seen.add(cased_form(text)) }
  for text in texts {
    invariant every form in seen {
      (present is some(own) and cased_form(own) == form)
        or any kept in found { cased_form(kept) == form }
    }

    invariant every kept in found {
      texts.has(kept) and seen.has(cased_form(kept)) and not has_cased_form_of(kept, present)
    }

    invariant if present is some(own) { seen.has(cased_form(own)) }

    if seen.add(cased_form(text)) { found.push(text) }
  }

  found
}

pub spec fn has_cased_form_of(text: Text, other: Text?) -> Bool {
  other is some(present) and cased_form(text) == cased_form(present)
}

pub spec fn has_cased_form_in(text: Text, texts: [Text]) -> Bool {
  any other in texts { cased_form(other) == cased_form(text) }
}

pub spec fn have_different_cased_forms(texts: [Text]) -> Bool {
  every j in 0..texts.size {
    every i in 0..j { cased_form(texts[i]) != cased_form(texts[j]) }
  }
}
