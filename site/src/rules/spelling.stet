// Typed and pasted text can differ in ways that nobody sees or means.
import unicode

// The text with single plain spaces between its words, plain apostrophes, and nothing that's
// unseen.
pub fn plain(text: Str) -> Text {
  var seen = ""
  for letter in text.chars {
    // The blank braille pattern isn't a space to Unicode, but it looks just like one.
    if letter.is_space() or letter == '\u{2800}' {
      seen.push(' ')
    } else if letter is '‘' | '’' {
      seen.push('\'')
    } else if not shows_nothing(letter) {
      seen.push_char(letter)
    }
  }

  seen.words().list().join(" ")
}

// U+FFF9 to U+FFFC mark annotations and objects, and a browser draws nothing for them.
fn shows_nothing(letter: Char) -> Bool {
  unicode.is_default_ignorable(letter)
    or unicode.category(letter) == :control
    or letter is '\u{fff9}'..='\u{fffc}'
}

// The first of each set of these that look alike, leaving out any that look like the present one.
pub fn others(texts: [Text], present: Text?) -> List<Text> {
  claim every text in result { texts.has(text) and not looks_like(text, present) }
  claim every text in texts { looks_like(text, present) or is_among(text, result) }
  claim look_different(result)

  var seen = Set<Text>(), found = List<Text>()
  if present is some(text) { seen.add(plain(text)) }
  for text in texts {
    invariant every form in seen {
      (present is some(own) and plain(own) == form) or any kept in found { plain(kept) == form }
    }

    invariant every kept in found {
      texts.has(kept) and seen.has(plain(kept)) and not looks_like(kept, present)
    }

    invariant if present is some(own) { seen.has(plain(own)) }

    if seen.add(plain(text)) { found.push(text) }
  }

  found
}

pub spec fn looks_like(text: Text, other: Text?) -> Bool {
  other is some(present) and plain(text) == plain(present)
}

pub spec fn is_among(text: Text, texts: [Text]) -> Bool {
  any other in texts { plain(other) == plain(text) }
}

pub spec fn look_different(texts: [Text]) -> Bool {
  every j in 0..texts.size {
    every i in 0..j { plain(texts[i]) != plain(texts[j]) }
  }
}
