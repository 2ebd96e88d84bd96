// Gives every street a name that no other has.
import ./kinds { Kind }
import ./namesakes { Namesake }
import ./spelling { caseless_form }

pub data Name { text: Text, origin: Origin }

pub type Origin =
  | pending
  | chosen
  | surveyed(word: Text, namesake: Namesake, kind: Kind)
  | numbered(kind: Kind)

// What there is to go on in naming one street.
pub data Brief { kind: Kind, namesakes: List<Namesake>, current: Name? = none }

// An older version could let someone choose a name with the caseless form of one of the council's.
// The council's then has to give way.
pub fn one_must_give_way(all: [Name]) -> Bool {
  chosen = Set.of(all.filter(name => name.origin == :chosen).map(name => caseless_form(name.text)))
  all.any(name => name.origin != :chosen and chosen.has(caseless_form(name.text)))
}

pub spec fn may_both_stand(a: Name, b: Name) -> Bool {
  caseless_form(a.text) != caseless_form(b.text) or (a.origin == :chosen and b.origin == :chosen)
}

pub fn name_all(briefs: [Brief]) -> List<Name> {
  claim result.size == briefs.size
  claim every j in 0..result.size {
    every i in 0..j { result[i].text != result[j].text }
  }

  // A chosen name stays, unless an edited save gives it to two streets.
  claim every i in 0..briefs.size { keeps_its_choice(briefs, i, result) }

  claim every j in 0..result.size {
    every i in 0..j { may_both_stand(result[i], result[j]) }
  }

  chosen = Set.of(briefs.filter_map(brief => caseless_form((try brief.chosen()).text)))
  proposals = settle(briefs, chosen)
  reserved = Set.of(proposals.filter_map(name => caseless_form((try name).text)))
  var names = List<Name>(), taken = copy chosen
  for at, brief in briefs {
    invariant names.size == at and every i in 0..at { keeps_its_choice(briefs, i, names) }
    invariant every i in 0..at {
      taken.has(caseless_form(names[i].text))
        and (briefs[i].chosen() == names[i] or not chosen.has(caseless_form(names[i].text)))
    }

    invariant every held in chosen { taken.has(held) }

    name = if brief.chosen() is some(own) and not names.any(other => other.text == own.text) {
      own
    } else if proposals[at] is some(proposed) and not taken.has(caseless_form(proposed.text)) {
      proposed
    } else {
      numbered(brief.kind, taken, reserved)
    }

    taken.add(caseless_form(name.text))
    names.push(name)
  }

  names
}

pub fn Brief.chosen(self) -> Name? {
  if @current?.origin == :chosen { @current } else { none }
}

pub spec fn keeps_its_choice(briefs: [Brief], at: Size, given: [Name]) -> Bool {
  at < briefs.size
    and at < given.size
    and if briefs[at].chosen() is some(name) {
      given[at] == name or any i in 0..at { briefs[i].chosen()?.text == name.text }
    }
}

// When the words run out, streets are numbered.
fn numbered(kind: Kind, taken: Set<Text>, reserved: Set<Text>) -> Name {
  claim not taken.has(caseless_form(result.text))

  var count = 1
  loop {
    text = "{ordinal(count)} {kind.word}"
    wanted = caseless_form(text)
    if not reserved.has(wanted) and not taken.has(wanted) {
      return Name { text, origin: :numbered(kind) }
    }

    count += 1
  }
}

fn ordinal(count: Int) -> Text {
  if 11 <= count % 100 <= 13 { return "{count}th" }
  match count % 10 {
    1 => "{count}st"
    2 => "{count}nd"
    3 => "{count}rd"
    else => "{count}th"
  }
}

// One street's new name may free a word that another would like, so this goes round until all are
// content. That ends, since after the first round a street only moves up to a better namesake.
fn settle(briefs: [Brief], chosen: Set<Text>) -> List<Name?> {
  var names = briefs.map(brief => brief.current)
  var taken = Set.of(names.flat_map(marks))
  loop {
    var is_settled = true
    for i, brief in briefs {
      for mark in marks(names[i]) {
        // A street can't free a name that another has by choice.
        if not (mark is :whole(held) and chosen.has(held)) { taken.swap_remove(mark) }
      }

      name = best_name(brief, names[i], taken)
      taken.extend(marks(name))
      if name != names[i] { is_settled = false }
      names[i] = name
    }

    if is_settled { return names }
  }
}

// What a name keeps other streets from using.
type Mark = whole(Text) | first_word(Text)

fn marks(name: Name?) -> List<Mark> {
  held = name else return []
  match held.origin {
    :surveyed(word, _, _) => [:whole(caseless_form(held.text)), :first_word(word)]
    else => [:whole(caseless_form(held.text))]
  }
}

fn best_name(brief: Brief, current: Name?, taken: Set<Mark>) -> Name? {
  if current?.origin == :chosen { return current }
  for (word, namesake) in candidates(brief, current) {
    if taken.has(:first_word(word)) { continue }
    text = "{word} {brief.kind.word}"
    if taken.has(:whole(caseless_form(text))) { continue }
    return Name { text, origin: :surveyed(word, namesake, brief.kind) }
  }

  if current?.origin == :numbered(brief.kind) { current } else { none }
}

// These are in order of preference. Among its equals, the word that the street has now comes first.
fn candidates(brief: Brief, current: Name?) -> List<(Text, Namesake)> {
  var found = List<(Text, Namesake)>()
  if current?.origin is some(:surveyed(word, namesake, _)) and brief.namesakes.has(namesake) {
    found.push((word, namesake))
  }

  for namesake in brief.namesakes {
    found.extend(namesakes.words(namesake).map(word => (word, namesake)))
  }

  found.sorted_by(((_, namesake)) => -namesakes.rank(namesake))
}

pub fn Name.abbreviated(self) -> Text {
  if @origin is :surveyed(word, _, kind) { "{word} {kind.short}" } else { @text }
}

pub fn Name.explanation(self) -> Text {
  match @origin {
    :pending => "The survey has yet to name it."
    :chosen => "You chose this name, so it stays."
    :numbered(kind) => "Numbered, as the names have run out. “{kind.word}” because {kind.reason}."
    :surveyed(word, namesake, kind) =>
      "“{word}” for {namesakes.describe(namesake)}, and “{kind.word}” because {kind.reason}."
  }
}
