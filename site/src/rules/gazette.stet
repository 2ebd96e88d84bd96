// The town's official record, which has a notice for every change of name or number.
import ./names { Name }
import ./streets { Street }

// Each change to the town takes a day. `street` is the id of the street that the notice is about.
pub data Notice { day: Int, street: Int, event: Event }

pub type Event =
  | opened(name: Name)
  | renamed(from: Text, to: Name)
  | part_renamed(from: Text, to: Text)
  | merged(from: Text, into: Text)
  | closed(name: Text)
  | renumbered(from: Text, to: Text)

pub fn Event.headline(self) -> Text {
  match self {
    :opened(name) => "{name.text} is opened."
    :renamed(from, to) => "{from} is renamed {to.text}."
    :part_renamed(from, to) => "Part of {from} becomes {to}."
    :merged(from, into) => "{from} becomes part of {into}."
    :closed(name) => "{name} is closed."
    :renumbered(from, to) => "{from} is now {to}."
  }
}

pub fn Event.reason(self) -> Text? {
  match self {
    :opened(name) | :renamed(_, name) => name.explanation()
    else => none
  }
}

// The name that went out of use, if one was replaced.
pub fn Event.former_name(self) -> Text? {
  match self {
    :renamed(from, _) | :merged(from, _) => from
    else => none
  }
}

// What happened to the streets' names between one survey and the next.
pub fn notices(day: Int, before: [Street], after: [Street]) -> List<Notice> {
  owners = streets.owners(before)
  surviving = Set.of(after.map(street => street.id))
  var found = List<Notice>(), still_paved = Set<Int>()
  for street in after {
    sources = Set.of(street.layout.route.filter_map(step => owners.get(step))).map(i => before[i])
    if sources.is_empty() {
      found.push(Notice { day, street: street.id, event: :opened(street.name) })
    }

    for source in sources {
      still_paved.add(source.id)
      event = passing_on(source, street, surviving.has(source.id)) else continue
      found.push(Notice { day, street: street.id, event })
    }
  }

  for street in before.filter(street => not still_paved.has(street.id)) {
    found.push(Notice { day, street: street.id, event: :closed(street.name.text) })
  }

  found
}

// What to say when some road that was in `source` is now in `street`.
fn passing_on(source: Street, street: Street, source_survives: Bool) -> Event? {
  (from, to) = (source.name.text, street.name.text)
  if source.id == street.id {
    return if from == to { none } else { :renamed(from, street.name) }
  }

  if source_survives { :part_renamed(from, to) } else { :merged(from, to) }
}

// The names that a street has had or absorbed, oldest first.
pub fn former_names(record: [Notice], street: Street) -> List<Text> {
  own = record.filter(notice => notice.street == street.id)
  Set.of(own.filter_map(notice => notice.event.former_name()))
    .keys()
    .filter(name => name != street.name.text)
}
