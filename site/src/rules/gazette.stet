// The town's official record, which has a notice for every change of name or number.
import json { Json }

import ./grid { Step }
import ./names { Name }
import ./routes
import ./spelling
import ./streets { Street }

// Each change to the town takes a day. `street` is the id of the street that the notice is about.
pub data Notice { day: Int, street: Int, event: Event }

pub type Event =
  | opened(name: Name)
  | renamed(from: Text, to: Name)
  | part_renamed(from: Text, to: Text)
  | merged(from: Text, into: Text)
  | closed(name: Text)
  | moved(from: Text, to: Text)

// Saves have always had this word for it.
pub Event is Json { moved as "renumbered" }

pub fn Event.headline(self) -> Text {
  match self {
    :opened(name) => "{name.text} is opened."
    :renamed(from, to) => "{from} is renamed {to.text}."
    :part_renamed(from, to) => "Part of {from} becomes {to}."
    :merged(from, into) => "{from} becomes part of {into}."
    :closed(name) => "{name} is closed."
    :moved(from, to) => "{from} is now {to}."
  }
}

pub fn Event.reason(self) -> Text? {
  match self {
    :opened(name) | :renamed(_, name) => name.explanation()
    else => none
  }
}

// The name that went out of use, if one was replaced.
pub fn Event.former_name(self) -> Text? {
  match self {
    :renamed(from, _) | :merged(from, _) => from
    else => none
  }
}

// What the notice's street is called afterward, if it says.
fn Event.given_name(self) -> Text? {
  match self {
    :opened(name) | :renamed(_, name) => name.text
    :part_renamed(_, to) | :merged(_, to) => to
    :closed(_) | :moved(_, _) => none
  }
}

pub spec fn Event.tells_of(self, was: Text, now: Text) -> Bool {
  match self {
    :renamed(from, to) => from == was and to.text == now
    :part_renamed(from, to) | :merged(from, to) => from == was and to == now
    else => false
  }
}

// If any road has gone from the one street to the other, and so changed its name, a notice says so.
pub spec fn is_recorded(news: [Notice], was: Street, now: Street) -> Bool {
  if was.name.text != now.name.text and not routes.are_apart(now.layout.route, was.layout.route) {
    any notice in news {
      notice.street == now.id and notice.event.tells_of(was.name.text, now.name.text)
    }
  }
}

pub spec fn record_every_renaming(news: [Notice], before: [Street], after: [Street]) -> Bool {
  every now in after {
    every was in before { is_recorded(news, was, now) }
  }
}

// No name is said to become itself.
pub spec fn tells_of_a_change(event: Event) -> Bool {
  every name: Text { not event.tells_of(name, name) }
}

// What happened to the streets' names between one survey and the next.
pub fn notices(day: Int, before: [Street], after: [Street]) -> List<Notice> {
  claim if streets.are_apart(before) { record_every_renaming(result, before, after) }
  claim every notice in result { tells_of_a_change(notice.event) }

  owners = streets.owners(before)
  var found = List<Notice>(), still_paved = Set<Int>()
  for at, street in after {
    invariant if streets.are_apart(before) { record_every_renaming(found, before, after[..at]) }

    sources = sources_of(street.layout.route, before, owners)
    if sources.is_empty() {
      found.push(Notice { day, street: street.id, event: :opened(street.name) })
    }

    for i, source in sources {
      invariant every was in sources[..i] { is_recorded(found, was, street) }

      still_paved.add(source.id)
      event = passing_on(source, street, sources, after) else continue
      found.push(Notice { day, street: street.id, event })
    }
  }

  for street in before.filter(street => not still_paved.has(street.id)) {
    found.push(Notice { day, street: street.id, event: :closed(street.name.text) })
  }

  found
}

// The streets that this route's road used to be in.
fn sources_of(route: [Step], before: [Street], owners: Map<Step, Int>) -> List<Street> {
  proved require streets.are_owners(owners, before)
  claim if streets.are_apart(before) {
    every was in before { result.has(was) or routes.are_apart(route, was.layout.route) }
  }

  streets.owners_of(route, before, owners).map(i => before[i])
}

// What to say when some road that was in `source` is now in `street`, whose road came from
// `sources`. A reader goes by names, and in a split or a join a name can pass to another id.
fn passing_on(source: Street, street: Street, sources: [Street], after: [Street]) -> Event? {
  (from, to) = (source.name.text, street.name.text)
  if from == to { return none }
  keeps_a_part = after.any(
    other => other.id != street.id
      and (other.id == source.id or other.name.text == from)
      and other.layout.route.any(step => routes.covers(source.layout.route, step))
  )
  if keeps_a_part { return :part_renamed(from, to) }
  is_new_name = not sources.any(other => other.name.text == to)
  if source.id == street.id and is_new_name {
    :renamed(from, street.name)
  } else {
    :merged(from, to)
  }
}

// One street was absorbed by another. These are their ids.
pub data Join { absorbed: Int, into: Int }

// Every join, oldest first. A notice gives the absorbed street's name and not its id, and names get
// reused, so this follows who has each name from day to day.
pub fn joins(record: [Notice]) -> List<Join> {
  var found = List<Join>(), holders = Map<Text, Int>()
  for _, news in record.group_by(notice => notice.day) {
    for notice in news {
      if notice.event is :merged(from, _) and holders.get(from) is some(absorbed) {
        found.push(Join { absorbed, into: notice.street })
      }
    }

    // A name can be given up and given out again on the same day.
    for notice in news {
      match notice.event {
        :renamed(name, _) | :merged(name, _) | :closed(name) => holders.swap_remove(name)
        :part_renamed(name, _) if holders.get(name) == notice.street => holders.swap_remove(name)
        else => {}
      }
    }

    // A street that hands its name to the one that absorbs it has no notice, and so still holds it.
    for notice in news {
      name = notice.event.given_name() else continue
      if holders.get(name) is some(absorbed) and absorbed != notice.street {
        found.push(Join { absorbed, into: notice.street })
      }

      holders[name] = notice.street
    }
  }

  found
}

// The old names of a street and of all that it has absorbed, in the order that they first went out
// of use. `joined` is the record's joins, which one call finds for every street.
pub fn former_names(record: [Notice], joined: [Join], street: Street) -> List<Text> {
  claim not spelling.has_cased_form_in(street.name.text, result)
    and spelling.have_different_cased_forms(result)
  claim every notice in record {
    if notice.street == street.id and notice.event.former_name() is some(name) {
      spelling.has_cased_form_of(name, street.name.text) or spelling.has_cased_form_in(name, result)
    }
  }

  var lineage = Set.of([street.id])
  for join in reverse joined {
    invariant lineage.has(street.id)

    if lineage.has(join.into) { lineage.add(join.absorbed) }
  }

  own = record.filter(notice => lineage.has(notice.street))
  spelling.listed_once(own.filter_map(notice => notice.event.former_name()), street.name.text)
}
