// What becomes of a name that was chosen when its street is joined to another.
import ./gazette
import ./sketch { at, built, doors, found, houses, news, road }
import ./town { Town }

// Each street's name, and then its old ones.
fn histories(town: Town) -> List<Text> {
  joins = gazette.joins(town.notices)
  town.streets.map(street => {
    former = gazette.former_names(town.notices, joins, street)
    "{street.name.text}: {former.join(", ")}"
  })
}

fn baker_and_brunel() -> Town {
  built([road([(2, 5), (8, 5)]), road([(12, 5), (18, 5)]), houses([(15, 4)])])
    .with_street_named(1, "Baker Street")
}

test "a chosen name beats the council's in a join, whichever street is drawn from" {
  before = baker_and_brunel()
  expect found(before, "7 Brunel Road") == ["15,4 has it"]
  town = before.after(each(road([(8, 5), (12, 5)]), road([(12, 5), (8, 5)])))
  expect histories(town) == ["Baker Street: Lovelace Road, Brunel Road"]
  expect town.streets[0].name.origin == :chosen
  expect news(before, town) == ["Brunel Road becomes part of Baker Street."]
  expect found(town, "7 Brunel Road") == ["15,4 is now 7 Baker Street"]
}

test "between two chosen names, the street that keeps its numbers keeps its name" {
  before = baker_and_brunel().with_street_named(2, "Abbey Road")
  town = before.after(each(road([(8, 5), (12, 5)]), road([(12, 5), (8, 5)])))
  expect histories(town) == ["Abbey Road: Lovelace Road, Brunel Road, Baker Street"]
  expect news(before, town) == ["Baker Street becomes part of Abbey Road."]
}

test "a street whose chosen name wins a join can still lose its numbers" {
  before = baker_and_brunel().after(houses([(5, 4)]))
  expect doors(before, [(5, 4)]) == "7"
  town = before.after(road([(12, 5), (8, 5)]))
  expect news(before, town)
    == ["Brunel Road becomes part of Baker Street.", "7 Baker Street is now 1 Baker Street."]
  expect found(town, "7 Baker Street") == ["15,4 has it", "5,4 is now 1 Baker Street"]
}
