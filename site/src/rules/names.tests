fn texts(briefs: [Brief]) -> List<Text> { name_all(briefs).map(name => name.text) }

fn brief(kind: Kind, near: List<Namesake> = [], was: Brief? = none) -> Brief {
  Brief { kind, namesakes: near + [:worthy], current: was.map(before => name_all([before])[0]) }
}

test "a name has a word for the surroundings and a word for the shape" {
  expect texts([
    brief(:crescent, [:pond, :landmark(:mill)]),
    brief(:close, [:pond]),
    brief(:lane, [:pond]),
    brief(:road),
  ]) == ["Mill Crescent", "Pond Close", "Heron Lane", "Lovelace Road"]
}

test "a street keeps its word until a better namesake comes, or its own goes" {
  mill = brief(:close, [:landmark(:mill)])
  expect texts([brief(:lane, [:landmark(:inn), :landmark(:mill)], was: mill)]) == ["Mill Lane"]
  expect texts([brief(:street, [:landmark(:mill), :bustle], was: mill)]) == ["High Street"]
  expect texts([brief(:close, [:pond], was: mill)]) == ["Pond Close"]
}

test "a newcomer can't take an older street's name" {
  pond = brief(:close, [:pond])
  expect texts([pond, brief(:close, [:pond], was: pond)]) == ["Heron Close", "Pond Close"]
}

test "a chosen name stays, and no other street is given its like" {
  chosen = Brief { ..brief(:road, [:river]), current: Name { text: "pond close", origin: :chosen } }
  expect texts([brief(:close, [:pond]), chosen]) == ["Heron Close", "pond close"]
}

test "streets are numbered when the words run out" {
  all = texts(List.filled(46, brief(:road)))
  expect [23, 24, 26, 35, 45].map(i => all[i])
    == ["Purcell Road", "1st Road", "3rd Road", "12th Road", "22nd Road"]
}

test "homes come before landmarks, and then a bridge, water and trees" {
  worst_first: List<Namesake> = [:woods, :pond, :bridge, :landmark(:mill), :bustle]
  expect List.filled_by(5, i => texts([brief(:road, worst_first[..i + 1])])[0])
    == ["Oak Road", "Pond Road", "Bridge Road", "Mill Road", "High Road"]
}
