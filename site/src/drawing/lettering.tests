import ../rules/sketch { built, houses, road }
import ../rules/town { Change }

fn first_label(changes: [Change]) -> Label {
  drawn = built(changes)
  label(drawn.streets[0], drawn.land, zebras.zebras(drawn.land))
}

// The start, the middle and the end of the line that the text follows.
fn anchors(placed: Label) -> List<Text> {
  points = placed.baseline[1..].split('L').list()
  [points[0], points[20], points[40]]
}

test "a name is centered, and is the right way up whichever way the street runs" {
  eastward = first_label([road([(1, 1), (9, 1)])])
  expect (eastward.text, eastward.size) == ("Lovelace Road", 14.0)
  expect anchors(eastward) == ["110.8 60", "220 60", "329.2 60"]
  expect anchors(first_label([road([(9, 1), (1, 1)])])) == anchors(eastward)
  expect anchors(first_label([road([(1, 1), (1, 9)])])) == ["60 329.2", "60 220", "60 110.8"]
}

test "a short street's name is abbreviated" {
  expect first_label([road([(1, 1), (3, 1)])]).text == "Lovelace Rd"
}

test "a name keeps clear of a striped crossing" {
  busy = first_label([
    road([(1, 5), (12, 5)]),
    road([(6, 5), (6, 9)]),
    houses([(4, 4), (8, 4), (8, 3), (4, 3)]),
  ])

  // The stripes need room up to 291, and half of "Lovelace Terrace" is 67 wide.
  expect anchors(busy)[1] == "360 220"
}
