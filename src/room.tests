// Describes each other place as it's seen from one, as in "2:1 left" for number, steps and
// direction.
fn view_from(number: Int, shape: Shape, size: TableSize) -> Text {
  places = Table("Rose", 0, shape, size).places
  here = places[number - 1]
  others = places.filter(place => place != here)
  others
    .map(place => "{place.number}:{here.steps_to(place)} {here.direction_to(place).name}")
    .join(", ")
}

test "a round table is measured the shorter way around" {
  expect view_from(1, :round, 6) == "2:1 left, 3:2 left, 4:3 ahead, 5:2 right, 6:1 right"
  expect view_from(5, :round, 5) == "1:1 left, 2:2 left, 3:2 right, 4:1 right"
}

test "a long table is measured along and across" {
  expect view_from(2, :long, 6) == "1:1 right, 3:1 left, 4:2 left, 5:1 ahead, 6:2 right"
  expect view_from(4, :long, 6) == "1:3 left, 2:2 left, 3:1 ahead, 5:1 left, 6:2 left"
}

test "at a long table with an odd number of places, the first faces nobody" {
  expect view_from(1, :long, 5) == "2:1 left, 3:2 left, 4:3 left, 5:2 left"
}

fn pairs_beside(shape: Shape, size: TableSize) -> Text {
  places = Table("Rose", 0, shape, size).places
  var pairs = List<Text>()
  for at, a in places {
    for b in places[at..] {
      if a.is_beside(b) { pairs.push("{a.number}-{b.number}") }
    }
  }

  pairs.join(" ")
}

test "which places are beside each other" {
  expect pairs_beside(:round, 4) == "1-2 1-4 2-3 3-4"
  expect pairs_beside(:long, 6) == "1-2 2-3 4-5 5-6"
  expect pairs_beside(:long, 3) == "1-2"
  expect pairs_beside(each(Shape.all), 2) == "1-2"
  expect pairs_beside(each(Shape.all), 1) == ""
}

test "places at different tables aren't beside each other" {
  expect not Table("Rose", 0, :round, 4).places[0].is_beside(Table("Lily", 1, :round, 4).places[1])
}
