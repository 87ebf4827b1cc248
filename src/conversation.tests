import ./room { Shape, Table }

// Returns the numbers of the places that can be heard from place 3, at a table for ten.
fn heard(shape: Shape, hearing: Hearing, listening: Listening, noise: Size = 0) -> List<Int> {
  places = Table("Rose", 0, shape, 10).places
  here = Place { ..places[2], noise }
  places.filter(there => can_hear(hearing, listening, here, there)).map(there => Int(there.number))
}

test "better hearing reaches farther" {
  expect heard(:round, :good, :either) == [1, 2, 4, 5, 6, 10]
  expect heard(:round, :fair, :either) == [1, 2, 4, 5]
  expect heard(:round, :poor, :either) == [2, 4]
  expect heard(:long, :fair, :either) == [1, 2, 4, 5, 7, 8, 9]
}

test "a listener hears less on the weak side, and nothing on a deaf one" {
  expect heard(:round, :good, :left) == [2, 4, 5, 6]
  expect heard(:round, :good, :right) == [1, 2, 4, 10]
  expect heard(:round, :fair, :left) == [4, 5]
  expect heard(:round, :good, :left_only) == [4, 5, 6]
  expect heard(:round, :good, :right_only) == [1, 2, 10]
}

test "straight ahead is on neither side" { expect heard(:long, :poor, :left_only) == [4, 8] }

test "noise shortens the reach" {
  expect heard(:round, :good, :either, noise: 2) == [2, 4]
  expect heard(:round, :poor, :either, noise: 1) == []
}

test "talking needs a shared language, and hearing in both directions" {
  places = Table("Rose", 0, :round, 8).places
  ada = Guest { name: "Ada", languages: [Language("Czech"), Language("English")] }
  ben = Guest { name: "Ben", languages: [Language("English")], hearing: :poor }
  mei = Guest { name: "Mei", languages: [Language("Cantonese")] }

  expect can_talk(ada, places[0], ben, places[1])
  expect not can_talk(ada, places[0], mei, places[1])
  expect ada.hears(places[0], places[2]) and not can_talk(ada, places[0], ben, places[2])
  expect not can_talk(ada, places[0], ben, Table("Lily", 1, :round, 8).places[1])
}
