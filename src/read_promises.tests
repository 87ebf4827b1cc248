import ./lists { guest }
import ./read_luncheon { mistake_in, read_luncheon }

const room = """
  table: Rose
  shape: round
  places: 4
  wheelchair spaces: 1
  table: Elm Place 2
  shape: long
  places: 1

  """

// Returns the table's index and the number of each guest's promised place.
fn promises_in(guests: Str) -> List<(Int, Int)?> {
  luncheon = read_luncheon(guests + room)
  luncheon.promised.map(
    promise => promise.map(place => (Int(place.table_index), Int(place.number)))
  )
}

test "a guest may be promised a place, at a table that's listed later" {
  guests = guest("Ada", "Sits At: ROSE  Place 3")
    + guest("Bo", "sits at:")
    + guest("Cy", "sits at: Rose place 1\nwheelchair: yes")
    + guest("Di", "sits at: Elm Place 2 place 1")
  expect promises_in(guests) == [(0, 3), none, (0, 1), (1, 1)]
}

test "a promise has to name one place" {
  named = each(
    "Rose",
    "Elm Place 2",
    "Rose 3",
    "place 3",
    "Lily place 1",
    "Rose place",
    "Rose place three",
    "Rose places 2-3",
    "Rose places 2, 3",
    "Rose place 2, Rose place 3",
    "Rose place 3 # by the microphone",
    ",",
  )

  expect mistake_in(room + guest("Ada", "sits at: {named}"))
    == "10: expected one place at a listed table, as in \"Rose place 3\", but found \"{named}\""
}

test "a promised place has to exist, be free and have room for a wheelchair" {
  number = each(0, 5)
  expect mistake_in(room + guest("Ada", "sits at: Rose place {number}"))
    == "10: Rose has no place {number}. It has 1 to 4"
  expect mistake_in(
    room + guest("Ada", "sits at: rose place 2") + guest("Bo", "sits at: Rose place 2")
  ) == "13: Rose place 2 is already promised to Ada"
  expect mistake_in(room + guest("Ada", "sits at: Rose place 2\nwheelchair: yes"))
    == "10: Rose place 2 has no room for Ada's wheelchair"
}
