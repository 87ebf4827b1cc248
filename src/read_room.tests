import ./entries { read_entries }

const rose = "table: Rose\nshape: round\nplaces: 6\n"

fn mistake_in(list: Str) -> Text {
  _ = read_tables(read_entries(list)) catch e { return "{e.line_number}: {e.message}" }
  "no mistake"
}

test "a table has a shape, places and wheelchair spaces" {
  list = rose + "table: Long One\nshape: Long\nplaces: 5\nwheelchair spaces: 1, 4 - 5"
  tables = read_tables(read_entries(list))
  expect tables[0] == Table("Rose", 0, :round, 6)
  expect tables[1].name == "Long One" and tables[1].shape == :long
  expect tables[1].places.map(place => place.fits_wheelchair) == [true, false, false, true, true]
}

test "noises add up, and may be listed before their tables" {
  list = """
    noise: Kitchen
    level: loud
    near: rose places 2-3, Rose place 3, Rose Place 6
    noise: Fan
    level: mild
    near: Rose, Peyton Place place 2
    table: Peyton Place
    shape: round
    places: 2
    {rose}
    """
  noise = read_tables(read_entries(list)).map(read => read.places.map(place => place.noise))
  expect noise[0] == [0, 1] and noise[1] == [1, 3, 3, 1, 1, 3]
}

test "mistakes in a table" {
  expect mistake_in("table: Rose\nplaces: 4") == "1: Rose needs a \"shape:\" line"
  expect mistake_in("table: Rose\nshape: round") == "1: Rose needs a \"places:\" line"
  expect mistake_in("table: A\nshape: long\nplaces: {each("0", "1001", "six", "9".repeat(30))}")
    == "3: places has to be a number from 1 to 1000"
  expect mistake_in(rose + rose) == "4: Rose is already listed, on line 1"
}

test "mistakes in the numbers of places" {
  spaces = rose + "wheelchair spaces: "
  expect mistake_in(spaces + "5-7") == "4: Rose has no place 7. It has 1 to 6"
  expect mistake_in(spaces + "0") == "4: Rose has no place 0. It has 1 to 6"
  expect mistake_in(spaces + "5-2") == "4: the lower number comes first, but found \"5-2\""
  expect mistake_in(spaces + "1 2")
    == "4: expected a place such as 3, or places such as 3-5, but found \"1 2\""
}

test "mistakes in a noise" {
  expect mistake_in(rose + "noise: Fan\nnear: Rose") == "4: Fan needs a \"level:\" line"
  expect mistake_in(rose + "noise: Fan\nlevel: mild\nnear: Rose 3")
    == "6: \"Rose 3\" isn't a listed table, or places at one, as in \"Rose places 3-5\""
}
