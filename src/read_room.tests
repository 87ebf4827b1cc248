import random
import ./entries { by_kind, read_entries }
import ./read_luncheon { mistake_in }
import ./samples

const rose = "table: Rose\nshape: round\nplaces: 6\n"

fn tables_in(list: Str) -> List<Table> { read_tables(by_kind(read_entries(list))).tables }

test "a table has a shape, places and wheelchair spaces" {
  list = rose + "table: Long One\nshape: Long\nplaces: 5\nwheelchair spaces: 1, 4 - 5"
  tables = tables_in(list)
  expect tables[0] == Table("Rose", 0, :round, 6)
  expect tables[1].name == "Long One" and tables[1].shape == :long
  expect tables[1].places.map(place => place.fits_wheelchair) == [true, false, false, true, true]
}

test "noises add up, and may be listed before their tables" {
  list = """
    noise: Kitchen
    level: loud
    near: rose places 2-3, Rose place 3, Rose Place 6
    noise: Fan
    level: mild
    near: Rose, Peyton Place place 2
    table: Peyton Place
    shape: round
    places: 2
    {rose}
    """
  noise = tables_in(list).map(read => read.places.map(place => place.noise))
  expect noise[0] == [0, 1] and noise[1] == [1, 3, 3, 1, 1, 3]
}

test "mistakes in a table" {
  expect mistake_in("table: Rose\nplaces: 4") == "1: Rose needs a \"shape:\" line"
  expect mistake_in("table: Rose\nshape: round") == "1: Rose needs a \"places:\" line"
  expect mistake_in("table: A\nshape: long\nplaces: {each("0", "1001", "six", "9".repeat(30))}")
    == "3: places has to be a number from 1 to 1000"
  expect mistake_in(rose + rose) == "4: Rose is already listed, on line 1"
}

test "mistakes in the numbers of places" {
  spaces = rose + "wheelchair spaces: "
  expect mistake_in(spaces + "5-7") == "4: Rose has no place 7. It has 1 to 6"
  expect mistake_in(spaces + "0") == "4: Rose has no place 0. It has 1 to 6"
  expect mistake_in(spaces + "5-2") == "4: the lower number comes first, but found \"5-2\""
  expect mistake_in(spaces + "1 2")
    == "4: expected a place such as 3, or places such as 3-5, but found \"1 2\""
}

test "mistakes in a noise" {
  expect mistake_in(rose + "noise: Fan\nnear: Rose") == "4: Fan needs a \"level:\" line"
  expect mistake_in(rose + "noise: Fan\nlevel: mild\nnear: Rose 3")
    == "6: \"Rose 3\" isn't a listed table, or places at one, as in \"Rose places 3-5\""
}

const numbered = "table: 1\nshape: round\nplaces: 6\ntable: 3\nshape: round\nplaces: 2\n"

fn with_fan_near(spots: Str) -> Text { numbered + "noise: Fan\nlevel: mild\nnear: {spots}" }

test "a bare number after some places is unclear, whether or not a table has that name" {
  expect mistake_in(with_fan_near("1 places 2, 3"))
    == "9: \"3\" is unclear after \"1 places 2\". For more places at that table, write "
      + "\"1 place 3\". For all of a table named 3, put it first, as in \"3, 1 places 2\""
  expect mistake_in(with_fan_near("3, 1 place 2, 4-5"))
    == "9: \"4-5\" is unclear after \"1 place 2\". For more places at that table, write "
      + "\"1 places 4-5\". For all of a table named 4-5, put it first, as in \"4-5, 1 place 2\""
}

test "a numbered table can come first, and places can each name their table" {
  (spots, expected) = each(
    ("3, 1 place 2", [0, 1, 0, 0, 0, 0, 1, 1]),
    ("1 place 2, 1 place 3", [0, 1, 1, 0, 0, 0, 0, 0]),
  )

  tables = tables_in(with_fan_near(spots))
  expect tables.flat_map(listed => listed.places).map(place => Int(place.noise)) == expected
}

test "a noise has to be near something" {
  expect mistake_in(with_fan_near(each(",", ", ,,"))) == "9: near needs at least one table or place"
}

// The writer means some tables and places, and may go on with more places at a table without naming
// it again. Such a line is refused, as is one that could be taken for it, or that names nothing.
test "a noise reaches just the places that were meant, or the list is refused" {
  var rng = random.new(each(0..1000))
  like_places = ["1", "2", "3", "1-2", "2 - 3", "12"]
  names = like_places.filter(_ => rng.chance(0.6)) + ["Rose", "2b", "Bay 1", "Elm Place 2"]

  var items = List<Text>(), meant = Set<(Int, Int)>(), follows_places = false, is_unclear = false
  for _ in 0..rng.below(5) {
    index = rng.below(names.size)
    first = 1 + rng.below(3)
    last = first + rng.below(2)
    numbers = if first == last {
      "{first}"
    } else {
      "{first}{samples.pick(edit rng, ["-", " - "])}{last}"
    }

    if follows_places and rng.chance(0.2) {
      items.push(numbers)
      is_unclear = true
    } else if rng.chance(0.5) {
      items.push("{names[index]} {samples.pick(edit rng, ["place", "Places"])} {numbers}")
      for number in first..=last { _ = meant.add((index, number)) }
      follows_places = true
    } else {
      items.push(names[index])
      for number in 1..=4 { _ = meant.add((index, number)) }
      if follows_places and like_places.has(names[index]) { is_unclear = true }
      follows_places = false
    }
  }

  list =
    "noise: Fan\nlevel: mild\nnear: {items.join(samples.pick(edit rng, [",", ", ", ", ,"]))},\n"
      + names.map(name => "table: {name}\nshape: round\nplaces: 4\n").join("")
  if items.is_empty() or is_unclear {
    mistake = mistake_in(list)
    expect mistake.starts_with("3: ")
      and mistake.contains(if is_unclear { "unclear" } else { "near" })
    return
  }

  for place in tables_in(list).flat_map(listed => listed.places) {
    expect place.noise == Int(meant.has((place.table_index, place.number)))
  }
}
