// Reads the tables and the noisy spots.
import unicode
import ./entries { EntriesByKind, Entry, Line }
import ./luncheon { is_laid_out, places_match_tables }
import ./names { Names }
import ./room { Place, Shape, Table, TableSize, max_table_size }
import ./spelling

pub data TableList { tables: List<Table>, names: Names }

// `loss` is how many steps a noise takes off the reach of those who sit near it.
table Level | loss: Size {
  mild      | 1
  loud      | 2
}

// Reads "3" or "3-5" as the numbers of places at this table.
fn read_numbers(line: Line, text: Str, at: Table) -> List<Int> {
  (from, to) = text.cut('-')
  (some(first), some(last)) = (from.trim().to_int(), (to else from).trim().to_int())
    else fail line.mistake(
      "expected a place such as 3, or places such as 3-5, but found \"{text}\""
    )

  for number in [first, last] {
    if not 1 <= number <= at.places.size {
      fail line.mistake("{at.name} has no place {number}. It has 1 to {at.places.size}")
    }
  }

  if first > last {
    fail line.mistake("the lower number comes first, but found \"{text}\"")
  }

  List.filled_by(last - first + 1, offset => first + offset)
}

fn read_size(line: Line) -> TableSize {
  if line.value.to_int() is some(number) and TableSize.of(number) is some(size) { return size }
  fail line.mistake("places has to be a number from 1 to {max_table_size}")
}

fn read_table(entry: Entry, index: Size) -> Table {
  claim if succeeds { is_laid_out(result, index) }

  shape = entry.required("shape").choice(Shape.all, choice => choice.name)
  var new_table = Table(entry.printed_name, index, shape, read_size(entry.required("places")))
  if entry.detail("wheelchair spaces") is some(line) {
    for item in line.items() {
      for number in read_numbers(line, item, new_table) {
        new_table.places[number - 1].fits_wheelchair = true
      }
    }
  }

  new_table
}

// Splits "Rose places 3-5" or "Rose place 3" into the table's name and the numbers.
fn split_spot(spot: Str) -> (Text, Text)? {
  words = spot.words().list()
  at = try words.find_last_where(word => spelling.key_of(word) is "place" | "places")
  (words[..at].join(" "), words[at + 1..].join(" "))
}

// Reads a whole table, or some of its places. Returns the table's index and the places' numbers.
fn read_spot(line: Line, spot: Str, tables: [Table], names: Names) -> (Size, List<Int>) {
  if names.find(spot) is some(index) {
    return (index, tables[index].places.map(place => Int(place.number)))
  }

  if split_spot(spot) is some((name, numbers)) and names.find(name) is some(index) {
    return (index, read_numbers(line, numbers, tables[index]))
  }

  fail line.mistake("\"{spot}\" isn't a listed table, or places at one, as in \"Rose places 3-5\"")
}

// Reads a line that names just one place, as in "Rose place 3".
pub fn read_place(line: Line, tables: [Table], names: Names) -> Place {
  if split_spot(line.value) is some((name, digits))
      and names.find(name) is some(index)
      and digits.parse_digits(10) is not none {
    return tables[index].places[read_numbers(line, digits, tables[index])[0] - 1]
  }

  fail line.mistake(
    "expected one place at a listed table, as in \"Rose place 3\", but found \"{line.value}\""
  )
}

// Whether this is only a number or a range, as in "3" or "3-5".
fn is_bare_number(spot: Str) -> Bool {
  (from, to) = spot.cut('-')
  [from.trim(), (to else from).trim()].all(number => {
    not number.is_empty() and number.char_list().all(unicode.is_digit)
  })
}

// In "1 places 2, 3", the 3 could be another place at table 1, or all of table 3.
fn refuse_if_unclear(line: Line, before: Str, spot: Str, names: Names) {
  if not is_bare_number(spot) or names.find(before) is not none { return }
  (name, _) = split_spot(before) else return
  places = if spot.contains("-") { "places" } else { "place" }
  fail line.mistake(
    "\"{spot}\" is unclear after \"{before}\". "
      + "For more places at that table, write \"{name} {places} {spot}\". "
      + "For all of a table named {spot}, put it first, as in \"{spot}, {before}\""
  )
}

// Different noises add up, but one that names a place twice counts once.
fn add_noise(edit tables: [Table], names: Names, entry: Entry) {
  proved require places_match_tables(tables)

  claim places_match_tables(tables)

  level = entry.required("level").choice(Level.all, choice => choice.name)
  near = entry.required("near")
  spots = near.items()
  if spots.is_empty() { fail near.mistake("near needs at least one table or place") }

  var reached = Set<(Size, Int)>()
  for at, spot in spots {
    if at > 0 { refuse_if_unclear(near, spots[at - 1], spot, names) }
    (index, numbers) = read_spot(near, spot, tables, names)
    for number in numbers {
      if reached.add((index, number)) { tables[index].places[number - 1].noise += level.loss }
    }
  }
}

pub fn read_tables(entries: EntriesByKind) -> TableList {
  claim if succeeds { places_match_tables(result.tables) }

  names = Names.of_entries(entries.tables)
  var tables = List<Table>()
  for index, entry in entries.tables { tables.push(read_table(entry, index)) }
  for entry in entries.noises { add_noise(edit tables, names, entry) }
  TableList { tables, names }
}
