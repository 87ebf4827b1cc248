// Reads the door list of a saved plan, which may have been edited by hand.
import unicode
import ./entries { Mistake, split_lines }
import ./luncheon { Luncheon }
import ./names { Names }
import ./old_plan { Absentee, OldPlan, OldSeat, changes_title, door_list_title, left_out_title }
import ./spelling { key_of }

pub type BadOldPlan = no_door_list | bad_line(Mistake)

// `key` is for comparing the whole line with a heading.
data SavedLine { number: Int, bytes: List<u8>, key: Text }

fn SavedLine.mistake(self, message: Str) -> BadOldPlan {
  :bad_line(Mistake { line_number: @number, message })
}

data Listing { name: Text, table_name: Text, number: Int }

// Splits at each tab, and wherever there are two or more spaces.
fn columns_of(text: Str) -> List<Text> {
  widened = text.replace("\t", "  ")
  words = unicode.split_where(widened, char => char.is_space()).map(spelling.printable)
  words
    .split_where(word => word.is_empty())
    .map(column => column.join(" "))
    .filter(column => not column.is_empty())
}

// Reads "Ada  Rose, place 3". Neither kind of name can hold a comma.
fn read_listing(line: Str, tables: Names) -> Listing? {
  (names, some(place)) = line.cut(',') else return none
  number = try (try key_of(place).strip_prefix("place ")).parse_digits(10)
  columns = columns_of(names)

  // With a wide gap inside a name too, only today's tables can show where the guest's name ends.
  var listings = List<Listing>()
  for at in 1..columns.size {
    table_name = columns[at..].join(" ")
    if columns.size == 2 or tables.find(table_name) is not none {
      listings.push(Listing {
        name: columns[..at].join(" "),
        table_name,
        number: try Int.of(number),
      })
    }
  }

  if number > 0 and listings is [listing] { listing } else { none }
}

// With two plans in the file, there's no telling which one is wanted.
fn find_heading(lines: [SavedLine]) -> SavedLine {
  title = key_of(door_list_title)
  match lines.filter(line => line.key == title) {
    [] => fail BadOldPlan.no_door_list
    [heading] => heading
    [first, second, ..] => fail second.mistake(
      "\"{door_list_title}\" is already on line {first.number}. Save each plan in a file of its own"
    )
  }
}

// Returns the door list's lines, without its underline or the blank ones.
fn find_door_list(input: [u8]) -> List<SavedLine> {
  var lines = List<SavedLine>()
  for index, bytes in split_lines(input) {
    lines.push(SavedLine { number: index + 1, bytes, key: key_of(bytes.utf8_lossy()) })
  }

  heading = find_heading(lines)
  endings = [key_of(left_out_title), key_of(changes_title)]
  var listed = List<SavedLine>()
  for line in lines {
    if line.number <= heading.number or line.key.is_empty() { continue }
    if endings.has(line.key) { break }
    listed.push(line)
  }

  is_underlined = listed.first() is some(first) and first.key.bytes.all(mark => mark == '=')
  if is_underlined { listed[1..] } else { listed }
}

fn read_door_list(input: [u8], tables: Names) -> List<Listing> {
  var listings = List<Listing>()
  var guest_lines = Map<Text, Int>()
  var place_lines = Map<(Text, Int), Int>()
  for line in find_door_list(input) {
    text = line.bytes.utf8() else fail line.mistake("this isn't UTF-8. Save the plan as UTF-8 text")
    listing = read_listing(text, tables) else fail line.mistake(
      "expected a name, two spaces and a place, as in \"Ada  Rose, place 3\""
    )

    guest = key_of(listing.name)
    if guest_lines.get(guest) is some(earlier) {
      fail line.mistake("{listing.name} is already listed, on line {earlier}")
    }

    place = (key_of(listing.table_name), listing.number)
    if place_lines.get(place) is some(earlier) {
      message = "{listing.table_name}, place {listing.number} is already taken, on line {earlier}"
      fail line.mistake(message)
    }

    guest_lines[guest] = line.number
    place_lines[place] = line.number
    listings.push(listing)
  }

  listings
}

pub fn read_old_plan(input: [u8], luncheon: Luncheon) -> OldPlan {
  tables = Names.of(luncheon.tables.map(listed => listed.name))
  guests = Names.of(luncheon.guests.map(guest => guest.name))
  var old_plan = OldPlan { seats: List.filled(luncheon.guests.size, none) }
  for listing in read_door_list(input, tables) {
    table_index = tables.find(listing.table_name)
    table_name = table_index.map(index => luncheon.tables[index].name) else listing.table_name
    seat = OldSeat { table_name, table_index, number: listing.number }
    if guests.find(listing.name) is some(guest) {
      old_plan.seats[guest] = seat
    } else {
      old_plan.not_coming.push(Absentee { name: listing.name, seat })
    }
  }

  old_plan
}
