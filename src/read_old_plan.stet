// Reads the door list of a saved plan, which may have been edited by hand.
import unicode
import ./entries { split_lines }
import ./luncheon { Luncheon }
import ./names { Names }
import ./old_plan { Absentee, OldPlan, OldSeat, changes_title, door_list_title, left_out_title }
import ./spelling { key_of }

pub type BadOldPlan = no_door_list | bad_line(line_number: Int, message: Text)

data Listing { name: Text, table_name: Text, number: Int }

// Splits at each tab, and wherever there are two or more spaces.
fn columns_of(text: Str) -> List<Text> {
  widened = text.replace("\t", "  ")
  words = unicode.split_where(widened, char => char.is_space()).map(spelling.printable)
  words
    .split_where(word => word.is_empty())
    .map(column => column.join(" "))
    .filter(column => not column.is_empty())
}

// Reads "Ada  Rose, place 3". Neither kind of name can hold a comma.
fn read_listing(line: Str, tables: Names) -> Listing? {
  (names, some(place)) = line.cut(',') else return none
  number = try (try key_of(place).strip_prefix("place ")).parse_digits(10)
  columns = columns_of(names)

  // With a wide gap inside a name too, only today's tables can show where the guest's name ends.
  var listings = List<Listing>()
  for at in 1..columns.size {
    table_name = columns[at..].join(" ")
    if columns.size == 2 or tables.find(table_name) is not none {
      listings.push(Listing {
        name: columns[..at].join(" "),
        table_name,
        number: try Int.of(number),
      })
    }
  }

  if number > 0 and listings is [listing] { listing } else { none }
}

// Returns the heading's index. With two plans in the file, there's no telling which one is wanted.
fn find_heading(keys: [Text]) -> Int {
  title = key_of(door_list_title)
  heading = keys.find(title) else fail BadOldPlan.no_door_list
  between = keys[heading + 1..].find(title) else return heading
  fail BadOldPlan.bad_line(
    heading + between + 2,
    "\"{door_list_title}\" is already on line {heading + 1}. Save each plan in a file of its own",
  )
}

// Returns the indexes of the door list's lines, without its underline or the blank ones.
fn find_door_list(lines: [List<u8>]) -> List<Int> {
  keys = lines.map(line => key_of(line.utf8_lossy()))
  heading = find_heading(keys)
  endings = [key_of(left_out_title), key_of(changes_title)]
  var indexes = List<Int>()
  for index in heading + 1..keys.size {
    if endings.has(keys[index]) { break }
    if not keys[index].is_empty() { indexes.push(index) }
  }

  is_underlined = indexes.first() is some(first) and keys[first].bytes.all(mark => mark == '=')
  if is_underlined { indexes[1..] } else { indexes }
}

fn read_door_list(input: [u8], tables: Names) -> List<Listing> {
  lines = split_lines(input)
  var listings = List<Listing>()
  var guest_lines = Map<Text, Int>()
  var place_lines = Map<(Text, Int), Int>()
  for index in find_door_list(lines) {
    line_number = index + 1
    line = lines[index].utf8()
      else fail BadOldPlan.bad_line(line_number, "this isn't UTF-8. Save the plan as UTF-8 text")
    listing = read_listing(line, tables) else fail BadOldPlan.bad_line(
      line_number,
      "expected a name, two spaces and a place, as in \"Ada  Rose, place 3\"",
    )

    guest = key_of(listing.name)
    if guest_lines.get(guest) is some(earlier) {
      fail BadOldPlan.bad_line(line_number, "{listing.name} is already listed, on line {earlier}")
    }

    place = (key_of(listing.table_name), listing.number)
    if place_lines.get(place) is some(earlier) {
      message = "{listing.table_name}, place {listing.number} is already taken, on line {earlier}"
      fail BadOldPlan.bad_line(line_number, message)
    }

    guest_lines[guest] = line_number
    place_lines[place] = line_number
    listings.push(listing)
  }

  listings
}

pub fn read_old_plan(input: [u8], luncheon: Luncheon) -> OldPlan {
  tables = Names.of(luncheon.tables.map(listed => listed.name))
  guests = Names.of(luncheon.guests.map(guest => guest.name))
  var old_plan = OldPlan { seats: List.filled(luncheon.guests.size, none) }
  for listing in read_door_list(input, tables) {
    table_index = tables.find(listing.table_name)
    table_name = table_index.map(index => luncheon.tables[index].name) else listing.table_name
    seat = OldSeat { table_name, table_index, number: listing.number }
    if guests.find(listing.name) is some(guest) {
      old_plan.seats[guest] = seat
    } else {
      old_plan.not_coming.push(Absentee { name: listing.name, seat })
    }
  }

  old_plan
}
