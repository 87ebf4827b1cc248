// What a name can't hold, and how a table or a guest is found by name.
import ./entries { Entry, Line }
import ./spelling

// A colon or a hash shows that another detail, or a remark, has strayed into a name. But a table
// may be "Table #1", and a noise's name is never used, so it may hold anything.
table Named | what: Str        | strays: List<Char> {
  table     | "a table's name" | [':']
  guest     | "a guest's name" | [':', '#']
  language  | "a language"     | [':', '#']
}

fn Named.check(self, line: Line, name: Str) {
  if name.char_list().first_where(char => @strays.has(char)) is some(mark) {
    fail line.mistake("{@what} can't hold \"{mark}\", but found \"{name}\"")
  }
}

// This is for each line as it's read. It can't wait for the lines below, which would be blamed if a
// heading had strayed from them.
pub fn refuse_strays(line: Line) {
  match line.label {
    "table" => Named.table.check(line, line.value)
    "guest" | "friends" | "sits with" => for name in line.items() { Named.guest.check(line, name) }
    else => {}
  }
}

pub fn refuse_strays_in_languages(line: Line) {
  for language in line.items() { Named.language.check(line, language) }
}

// Nor can a table's or a guest's name hold a comma. That misleads no other line, so it's checked
// later, when the names are gathered.
fn refuse_comma(entry: Entry) {
  if entry.name().contains(",") {
    fail entry.heading.mistake("a name can't have a comma, since commas separate names")
  }
}

// Finds tables or guests by name, whatever the capitals.
pub type Names { positions: Map<Text, Size> }

// If two names match, it's the first that's found.
pub fn Names.of(names: [Text]) -> Names {
  claim every key, position in result.positions {
    position < names.size and key == spelling.key_of(names[position])
  }

  var positions = Map<Text, Size>()
  for position, name in names { _ = positions.get_or_insert(spelling.key_of(name), position) }
  Names { positions }
}

// Gathers the names of the list's tables, or of its guests, and refuses one that's listed twice.
pub fn Names.of_entries(entries: [Entry]) -> Names {
  claim if succeeds {
    every key, position in result.positions {
      position < entries.size and key == spelling.key_of(entries[position].name())
    }
  }

  names = Names.of(entries.map(entry => Text(entry.name())))
  for position, entry in entries {
    refuse_comma(entry)
    if names.find(entry.name()) is some(first) and first < position {
      line_number = entries[first].heading.number
      fail entry.heading.mistake("{entry.name()} is already listed, on line {line_number}")
    }
  }

  names
}

pub fn Names.find(self, name: Str) -> Size? { @positions.get(spelling.key_of(name)) }
