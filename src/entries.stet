// The layout of the committee's list. Each line is `label: value`. A line labeled table, noise or
// guest begins an entry, and the lines after it are that entry's details.
import ./names { refuse_strays }
import ./spelling

// Something in the list, or in an old plan, that the committee should look at.
pub data Mistake { line_number: Int, message: Text }

pub fn Mistake.describe(self) -> Text { "line {@line_number}: {@message}" }

pub table Kind | labels: List<Text> {
  table        | ["shape", "places", "wheelchair spaces"]
  noise        | ["level", "near"]
  guest        | ["languages", "hearing", "listens", "wheelchair", "friends", "sits with", "sits at"]
}

// A line holds only the characters that can be seen.
pub data Line { number: Int, label: Text, value: Text }
pub data Entry { kind: Kind, heading: Line, printed_name: Text, details: List<Line> = [] }

pub fn Line.mistake(self, message: Str) -> Mistake { Mistake { line_number: @number, message } }

// Returns the items of a value that's a list with commas.
pub fn Line.items(self) -> List<Str> {
  @value.split(',').map(item => item.trim()).filter(item => not item.is_empty())
}

// Returns the choice whose word is this line's value.
pub fn Line.choice<T: Copy>(self, choices: [T], word: fn(T) -> Text) -> T {
  typed = spelling.key_of(@value)
  if choices.first_where(choice => word(choice) == typed) is some(chosen) { return chosen }

  words = choices.map(choice => word(choice)).join(", ")
  fail @mistake("{@label} can't be \"{@value}\". The choices are: {words}")
}

pub fn Entry.name(self) -> Str { @heading.value }

pub fn Entry.detail(self, label: Str) -> read Line? {
  @details.first_where(line => line.label == label)
}

pub fn Entry.required(self, label: Str) -> read Line {
  @detail(label) else fail @heading.mistake("{@name()} needs a \"{label}:\" line")
}

// A label with nothing after it is left out, like a blank on a form.
fn Entry.add(edit self, take line: Line) {
  if not @kind.labels.has(line.label) {
    labels = @kind.labels.join(", ")
    fail line.mistake("a {@kind.name} has no \"{line.label}\". It can have: {labels}")
  }

  if line.value.is_empty() { return }
  if @detail(line.label) is some(earlier) {
    fail line.mistake("{@name()} already has \"{line.label}\", on line {earlier.number}")
  }

  @details.push(line)
}

// Returns none for a blank line or a comment.
fn read_line(number: Int, typed: Str) -> Line? {
  text = spelling.visible(typed)
  if text.is_empty() or text.starts_with("#") { return none }
  (label, some(value)) = text.cut(':') else fail Mistake {
    line_number: number,
    message: "expected a label and a colon, as in \"guest: Ada\"",
  }

  Line { number, label: spelling.key_of(label), value: value.trim() }
}

// Text that's pasted from other programs can end a line with any of these. CR LF has to come before
// CR, so that it counts once.
const other_line_breaks = ["\r\n", "\r", "\u{b}", "\u{c}", "\u{85}", "\u{2028}", "\u{2029}"]

pub fn split_lines(input: [u8]) -> List<List<u8>> {
  var text = copy input
  for line_break in other_line_breaks { text = text.replace(line_break, "\n") }
  text.split('\n').map(line => copy line)
}

pub fn read_entries(input: [u8]) -> List<Entry> {
  var entries = List<Entry>()
  for index, bytes in split_lines(input) {
    typed = bytes.utf8() else fail Mistake {
      line_number: index + 1,
      message: "this isn't UTF-8. Save the list as UTF-8 text",
    }

    line = read_line(index + 1, typed) else continue
    refuse_strays(line)
    if Kind.from_name(line.label) is some(kind) {
      if line.value.is_empty() { fail line.mistake("this {kind.name} needs a name") }
      typed_name = typed.cut(':').1 else panic("the line has a label")
      entries.push(Entry { kind, heading: line, printed_name: spelling.printable(typed_name) })
    } else {
      edit entry =
        entries.last() else fail line.mistake("expected \"table:\", \"noise:\" or \"guest:\" first")

      entry.add(line)
    }
  }

  entries
}

// The entries of each kind, in the order of the list.
pub data EntriesByKind { tables: List<Entry>, noises: List<Entry>, guests: List<Entry> }

pub fn by_kind(entries: [Entry]) -> EntriesByKind {
  // No entry is lost.
  claim result.tables == entries.filter(entry => entry.kind == :table)
  claim result.noises == entries.filter(entry => entry.kind == :noise)
  claim result.guests == entries.filter(entry => entry.kind == :guest)

  EntriesByKind {
    tables: entries.filter(entry => entry.kind == :table),
    noises: entries.filter(entry => entry.kind == :noise),
    guests: entries.filter(entry => entry.kind == :guest),
  }
}
