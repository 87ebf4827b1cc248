// Which spellings match, wherever a name or a language is looked up.
import ./lists { door_list, guest, round_table }
import ./read_luncheon { line_of_mistake, read_luncheon }

// Spells a table, a guest and a language one way, and refers to each of them in the other way
// wherever a list or an old plan can. Returns whether each of those was matched.
fn matches_of(one: Str, other: Str) -> List<Bool> {
  list = round_table(one, 2) + guest(one, languages: one)
  with_bo = list + guest("Bo", "friends: {other}", other)
  luncheon = read_luncheon(with_bo, door_list(["{other}  {other}, place 1"]).bytes)
  expect luncheon.guests[0].name == one and luncheon.tables[0].name == one
  [
    luncheon.guests[0].shares_language_with(luncheon.guests[1]),
    luncheon.guests[0].friends == [1],
    luncheon.old_seat(0) is not none,
    luncheon.old_seat(0) is some(seat) and seat.is_same_as(luncheon.places()[0]),
    line_of_mistake(with_bo + "sits with: {other}") is none,
    line_of_mistake(list + "sits at: {other} place 1") is none,
    line_of_mistake(list + "noise: Fan\nlevel: mild\nnear: {other}") is none,
    line_of_mistake(list + guest(other)) is not none,
    line_of_mistake(list + round_table(other, 2)) is not none,
  ]
}

// The ways that people write a letter in capitals or without them. Turkish pairs i with İ and ı
// with I, and Greek capitals go without their accents.
fn ways_to_write(letter: Char) -> List<Text> {
  (upper, lower) = (unicode.upper("{letter}"), unicode.lower("{letter}"))
  var ways: List<Text> = [upper, lower, unicode.nfd(upper), "{unicode.title_char(letter)}"]
  ways.push(unicode.upper(unicode.nfd(lower).replace("i", "İ")))
  ways.push(unicode.lower(unicode.nfd(upper).replace("I", "ı")))
  if unicode.script(letter) == :greek {
    ways.push(
      unicode.nfd(upper).char_list().filter(unicode.is_letter).map(bare => "{bare}").join("")
    )
  }

  Set.of(ways).keys()
}

test "writing any letter in capitals, or without them, never changes what a name matches" {
  set_time_limit(120s)
  bounds = unicode.category_ranges("LC") else panic("it's in Unicode")
  for range in bounds.chunks(2) {
    for code in range[0]..=range[1] {
      letter = Char.of(u32(code)) else panic("the ranges hold only characters")
      for written in ways_to_write(letter).filter(way => way != "{letter}") {
        expect matches_of("x{letter}x", "X{written}X") == List.filled(9, true)
      }
    }
  }
}

test "other accents, and other letters, still tell names apart" {
  (one, other) = each(
    ("Ines", "Inés"),
    ("Ines", "Ínes"),
    ("Ayse", "Ayşe"),
    ("Zaneta", "Żaneta"),
    ("Iza", "İża"),
    ("Андрей", "Андреи"),
    ("Μαρία Ines", "Μαρία Inés"),
    ("Μαρία", "Μάρα"),
    ("कमल", "कमला"),
  )

  expect matches_of(one, other) == List.filled(9, false)
}
