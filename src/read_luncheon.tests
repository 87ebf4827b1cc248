// What holds of reading any list. Each kind of entry has its own tests, beside its reader.
import random
import unicode
import ./conversation { Guest, Language }
import ./entries { Mistake }
import ./first_seating { NoSeating, seat_everyone_or_explain }
import ./lists { pair, written_out }
import ./read_old_plan { BadOldPlan }
import ./room { Table }
import ./samples

// Returns the mistake that's reported for a list and any old plan, after its line's number.
pub fn mistake_in(list: [u8], old_plan: [u8]? = none) -> Text {
  _ = read_luncheon(list, old_plan) catch e {
    return match e {
      Mistake(mistake) | BadOldPlan(:bad_line(mistake)) =>
        "{mistake.line_number}: {mistake.message}"
      BadOldPlan(:no_door_list) => "no door list"
      NothingToSeat(_) => "no guests"
    }
  }

  "no mistake"
}

pub fn line_of_mistake(list: Str) -> Int? {
  _ = read_luncheon(list) catch Mistake(mistake) { return mistake.line_number }
  none
}

fn with_sorted_friends(guests: [Guest]) -> List<Guest> {
  guests.map(guest => Guest { ..guest, friends: guest.friends.sorted() })
}

test "a luncheon that's written out reads back the same" (seed: u32) {
  luncheon = samples.with_promises(samples.random_luncheon(seed, 30), seed, 0.3)
  read_back = read_luncheon(written_out(luncheon, seed))
  expect read_back.tables == luncheon.tables and read_back.promised == luncheon.promised
  expect with_sorted_friends(read_back.guests) == with_sorted_friends(luncheon.guests)
}

test "a list that gets warnings still gives the search just the luncheon that was written" (
  seed: u32,
) {
  drawn = samples.random_luncheon(seed, 12)
  var guests = with_sorted_friends(drawn.guests)
  guests[0].languages.push(Language("Thai"))
  luncheon = Luncheon(drawn.tables, guests)
  list = written_out(luncheon, seed).replace("friends: ", "friends: Zoe, ")
  expect read_guests(by_kind(read_entries(list))).warnings.size > guests.size

  read_back = read_luncheon(list)
  expect read_back.tables == luncheon.tables and with_sorted_friends(read_back.guests) == guests
}

test "a detail or a remark that strays onto a line of languages is never swallowed" (seed: u32) {
  var rng = random.new(seed)
  var lines = written_out(samples.random_luncheon(seed, 12), seed).lines().map(line => Text(line))
  line_indexes = List.filled_by(lines.size, at => at)
  at = samples.pick(edit rng, line_indexes.filter(index => lines[index].contains("languages:")))
  (mark, stray) = if rng.chance(0.5) {
    (":", samples.pick(edit rng, lines).trim())
  } else {
    ("#", samples.pick(edit rng, ["#", "# mostly", "#1, then Czech"]))
  }

  lines[at] = lines[at] + samples.pick(edit rng, ["", " ", ",", ", "]) + stray
  _ = read_luncheon(lines.join("\n")) catch Mistake(mistake) {
    expect mistake.line_number == at + 1
    expect mistake.message.starts_with("a language can't hold \"{mark}\"")
    return
  }

  panic("the list was accepted")
}

const remarks: List<Text> = ["#", "# not coming", "#1, then G0"]

test "a detail or a remark that strays onto any line is refused on that line" (seed: u32) {
  var rng = random.new(seed)
  luncheon = samples.with_promises(samples.random_luncheon(seed, 6), seed, 0.3)
  lines = written_out(luncheon, seed).lines().map(line => Text(line))
  for at, line in lines {
    is_remark = rng.chance(0.5)

    // A noise's name is never used, and a table's may be "Table #1".
    if line.starts_with("noise:") or (is_remark and line.starts_with("table:")) { continue }
    stray = samples.pick(edit rng, if is_remark { remarks } else { lines }).trim()
    var damaged = copy lines
    damaged[at] = line + samples.pick(edit rng, ["", " ", "\t", ",", ", "]) + stray
    expect line_of_mistake(damaged.join("\n")) == at + 1
  }
}

test "a wheelchair isn't lost in the comment above it, when that ends in a soft line break" {
  list = pair + "# New this month\u{2028}wheelchair: yes"
  expect seat_everyone_or_explain(read_luncheon(list)) fails NoSeating.too_few_spaces(2, 1)
}

// These are the mandatory breaks of Unicode's line breaking rules (UAX #14).
const line_endings = ["\n", "\r\n", "\r", "\u{b}", "\u{c}", "\u{85}", "\u{2028}", "\u{2029}"]

test "a list reads the same, with the same line numbers, however each line ends" (seed: u32) {
  var rng = random.new(seed), plain = "", mixed = ""
  for line in written_out(samples.random_luncheon(seed, 12), seed).lines() {
    for written in ["# A remark", line] {
      plain.add(written + "\n")
      mixed.add(written + samples.pick(edit rng, line_endings))
    }
  }

  expect read_entries(mixed) == read_entries(plain)
}

test "an invisible character doesn't make a language into another one" {
  list = pair.replace("French, English", "French, English{each("\u{200b}", "\u{200e}")}")
  expect seat_everyone_or_explain(read_luncheon(list)).left_out() == []
}

test "two files can be joined, even if each begins with a byte order mark" {
  joined = "\u{feff}" + pair.replace("guest: Fay", "\u{feff}guest: Fay")
  expect read_luncheon(joined).guests == read_luncheon(pair).guests
}

// Puts characters that Unicode calls invisible anywhere in the text, even inside words and numbers.
fn with_invisibles(text: Str, edit rng: random.Rng) -> Text {
  bounds = unicode.property_ranges("Default_Ignorable_Code_Point") else panic("it's in Unicode")
  var result = ""
  for char in text.chars {
    while rng.chance(0.1) {
      at = 2 * rng.below(bounds.size / 2)
      code = bounds[at] + rng.below(bounds[at + 1] - bounds[at] + 1)
      result.push_char(Char.of(u32(code)) else panic("the ranges hold only characters"))
    }

    result.push_char(char)
  }

  result
}

fn as_seen(name: Str) -> Text {
  name.char_list()
    .filter(char => not unicode.is_default_ignorable(char))
    .map(char => "{char}")
    .join("")
}

test "lists that look the same mean the same" (seed: u32) {
  var rng = random.new(seed)
  list = "# A remark\n\n" + written_out(samples.random_luncheon(seed, 12), seed)
  (plain, pasted) = (read_luncheon(list), read_luncheon(with_invisibles(list, edit rng)))
  expect pasted.tables.map(listed => Table { ..listed, name: as_seen(listed.name) }) == plain.tables
  expect pasted.guests.map(guest => Guest { ..guest, name: as_seen(guest.name) }) == plain.guests
}
