import ./names { Names }
import ./read_luncheon { mistake_in }

test "details belong to the entry above them" {
  entries = read_entries("# January\ntable: Rose\n  places: 8\n\nguest: Ada\nfriends: Ben, ,Cy,\n")
  expect entries.map(entry => entry.kind) == [:table, :guest]
  expect entries[0].details == [Line { number: 3, label: "places", value: "8" }]
  expect entries[1].required("friends").items() == ["Ben", "Cy"]
}

test "capitals, spacing, blanks and Windows text files make no difference" {
  entries = read_entries("\u{feff}Guest :  Ada\u{a0} Novak\r\n\tSits  With:Emil\r\nhearing:\r\n")
  expect entries[0].name() == "Ada Novak"
  expect entries[0].details == [Line { number: 2, label: "sits with", value: "Emil" }]
  expect Names.of_entries(entries).find("ADA NOVAK") == 0
}

test "labels and choices may be typed in Turkish capitals" {
  entries = read_entries("NOİSE: Fan\nGUEST: Ada\nFRİENDS: NOİSE")
  expect entries[0].kind == :noise
  expect entries[1].required("friends").choice(Kind.all, kind => kind.name) == :noise
}

test "a name can't send commands to a terminal" {
  entries = read_entries("guest: A\u{1b}[2J")
  expect entries[0].name() == "A\u{fffd}[2J" and entries[0].printed_name == "A\u{fffd}[2J"
}

test "a name is printed with the invisible characters that shape its letters, and no others" {
  shaped = each("علی\u{200c}رضا", "辻\u{e0100}")
  expect read_entries("guest: \u{200b} \u{200c} \u{202e}{shaped}\u{200f}")[0].printed_name == shaped
}

test "a choice has to be one of its words" {
  expect Line { number: 4, label: "kind", value: "Noise" }.choice(Kind.all, kind => kind.name)
    == :noise
  expect Line { number: 4, label: "kind", value: "cat" }.choice(
    Kind.all,
    kind => kind.name,
  ) fails Mistake {
    line_number: 4,
    message: "kind can't be \"cat\". The choices are: table, noise, guest",
  }
}

test "each mistake is reported with its line" {
  expect mistake_in("\nAda") == "2: expected a label and a colon, as in \"guest: Ada\""
  expect mistake_in("places: 8") == "1: expected \"table:\", \"noise:\" or \"guest:\" first"
  expect mistake_in("guest:") == "1: this guest needs a name"
  expect mistake_in("noise: Fan\nloud: yes")
    == "2: a noise has no \"loud\". It can have: level, near"
  expect mistake_in("table: A\nplaces: 4\nplaces: 5") == "3: A already has \"places\", on line 2"
  expect mistake_in("guest: Ada\nguest: ada") == "2: ada is already listed, on line 1"
  expect mistake_in("guest: Ada\nguest: Ada\u{200d}") == "2: Ada is already listed, on line 1"
  expect mistake_in("guest: Al, Jr.") == "1: a name can't have a comma, since commas separate names"
  expect mistake_in(['\n', 0xe9]) == "2: this isn't UTF-8. Save the list as UTF-8 text"
}

test "a stray mark is reported as its line is read, and a comma only after all the lines are" {
  expect mistake_in("guest: Al # Jr.\nBo").starts_with("1: a guest's name can't hold")
  expect mistake_in("guest: Al, Jr.\nBo").starts_with("2: expected a label")
}
