import random
import ./entries { by_kind, read_entries }
import ./lists { guest }
import ./read_luncheon { mistake_in }
import ./samples

fn guest_list(list: Str) -> GuestList { read_guests(by_kind(read_entries(list))) }

test "a guest needs only a name and a language" {
  expect guest_list(guest("Ada")).guests
    == [Guest { name: "Ada", languages: [Language("English")] }]
}

test "hearing, listening side and wheelchair" {
  list = guest("Ada", "hearing: poor\nlistens: Left only\nwheelchair: yes")
    + guest("Ben", "hearing: fair\nlistens: right\nwheelchair: no")
  guests = guest_list(list).guests
  expect guests.map(guest => (guest.hearing, guest.listening, guest.uses_wheelchair))
    == [(:poor, :left_only, true), (:fair, :right, false)]
}

test "a language is the same one whatever its capitals" {
  list = guest("Ada") + "guest: Luz\nlanguages: Español, ENGLISH, español"
  guests = guest_list(list).guests
  expect guests.map(guest => guest.languages.map(language => (language.key, language.as_written)))
    == [[("english", "English")], [("español", "Español"), ("english", "ENGLISH")]]
}

test "friends and couples go both ways, whether one asks or both do" {
  list = guest("Ada", "friends: Cy, ben\nsits with: Ben")
    + guest("Ben", each("", "friends: Ada\nsits with: Ada"))
    + guest("Cy")
  guests = guest_list(list).guests
  expect guests[0].friends == [2, 1] and guests[1].friends == [0] and guests[2].friends == [0]
  expect guests.map(guest => guest.partner) == [1, 0, none]
}

test "a friend who isn't coming gets a warning" {
  list = guest_list(guest("Ada", "friends: Zoe, Ben") + guest("Ben"))
  expect list.guests[0].friends == [1]
  expect list.warnings
    == [Mistake { line_number: 3, message: "the friend \"Zoe\" isn't on the guest list" }]
}

test "mistakes in a guest" {
  expect mistake_in("guest: Ada") == "1: Ada needs a \"languages:\" line"
  expect mistake_in("guest: Ada\nlanguages: ,") == "2: expected at least one language"
  expect mistake_in(guest("Ada", "friends: Ada")) == "3: Ada can't be their own friend"
  expect mistake_in(guest("Ada", "listens: up"))
    == "3: listens can't be \"up\". The choices are: either, left, right, left only, right only"
}

test "mistakes in a couple" {
  expect mistake_in(guest("Ada", "sits with: Ada")) == "3: Ada can't sit with themselves"
  expect mistake_in(guest("Ada", "sits with: Zoe"))
    == "3: expected the name of one guest, but \"Zoe\" isn't on the list"

  couple = guest("Ada", "sits with: Ben")
  expect mistake_in(couple + guest("Ben", "sits with: Cy") + guest("Cy"))
    == "6: Ben already sits with Ada"
  expect mistake_in(couple + guest("Ben") + guest("Cy", "sits with: Ben"))
    == "9: Ben already sits with Ada"
}

test "a language can't hold a colon or a hash" {
  expect mistake_in("guest: Ada\nlanguages: English, wheelchair: yes")
    == "2: a language can't hold \":\", but found \"wheelchair: yes\""
  expect mistake_in("guest: Ada\nlanguages: English # mostly")
    == "2: a language can't hold \"#\", but found \"English # mostly\""
}

test "a language that only one guest lists gets one warning, in the order of the list" {
  list = """
    guest: Ada
    friends: Zoe
    languages: Espanol, English, ESPANOL, Czech
    guest: Bo
    languages: english, Español
    friends: Yan
    guest: Cy
    languages: English and Spanish
    """
  expect guest_list(list).warnings.map(found => "{found.line_number}: {found.message}") == [
    "2: the friend \"Zoe\" isn't on the guest list",
    "3: only Ada lists the language \"Espanol\"",
    "3: only Ada lists the language \"Czech\"",
    "5: only Bo lists the language \"Español\"",
    "6: the friend \"Yan\" isn't on the guest list",
    "8: only Cy lists the language \"English and Spanish\"",
  ]
}

test "just the languages that nobody shares are warned of, and every one is kept" (seed: u32) {
  var rng = random.new(seed)

  // Each row is one language, in the ways that it may be written.
  spellings: List<List<Text>> = [
    ["English", "ENGLISH", "english"],
    ["Español", "Espan\u{303}ol"],
    ["Espanol"],
    ["Englsh"],
    ["English and Spanish"],
    ["Thai", "thai"],
  ]

  spoken = List.filled_by(1 + rng.below(5), _ => {
    List.filled_by(1 + rng.below(4), _ => rng.below(spellings.size))
  })

  var list = "", expected = List<Mistake>()
  for guest, rows in spoken {
    written = rows.map(row => samples.pick(edit rng, spellings[row]))
    list.add("guest: G{guest}\nlanguages: {written.join(", ")}\n")
    for at, row in rows {
      if rows.find(row) == at and spoken.count(others => others.has(row)) == 1 {
        message = "only G{guest} lists the language \"{written[at]}\""
        expected.push(Mistake { line_number: 2 * guest + 2, message })
      }
    }
  }

  found = guest_list(list)
  expect found.warnings == expected
  expect found.guests.map(guest => guest.languages.size) == spoken.map(rows => Set.of(rows).size)
}
