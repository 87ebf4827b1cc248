import ./entries { read_entries }

fn entry(name: Str, details: Str = "") -> Text { "guest: {name}\nlanguages: English\n{details}\n" }

fn mistake_in(list: Str) -> Text {
  _ = read_guests(read_entries(list)) catch e { return "{e.line_number}: {e.message}" }
  "no mistake"
}

test "a guest needs only a name and a language" {
  expect read_guests(read_entries(entry("Ada"))).guests
    == [Guest { name: "Ada", languages: ["English"] }]
}

test "hearing, listening side and wheelchair" {
  list = entry("Ada", "hearing: poor\nlistens: Left only\nwheelchair: yes")
    + entry("Ben", "hearing: fair\nlistens: right\nwheelchair: no")
  guests = read_guests(read_entries(list)).guests
  expect guests.map(guest => (guest.hearing, guest.listening, guest.uses_wheelchair))
    == [(:poor, :left_only, true), (:fair, :right, false)]
}

test "a language is the same one whatever its capitals" {
  list = entry("Ada") + "guest: Luz\nlanguages: Español, ENGLISH, español"
  expect read_guests(read_entries(list)).guests[1].languages == ["Español", "English"]
}

test "friends and couples go both ways, whether one asks or both do" {
  list = entry("Ada", "friends: Cy, ben\nsits with: Ben")
    + entry("Ben", each("", "friends: Ada\nsits with: Ada"))
    + entry("Cy")
  guests = read_guests(read_entries(list)).guests
  expect guests[0].friends == [2, 1] and guests[1].friends == [0] and guests[2].friends == [0]
  expect guests.map(guest => guest.partner) == [1, 0, none]
}

test "a friend who isn't coming gets a warning" {
  list = read_guests(read_entries(entry("Ada", "friends: Zoe, Ben") + entry("Ben")))
  expect list.guests[0].friends == [1]
  expect list.warnings
    == [Mistake { line_number: 3, message: "the friend \"Zoe\" isn't on the guest list" }]
}

test "mistakes in a guest" {
  expect mistake_in("guest: Ada") == "1: Ada needs a \"languages:\" line"
  expect mistake_in("guest: Ada\nlanguages: ,") == "2: expected at least one language"
  expect mistake_in(entry("Ada", "friends: Ada")) == "3: Ada can't be their own friend"
  expect mistake_in(entry("Ada", "listens: up"))
    == "3: listens can't be \"up\". The choices are: either, left, right, left only, right only"
}

test "mistakes in a couple" {
  expect mistake_in(entry("Ada", "sits with: Ada")) == "3: Ada can't sit with themselves"
  expect mistake_in(entry("Ada", "sits with: Zoe"))
    == "3: expected the name of one guest, but \"Zoe\" isn't on the list"

  couple = entry("Ada", "sits with: Ben")
  expect mistake_in(couple + entry("Ben", "sits with: Cy") + entry("Cy"))
    == "6: Ben already sits with Ada"
  expect mistake_in(couple + entry("Ben") + entry("Cy", "sits with: Ben"))
    == "9: Ben already sits with Ada"
}

test "a language can't hold a colon or a hash" {
  expect mistake_in("guest: Ada\nlanguages: English, wheelchair: yes")
    == "2: a language can't hold \":\", but found \"wheelchair: yes\""
  expect mistake_in("guest: Ada\nlanguages: English # mostly")
    == "2: a language can't hold \"#\", but found \"English # mostly\""
}

test "a language that only one guest lists gets one warning, in the order of the list" {
  list = """
    guest: Ada
    friends: Zoe
    languages: Espanol, English, ESPANOL, Czech
    guest: Bo
    languages: english, Español
    friends: Yan
    guest: Cy
    languages: English and Spanish
    """
  expect read_guests(read_entries(list)).warnings
      .map(found => "{found.line_number}: {found.message}")
    == [
      "2: the friend \"Zoe\" isn't on the guest list",
      "3: only Ada lists the language \"Espanol\"",
      "3: only Ada lists the language \"Czech\"",
      "5: only Bo lists the language \"Español\"",
      "6: the friend \"Yan\" isn't on the guest list",
      "8: only Cy lists the language \"English and Spanish\"",
    ]
}
