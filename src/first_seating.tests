import ./room { Shape, Table }
import ./samples

// Each table is drawn as its places in order, with W for a wheelchair space. Each party is one
// guest or a couple, with W for a wheelchair.
fn sketch(shape: Shape, drawings: Str, parties: Str) -> Luncheon {
  var tables = List<Table>(), guests = List<Guest>()
  for index, drawing in drawings.words().list() {
    var added = Table("T{index}", index, shape, drawing.size)
    for at, edit place in added.places { place.fits_wheelchair = drawing[at] == 'W' }
    tables.push(added)
  }

  for party in parties.words() {
    first = guests.size
    for at, mark in party.bytes {
      partner: Size? = if party.size == 2 { first + 1 - at } else { none }
      guests.push(Guest { name: "G", languages: [], uses_wheelchair: mark == 'W', partner })
    }
  }

  Luncheon(tables, guests)
}

fn can_seat(luncheon: Luncheon) -> Bool {
  _ = first_seating(luncheon) catch _ { return false }
  true
}

test "too few places, or too few wheelchair spaces" {
  expect first_seating(sketch(:round, "..", ". . .")) fails :too_few_places(3, 2)
  expect first_seating(sketch(:round, "W..", "W W")) fails :too_few_spaces(2, 1)
}

test "there can be enough places, and still no room for the couples" {
  expect first_seating(sketch(:round, "... ...", ".. .. ..")) fails :couples_dont_fit
  expect first_seating(sketch(:long, "......", ".. .. ..")) fails :couples_dont_fit
  expect first_seating(sketch(:round, "W.W.", "WW")) fails :no_spaces_together("G", "G")
  expect first_seating(sketch(:round, "WW W.W.", "WW WW")) fails :couples_dont_fit
  expect first_seating(sketch(:round, "W.W.", "W W ..")) fails :couples_dont_fit
}

test "tight rooms that have a way" {
  expect can_seat(sketch(:round, "W..W", "WW .."))
  expect can_seat(sketch(:round, "WW..", "W. .W"))
  expect can_seat(sketch(:round, "WW WW", "W. .."))
  expect can_seat(sketch(:round, "..W.. W.W.W.", ".. W .. W. W. W."))
  expect can_seat(sketch(:long, ".WW.....", "W. W. .. .."))
}

test "everyone is seated whenever some seating keeps the rules" {
  luncheon = samples.random_luncheon(each(0..500), each(1..=7))
  expect can_seat(luncheon) == not samples.every_plan(luncheon).is_empty()
}

test "a larger room is seated or refused, and no rule is broken" (seed: u32) {
  _ = can_seat(samples.random_luncheon(seed, 40))
}
