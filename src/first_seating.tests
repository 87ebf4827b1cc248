import random
import ./room { Shape, Table }
import ./samples

// Each table is drawn as its places in order, with W for a wheelchair space. Each party is one
// guest or a couple, with W for a wheelchair.
fn sketch(shape: Shape, drawings: Str, parties: Str) -> Luncheon {
  var tables = List<Table>(), guests = List<Guest>()
  for index, drawing in drawings.words().list() {
    var added = Table("T{index}", index, shape, drawing.size)
    for at, edit place in added.places { place.fits_wheelchair = drawing[at] == 'W' }
    tables.push(added)
  }

  for party in parties.words() {
    first = guests.size
    for at, mark in party.bytes {
      partner: Size? = if party.size == 2 { first + 1 - at } else { none }
      guests.push(Guest { name: "G", languages: [], uses_wheelchair: mark == 'W', partner })
    }
  }

  Luncheon(tables, guests)
}

// The quick answer has to be the same.
fn can_seat(luncheon: Luncheon) -> Bool {
  _ = seat_everyone_or_explain(luncheon) catch _ {
    expect not can_seat_everyone(luncheon)
    return false
  }

  expect can_seat_everyone(luncheon)
  true
}

test "too few places, or too few wheelchair spaces" {
  expect seat_everyone_or_explain(sketch(:round, "..", ". . .")) fails :too_few_places(3, 2)
  expect seat_everyone_or_explain(sketch(:round, "W..", "W W")) fails :too_few_spaces(2, 1)
}

test "there can be enough places, and still no room for the couples" {
  expect seat_everyone_or_explain(sketch(:round, "... ...", ".. .. ..")) fails :couples_dont_fit
  expect seat_everyone_or_explain(sketch(:long, "......", ".. .. ..")) fails :couples_dont_fit
  expect seat_everyone_or_explain(sketch(:round, "W.W.", "WW")) fails :no_spaces_together("G", "G")
  expect seat_everyone_or_explain(sketch(:round, "WW W.W.", "WW WW")) fails :couples_dont_fit
  expect seat_everyone_or_explain(sketch(:round, "W.W.", "W W ..")) fails :couples_dont_fit
}

test "tight rooms that have a way" {
  expect can_seat(sketch(:round, "W..W", "WW .."))
  expect can_seat(sketch(:round, "WW..", "W. .W"))
  expect can_seat(sketch(:round, "WW WW", "W. .."))
  expect can_seat(sketch(:round, "..W.. W.W.W.", ".. W .. W. W. W."))
  expect can_seat(sketch(:long, ".WW.....", "W. W. .. .."))
}

test "everyone is seated whenever some seating keeps the rules" {
  luncheon = samples.random_luncheon(each(0..500), each(1..=7))
  expect can_seat(luncheon) == not samples.every_plan(luncheon).is_empty()
  expect can_seat(luncheon) == has_a_seating(luncheon)
}

// Each promise is a guest and a place, both counted from 0 through the whole room.
fn promising(take luncheon: Luncheon, promises: [(Int, Int)]) -> Luncheon {
  places = luncheon.places()
  for (guest, at) in promises {
    luncheon.promise(guest, places[at]) catch _ { panic("the promise is refused") }
  }

  luncheon
}

test "promises can split a couple, strand one or use up the wheelchair spaces" {
  expect seat_everyone_or_explain(promising(sketch(:round, "....", ".."), [
    (0, 0),
    (1, 2),
  ])) fails :promises_split_couple("G", "G")
  expect seat_everyone_or_explain(promising(sketch(:round, "....", ". . .."), [
    (0, 0),
    (1, 2),
  ])) fails :promises_dont_fit
  expect seat_everyone_or_explain(promising(sketch(:round, "W...", ".W"), [
    (0, 2),
  ])) fails :promises_dont_fit
  expect seat_everyone_or_explain(promising(sketch(:round, "W...", ". W"), [
    (0, 0),
  ])) fails :promises_dont_fit
  expect seat_everyone_or_explain(promising(sketch(:long, "W...", ".. W"), [
    (0, 1),
  ])) fails :promises_dont_fit
}

test "promises aren't blamed if there's no way without them either" {
  expect seat_everyone_or_explain(promising(sketch(:round, "... ...", ".. .. .."), [
    (0, 0),
  ])) fails :couples_dont_fit
  expect seat_everyone_or_explain(promising(sketch(:round, "W..", "W W"), [
    (0, 0),
  ])) fails :too_few_spaces(2, 1)
}

test "a promised guest's partner takes the side that leaves room for the others" {
  expect can_seat(promising(sketch(:round, "......", ".. .. .."), [(0, 0), (2, each(2, 3))]))
  expect can_seat(promising(sketch(:round, each("W...", "..W."), ".. W ."), [(0, 1)]))
}

test "with promises, everyone is seated whenever some seating keeps the rules" {
  seed = each(0..500)
  luncheon = samples.with_promises(samples.random_luncheon(seed, each(2..=7)), seed, 0.35)
  expect can_seat(luncheon) == not samples.every_plan(luncheon).is_empty()
}

// A seating that's partly made. `waiting` counts the couples with no wheelchair, with one and with
// two. `taken` has the places further on that a partner already sits in.
data Partial { waiting: [Int; 3] = [0; 3], lone_wheelchairs: Int = 0, taken: List<Int> = [] }

// Returns each way to use one place. Guests who walk and come alone can have whatever is left.
fn ways_to_fill(places: [Place], at: Int, before: Partial) -> List<Partial> {
  if before.taken.has(at) {
    return [Partial { ..before, taken: before.taken.filter(other => other != at) }]
  }

  var ways: List<Partial> = [before]
  if places[at].fits_wheelchair and before.lone_wheelchairs > 0 {
    ways.push(Partial { ..before, lone_wheelchairs: before.lone_wheelchairs - 1 })
  }

  for other in at + 1..=at + places[at].table_size - places[at].number {
    if before.taken.has(other) or not places[at].is_beside(places[other]) { continue }
    for wheelchairs in 0..=Int(places[at].fits_wheelchair) + Int(places[other].fits_wheelchair) {
      if before.waiting[wheelchairs] == 0 { continue }
      var after = Partial { ..before, taken: before.taken + [other] }
      after.waiting[wheelchairs] -= 1
      ways.push(after)
    }
  }

  ways
}

// Tries every seating, but doesn't tell apart guests with the same needs, so it suits larger rooms
// than `every_plan` does.
fn has_a_seating(luncheon: Luncheon) -> Bool {
  var start = Partial {}
  for at, guest in luncheon.guests {
    if guest.partner is some(partner) {
      wheelchairs = Int(guest.uses_wheelchair) + Int(luncheon.guests[partner].uses_wheelchair)
      if at < partner { start.waiting[wheelchairs] += 1 }
    } else if guest.uses_wheelchair {
      start.lone_wheelchairs += 1
    }
  }

  places = luncheon.places()
  var partials = Set.of([start])
  for at in 0..places.size {
    partials = Set.of(partials.keys().flat_map(partial => ways_to_fill(places, at, partial)))
  }

  luncheon.guests.size <= places.size and partials.has(Partial {})
}

test "a larger room is refused only if it has no seating" (seed: u32) {
  luncheon = samples.random_luncheon(seed, 40)
  expect can_seat(luncheon) == has_a_seating(luncheon)
}

// Invents a guest to suit each place, so the room is full and has a seating. In some rooms every
// wheelchair space is needed, or nearly everyone is in a couple.
fn full_room(edit rng: random.Rng, place_count: Int, promise_chance: F64 = 0.0) -> Luncheon {
  tables = samples.random_tables(edit rng, place_count)
  places = tables.flat_map(each_table => each_table.places)
  wheelchair_chance = samples.pick(edit rng, [0.5, 0.9, 1.0])
  couple_chance = samples.pick(edit rng, [0.5, 0.9, 1.0])

  var seats = copy places
  rng.shuffle(edit seats)
  var guests = List<Guest>()
  for at, seat in seats {
    uses_wheelchair = seat.fits_wheelchair and rng.chance(wheelchair_chance)
    guests.push(Guest { name: "G{at}", languages: [], uses_wheelchair })
    for other in 0..at {
      if guests[other].partner is none
          and seat.is_beside(seats[other])
          and rng.chance(couple_chance) {
        (guests[at].partner, guests[other].partner) = (other, at)
        break
      }
    }
  }

  var luncheon = Luncheon(tables, guests)
  if promise_chance == 0.0 { return luncheon }
  for at, seat in seats {
    if rng.chance(promise_chance) { luncheon.promise(at, seat) }
  }

  luncheon
}

test "a full room is seated when some guests are promised their places in a seating" (seed: u32) {
  set_time_limit(120s)
  var rng = random.new(seed)
  for place_count in [12, 40, 100] {
    promise_chance = samples.pick(edit rng, [0.1, 0.5, 0.9])
    expect can_seat(full_room(edit rng, place_count, promise_chance))
  }
}

test "a full room that was made from a seating is seated" (seed: u32) {
  set_time_limit(120s)
  var rng = random.new(seed)
  for place_count in [12, 40, 150] { expect can_seat(full_room(edit rng, place_count)) }
}

test "as more couples ask to sit together, a full room is refused just when it has to be" {
  var rng = random.new(each(0..100))
  full = full_room(edit rng, 24)
  var guests = copy full.guests
  singles = List.filled_by(guests.size, at => Size(at)).filter(at => guests[at].partner is none)
  for pair in singles.chunks(2) {
    [one, other] = pair else break
    (guests[one].partner, guests[other].partner) = (other, one)
    luncheon = Luncheon(full.tables, guests)
    is_seated = can_seat(luncheon)
    expect is_seated == has_a_seating(luncheon)
    if not is_seated { break }
  }
}

test "as more places are promised, the quick answer changes just when the seating fails" {
  var rng = random.new(each(0..200))
  var luncheon = full_room(edit rng, 40), places = luncheon.places()
  rng.shuffle(edit places)
  for guest in 0..12 {
    var trial = copy luncheon
    trial.promise(guest, places[guest]) catch _ { continue }
    if can_seat(trial) { luncheon = trial }
  }
}

test "the quick answer is no if there are too few places or wheelchair spaces" {
  expect not can_seat(each(sketch(:round, "..", ". . ."), sketch(:round, "W..", "W W")))
}
