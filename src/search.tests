import ./conversation { Guest, Language }
import ./first_seating { seat_everyone_or_explain }
import ./luncheon { Luncheon }
import ./old_plan { OldPlan }
import ./room { Table }
import ./samples

fn standing_of(plan: Plan) -> Standing { samples.plain_standing(plan.luncheon, plan.places) }

fn seat(tables: List<Table>, guests: List<Guest>) -> Plan {
  improve(seat_everyone_or_explain(Luncheon(tables, guests)), 1, 1000)
}

fn speakers(languages: Str) -> List<Guest> {
  languages.words().map(language => Guest { name: "G", languages: [Language(language)] })
}

// Compares the plan that's found with every seating of a small room, if it has any.
fn expect_no_seating_is_better(luncheon: Luncheon) {
  found = standing_of(improve(seat_everyone_or_explain(luncheon) catch _ { return }, 1, 1000))
  expect not samples.every_plan(luncheon).any(plan => standing_of(plan).is_better_than(found))
}

test "in a small room, no seating is better than the one that's found" {
  set_time_limit(120s)
  luncheon = samples.random_luncheon(each(0..100), each(3..=7))
  expect_no_seating_is_better(luncheon)
}

test "with promises too, no seating of a small room is better than the one that's found" {
  set_time_limit(120s)
  seed = each(0..100)
  luncheon = samples.with_promises(samples.random_luncheon(seed, each(5..=7)), seed, 0.3)
  expect_no_seating_is_better(luncheon)
}

test "even a short search keeps the rules, and makes nothing worse" (seed: u32) {
  start = seat_everyone_or_explain(samples.random_luncheon(seed, 16)) catch _ { return }
  expect not standing_of(start).is_better_than(standing_of(improve(start, seed, 5)))
}

test "a guest who hears only on the left gets their one companion on that side" {
  var guests = speakers("Czech English English Czech English English")
  guests[0].listening = :left_only
  guests[0].hearing = :poor
  plan = seat([Table("Rose", 0, :round, 6)], guests)
  expect plan.places[3].number == plan.places[0].number % 6 + 1
}

test "a guest with poor hearing gets a quiet place" {
  var rose = Table("Rose", 0, :round, 6), guests = speakers("a a a a a a")
  for edit place in rose.places {
    place.noise = if place.number == 4 { 0 } else { 1 }
  }

  guests[2].hearing = :poor
  expect seat([rose], guests).places[2].number == 4
}

test "friends are put in earshot, but not if that leaves someone out" {
  tables = List.filled_by(2, index => Table("T", index, :round, 2))
  var guests = speakers("a a a a")
  guests[0].friends = [3]
  guests[3].friends = [0]
  expect seat(tables, guests).companions(0) == [3]

  guests[0].languages = [Language("a"), Language("b")]
  guests[1].languages = [Language("b")]
  expect seat(tables, guests).companions(0) == [1]
}

test "a guest whom nobody can talk with isn't sent to a table alone" {
  plan = seat(List.filled_by(2, index => Table("T", index, :round, 4)), speakers("a a a a b"))
  expect plan.left_out() == [4] and standing_of(plan).sitting_alone == 0
}

test "ten languages sort themselves into ten tables" {
  set_time_limit(120s)
  tables = List.filled_by(10, index => Table("T", index, :round, 4))
  expect standing_of(seat(tables, speakers("a b c d e f g h i j ".repeat(4)))).guests_with[3] == 40
}

test "two guests whom nobody can talk with aren't sent to a table of their own" {
  tables = List.filled_by(2, index => Table("T", index, :round, 8))
  plan = seat(tables, speakers("English ".repeat(7) + "Amharic Thai"))
  expect plan.left_out() == [7, 8]
  expect every lonely in [7, 8] {
    plan.places[..7].any(place => place.is_at_table_of(plan.places[lonely]))
  }
}

// How many guests are left out, have a table to themselves, and are at silent tables.
fn harms_of(plan: Plan) -> (Int, Int, Int) {
  left_out = plan.left_out()
  parties =
    plan.luncheon.tables.map(listed => listed.places.filter_map(place => plan.guest_at(place)))
  silent = parties.filter(party => party.all(guest => left_out.has(guest)))
  (left_out.size, parties.count(party => party.size == 1), silent.sum(party => party.size))
}

test "in a small room, a table is silent only to spare someone being left out or alone" {
  set_time_limit(120s)
  seed = each(0..150)
  drawn = samples.random_luncheon(seed, each(5..=7))
  var guests = copy drawn.guests, rng = random.new(seed)
  for at, edit guest in guests {
    guest.languages = [Language(if rng.chance(0.4) { "only {at}" } else { "English" })]
  }

  luncheon = Luncheon(drawn.tables, guests)
  found = improve(seat_everyone_or_explain(luncheon) catch _ { return }, 1, 1000)
  expect harms_of(found) == samples.every_plan(luncheon).map(harms_of).min()
}

test "with an old plan, no seating of a small room is better than the one that's found" {
  set_time_limit(120s)
  seed = each(0..100)
  drawn = samples.with_promises(samples.random_luncheon(seed, each(3..=7)), seed, 0.1)
  luncheon = samples.with_old_plan(drawn, seed)
  expect_no_seating_is_better(luncheon)
}

test "however short the search, an old plan that still fits is changed only to help someone" (
  seed: u32,
) {
  var luncheon = samples.random_luncheon(seed, 16)
  monday = improve(seat_everyone_or_explain(luncheon) catch _ { return }, seed, each(0, 50))
  luncheon.old_plan = OldPlan {
    seats: monday.places.map(place => samples.seat_at(luncheon, place)),
  }

  found = improve(seat_everyone_or_explain(luncheon), seed, each(0, 50))
  expect found.places == monday.places or harms_of(found) < harms_of(monday)
}

test "with a limit, no seating of a small room is within it and better than the one that's found" {
  set_time_limit(120s)
  seed = each(0..100)
  drawn = samples.with_promises(samples.random_luncheon(seed, each(4..=7)), seed, 0.1)
  luncheon = samples.with_old_plan(drawn, seed)
  start = seat_everyone_or_explain(luncheon) catch _ { return }
  standings = samples.every_plan(luncheon).map(standing_of)
  fewest = standings.map(standing => standing.moved).min() else panic("there's a seating")
  for max_moves in max(fewest - 1, 0)..=fewest + 1 {
    found = standing_of(improve_within(max_moves, start, 1, 300)) catch refusal {
      expect standing_of(refusal.closest).moved == fewest > max_moves
      continue
    }

    expect found.moved <= max_moves
    expect not standings.any(other => other.moved <= max_moves and other.is_better_than(found))
  }
}

test "however short the search, a limit is kept, and changes nothing if it's met anyway" (
  seed: u32,
) {
  luncheon = samples.with_old_plan(samples.random_luncheon(seed, 16), seed)
  start = seat_everyone_or_explain(luncheon) catch _ { return }
  effort = each(0, 20)
  unlimited = improve(start, seed, effort)
  moved = standing_of(unlimited).moved
  expect improve_within(moved, start, seed, effort) == unlimited

  // A refusal names the smallest limit that gets a plan.
  _ = improve_within(0, start, seed, effort) catch refusal {
    fewest = standing_of(refusal.closest).moved
    expect 0 < fewest <= moved
    expect standing_of(improve_within(fewest, start, seed, effort)).moved <= fewest
    expect improve_within(fewest - 1, start, seed, effort) fails OverLimit { .. }
  }
}
