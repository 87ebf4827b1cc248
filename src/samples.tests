// Luncheons for the tests, and a slow search that tries every seating.
import random
import ./conversation { Guest, Hearing, Language, Listening, can_talk }
import ./fairness { Standing }
import ./luncheon { Luncheon }
import ./old_plan { OldPlan, OldSeat }
import ./plan { Plan }
import ./room { Place, Shape, Table }

pub fn pick<T: Copy>(edit rng: random.Rng, choices: [T]) -> T { choices[rng.below(choices.size)] }

pub fn random_tables(edit rng: random.Rng, place_count: Int) -> List<Table> {
  var tables = List<Table>(), left = place_count
  while left > 0 {
    size = 1 + rng.below(min(left, 10))
    var added = Table("T{tables.size}", tables.size, pick(edit rng, Shape.all), size)
    for edit place in added.places {
      place.fits_wheelchair = rng.chance(0.45)
      place.noise = pick(edit rng, [0, 0, 0, 1, 2])
    }

    tables.push(added)
    left -= size
  }

  tables
}

fn random_guest(edit rng: random.Rng, name: Str) -> Guest {
  languages = pick(edit rng, ["a", "a", "a", "b", "a b", "c"]).words().map(word => Language(word))
  Guest {
    name,
    languages,
    hearing: pick(edit rng, Hearing.all),
    listening: if rng.chance(0.5) { :either } else { pick(edit rng, Listening.all) },
    uses_wheelchair: rng.chance(0.25),
  }
}

// Returns a nearly full room, with many couples and wheelchairs. It may be impossible to seat.
pub fn random_luncheon(seed: Int, place_count: Int) -> Luncheon {
  var rng = random.new(seed)
  tables = random_tables(edit rng, place_count)
  var guests = List<Guest>()
  for at in 0..place_count - rng.below(3) {
    guests.push(random_guest(edit rng, "G{at}"))
    other = rng.below(at + 1)
    if other != at and guests[other].partner is none and rng.chance(0.6) {
      (guests[at].partner, guests[other].partner) = (other, at)
    }

    friend = rng.below(at + 1)
    if friend != at and rng.chance(0.5) {
      guests[at].friends.push(friend)
      guests[friend].friends.push(at)
    }
  }

  Luncheon(tables, guests)
}

// Promises some of the guests a place at random. That may leave no way to seat everyone.
pub fn with_promises(take luncheon: Luncheon, seed: Int, chance: F64) -> Luncheon {
  var rng = random.stream(seed, 1)
  places = luncheon.places()
  for guest in 0..luncheon.guests.size {
    if rng.chance(chance) {
      luncheon.promise(guest, pick(edit rng, places)) catch _ {}
    }
  }

  luncheon
}

pub fn seat_at(luncheon: Luncheon, place: Place) -> OldSeat {
  table_name = luncheon.tables[place.table_index].name
  OldSeat { table_name, table_index: place.table_index, number: place.number }
}

// Makes up an old plan with no thought for the rules. Some guests are new, and some have lost their
// place or their table.
pub fn with_old_plan(take luncheon: Luncheon, seed: Int) -> Luncheon {
  var rng = random.stream(seed, 2), places = luncheon.places(), seats = List<OldSeat?>()
  rng.shuffle(edit places)
  for guest in 0..luncheon.guests.size {
    seat = seat_at(luncheon, places[guest])
    seats.push(match rng.below(10) {
      0 => none
      1 => OldSeat { ..seat, number: seat.number + 10 }
      2 => OldSeat { table_name: "Gone {guest}", table_index: none, number: seat.number }
      else => seat
    })
  }

  luncheon.old_plan = OldPlan { seats }
  luncheon
}

fn add_plans(luncheon: Luncheon, edit chosen: List<Place>, edit plans: List<Plan>) {
  guest = luncheon.guests.get(chosen.size) else {
    plans.push(Plan.of(luncheon, chosen) else panic("each guest's place was checked"))
    return
  }

  for place in luncheon.places() {
    if chosen.has(place) or (guest.uses_wheelchair and not place.fits_wheelchair) { continue }
    if luncheon.promised[chosen.size] is some(promised) and place != promised { continue }
    if guest.partner is some(partner) and partner < chosen.size {
      if not place.is_beside(chosen[partner]) { continue }
    }

    chosen.push(place)
    add_plans(luncheon, edit chosen, edit plans)
    _ = chosen.pop()
  }
}

pub fn every_plan(luncheon: Luncheon) -> List<Plan> {
  var plans = List<Plan>(), chosen = List<Place>()
  add_plans(luncheon, edit chosen, edit plans)
  plans
}

// Works out a standing from scratch, by the rules that the report uses.
pub fn plain_standing(luncheon: Luncheon, places: [Place]) -> Standing {
  var standing = Standing {}, talking_tables = Set<Size>()
  for at, guest in luncheon.guests {
    var company = 0
    for other_at, other in luncheon.guests {
      if can_talk(guest, places[at], other, places[other_at]) {
        company += if guest.friends.has(other_at) { 2 } else { 1 }
        _ = talking_tables.add(places[at].table_index)
      }
    }

    standing.guests_with[company] += 1
    if places.count(place => place.table_index == places[at].table_index) == 1 {
      standing.sitting_alone += 1
    }

    if luncheon.old_plan is some(old_plan) and old_plan.seats[at] is some(seat) {
      is_at_other_table = seat.table_index != places[at].table_index
      if is_at_other_table or seat.number != places[at].number { standing.moved += 1 }
      if is_at_other_table { standing.changed_table += 1 }
    }
  }

  standing.at_silent_tables = places.count(place => not talking_tables.has(place.table_index))
  standing
}
