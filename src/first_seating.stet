// Finds some way to seat everyone that keeps the rules, with no thought for conversation.
import ./conversation { Guest }
import ./luncheon { Luncheon }
import ./pairing { Needs, Pair, Way, find_pairs, has_pairs, seats_the_couples, totals_of }
import ./plan { Plan, keeps_the_rules }
import ./room { Place }

part proofs/first_seating

pub type NoSeating =
  | too_few_places(guests: Int, places: Int)
  | too_few_spaces(wheelchairs: Int, spaces: Int)
  | no_spaces_together(one: Text, other: Text)
  | couples_dont_fit
  | promises_split_couple(one: Text, other: Text)
  | promises_dont_fit

// If just one of a couple uses a wheelchair, that one is first.
data Couple { first: Size, second: Size, wheelchairs: Int, has_promise: Bool }

// Returns each couple once, in order from the most wheelchairs to the fewest.
fn couples_in(luncheon: Luncheon) -> List<Couple> {
  claim are_couples_of(result, luncheon)

  guests = luncheon.guests
  var couples = List<Couple>()
  for at, guest in guests {
    invariant every couple in couples { min(couple.first, couple.second) < at }

    if guest.partner is some(partner) and at < partner {
      wheelchairs = Int(guest.uses_wheelchair) + Int(guests[partner].uses_wheelchair)
      (first, second) = if guest.uses_wheelchair { (at, partner) } else { (partner, at) }
      has_promise = luncheon.promised[at] is not none or luncheon.promised[partner] is not none
      couples.push(Couple { first, second, wheelchairs, has_promise })
    }
  }

  couples.sorted_by(couple => -couple.wheelchairs)
}

// Names the couple if the cause is plain: both use wheelchairs, and no two spaces are together.
fn why_couples_dont_fit(luncheon: Luncheon, couples: [Couple]) -> NoSeating {
  couple = couples.first_where(listed => listed.wheelchairs == 2) else return :couples_dont_fit
  spaces = luncheon.places().filter(place => place.fits_wheelchair)
  if spaces.any(one => spaces.any(other => one.is_beside(other))) { return :couples_dont_fit }
  :no_spaces_together(luncheon.guests[couple.first].name, luncheon.guests[couple.second].name)
}

// Returns the guests who have a wheelchair, and neither a partner nor a promised place.
fn lone_wheelchairs(luncheon: Luncheon) -> List<Size> {
  claim are_lone_wheelchairs(result, luncheon)

  var lone = List<Size>()
  for at, guest in luncheon.guests {
    if guest.uses_wheelchair and guest.partner is none and luncheon.promised[at] is none {
      lone.push(at)
    }
  }

  lone
}

fn needs_of(luncheon: Luncheon, couples: [Couple], lone: [Size]) -> Needs {
  open_spaces = luncheon.places().count(place => luncheon.is_open_space(place))
  Needs {
    luncheon,
    promised_couples: couples.count(couple => couple.has_promise),
    couples: couples.count(couple => not couple.has_promise),
    with_one_wheelchair: couples.count(
      couple => not couple.has_promise and couple.wheelchairs == 1
    ),
    with_two_wheelchairs: couples.count(
      couple => not couple.has_promise and couple.wheelchairs == 2
    ),
    spaces_for_couples: open_spaces - lone.size,
  }
}

// Returns the place of each guest who has a partner.
fn seat_couples(luncheon: Luncheon) -> Map<Size, Place> {
  claim if fails {
    every places: List<Place> { not keeps_the_rules(luncheon, places) }
  }

  couples = couples_in(luncheon)
  lone = lone_wheelchairs(luncheon)
  needs = needs_of(luncheon, couples, lone)
  proof a_seating_gives_a_way(luncheon, couples, lone, needs)
  pairs = find_pairs(needs) else fail why_couples_dont_fit(luncheon, couples)
  var seated = Map<Size, Place>()
  for pair in pairs[..needs.promised_couples] {
    for (here, there) in [(pair.first, pair.second), (pair.second, pair.first)] {
      guest = luncheon.promised.find(here) else continue
      partner = luncheon.guests[guest].partner else panic("the pair is a couple's")
      seated[guest] = here
      seated[partner] = there
    }
  }

  for at, couple in couples.filter(listed => not listed.has_promise) {
    pair = pairs[needs.promised_couples + at]
    is_in_order = pair.first.fits_wheelchair
    seated[couple.first] = if is_in_order { pair.first } else { pair.second }
    seated[couple.second] = if is_in_order { pair.second } else { pair.first }
  }

  seated
}

// Its reason for failing blames the room even if the promises are at fault, so it isn't one to
// print.
pub fn seat_everyone(luncheon: Luncheon) -> Plan {
  // It fails only if there's no way at all to seat everyone.
  claim if fails {
    every seating: List<Place> { not keeps_the_rules(luncheon, seating) }
  }

  claim if succeeds { result.luncheon == luncheon }

  proof a_seating_needs_enough_places(luncheon)
  guests = luncheon.guests
  places = luncheon.places()
  if guests.size > places.size { fail NoSeating.too_few_places(guests.size, places.size) }

  wheelchairs = guests.count(guest => guest.uses_wheelchair)
  spaces = places.count(place => place.fits_wheelchair)
  if wheelchairs > spaces { fail NoSeating.too_few_spaces(wheelchairs, spaces) }

  var seated = seat_couples(luncheon)
  for at, promise in luncheon.promised {
    if promise is some(place) { seated[at] = place }
  }

  taken = Set.of(seated.values())

  // The wheelchair spaces are at the end of this list, and the wheelchairs take from it first.
  var free = places.filter(place => not taken.has(place)).sorted_by(place => place.fits_wheelchair)
  for uses_wheelchair in [true, false] {
    for at, guest in guests {
      if not seated.has(at) and guest.uses_wheelchair == uses_wheelchair {
        seated[at] = free.pop() else panic("the places were counted")
      }
    }
  }

  chosen = List.filled_by(guests.size, at => seated.get(at) else panic("everyone was seated"))
  Plan.of(luncheon, chosen) else panic("the first seating breaks a rule")
}

// Whether `seat_everyone` would succeed. It's far quicker, since it doesn't work out how. That
// the two agree is only tested.
pub fn can_seat_everyone(luncheon: Luncheon) -> Bool {
  luncheon.guests.size <= luncheon.places().size
    and has_pairs(needs_of(luncheon, couples_in(luncheon), lone_wheelchairs(luncheon)))
}

// Names the couple if the cause is plain: both have promised places, and those aren't together.
fn why_promises_dont_fit(luncheon: Luncheon) -> NoSeating {
  for at, guest in luncheon.guests {
    partner = guest.partner else continue
    (some(here), some(there)) = (luncheon.promised[at], luncheon.promised[partner]) else continue
    if not here.is_beside(there) {
      return :promises_split_couple(guest.name, luncheon.guests[partner].name)
    }
  }

  :promises_dont_fit
}

// Like `seat_everyone`, but a failure takes a second search, to find the reason to give the
// committee.
pub fn seat_everyone_or_explain(luncheon: Luncheon) -> Plan {
  // It fails only if there's no way at all to seat everyone.
  claim if fails {
    every seating: List<Place> { not keeps_the_rules(luncheon, seating) }
  }

  claim if succeeds { result.luncheon == luncheon }

  seat_everyone(luncheon) catch _ {
    // The promises are only to blame if everyone could be seated without them.
    _ = seat_everyone(Luncheon(luncheon.tables, luncheon.guests))
    fail why_promises_dont_fit(luncheon)
  }
}
