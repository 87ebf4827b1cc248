// Finds some way to seat everyone that keeps the rules, with no thought for conversation.
import ./conversation { Guest }
import ./luncheon { Luncheon }
import ./pairing { Needs, Pair, Way, find_pairs, seats_the_couples, with_spaces }
import ./plan { Plan, keeps_the_rules }
import ./room { Place }

part proofs/first_seating

pub type NoSeating =
  | too_few_places(guests: Int, places: Int)
  | too_few_spaces(wheelchairs: Int, spaces: Int)
  | no_spaces_together(one: Text, other: Text)
  | couples_dont_fit

// If just one of a couple uses a wheelchair, that one is first.
data Couple { first: Size, second: Size, wheelchairs: Int }

// Returns each couple once, in order from the most wheelchairs to the fewest.
fn couples_in(guests: [Guest]) -> List<Couple> {
  claim are_couples_of(result, guests)

  var couples = List<Couple>()
  for at, guest in guests {
    invariant every couple in couples { min(couple.first, couple.second) < at }

    if guest.partner is some(partner) and at < partner {
      wheelchairs = Int(guest.uses_wheelchair) + Int(guests[partner].uses_wheelchair)
      (first, second) = if guest.uses_wheelchair { (at, partner) } else { (partner, at) }
      couples.push(Couple { first, second, wheelchairs })
    }
  }

  couples.sorted_by(couple => -couple.wheelchairs)
}

// Names the couple if the cause is plain: both use wheelchairs, and no two spaces are together.
fn why_couples_dont_fit(luncheon: Luncheon, couples: [Couple]) -> NoSeating {
  couple = couples.first_where(listed => listed.wheelchairs == 2) else return :couples_dont_fit
  spaces = luncheon.places().filter(place => place.fits_wheelchair)
  if spaces.any(one => spaces.any(other => one.is_beside(other))) { return :couples_dont_fit }
  :no_spaces_together(luncheon.guests[couple.first].name, luncheon.guests[couple.second].name)
}

// Returns the place of each guest who has a partner.
fn seat_couples(luncheon: Luncheon, spaces: Int) -> Map<Size, Place> {
  proved require spaces == spaces_in(all_places(luncheon))

  claim if fails {
    every places: List<Place> { not keeps_the_rules(luncheon, places) }
  }

  couples = couples_in(luncheon.guests)
  on_their_own = luncheon.guests.count(guest => guest.uses_wheelchair and guest.partner is none)
  needs = Needs {
    couples: couples.size,
    with_one_wheelchair: couples.count(couple => couple.wheelchairs == 1),
    with_two_wheelchairs: couples.count(couple => couple.wheelchairs == 2),
    spaces_for_couples: spaces - on_their_own,
  }

  proof a_seating_gives_a_way(luncheon, couples, needs)
  pairs = find_pairs(luncheon.tables, needs) else fail why_couples_dont_fit(luncheon, couples)
  var seated = Map<Size, Place>()
  for at, couple in couples {
    pair = pairs[at]
    is_in_order = pair.first.fits_wheelchair
    seated[couple.first] = if is_in_order { pair.first } else { pair.second }
    seated[couple.second] = if is_in_order { pair.second } else { pair.first }
  }

  seated
}

pub fn first_seating(luncheon: Luncheon) -> Plan {
  // It fails only if there's no way at all to seat everyone.
  claim if fails {
    every seating: List<Place> { not keeps_the_rules(luncheon, seating) }
  }

  claim if succeeds { result.luncheon == luncheon }

  proof a_seating_needs_enough_places(luncheon)
  guests = luncheon.guests
  places = luncheon.places()
  if guests.size > places.size { fail NoSeating.too_few_places(guests.size, places.size) }

  wheelchairs = guests.count(guest => guest.uses_wheelchair)
  spaces = places.count(place => place.fits_wheelchair)
  if wheelchairs > spaces { fail NoSeating.too_few_spaces(wheelchairs, spaces) }

  var seated = seat_couples(luncheon, spaces)
  taken = Set.of(seated.values())

  // The wheelchair spaces are at the end of this list, and the wheelchairs take from it first.
  var free = places.filter(place => not taken.has(place)).sorted_by(place => place.fits_wheelchair)
  for uses_wheelchair in [true, false] {
    for at, guest in guests {
      if guest.partner is none and guest.uses_wheelchair == uses_wheelchair {
        seated[at] = free.pop() else panic("the places were counted")
      }
    }
  }

  chosen = List.filled_by(guests.size, at => seated.get(at) else panic("everyone was seated"))
  Plan.of(luncheon, chosen) else panic("the first seating breaks a rule")
}
