// What any seating that keeps the rules shows about its room: that there are enough places and
// wheelchair spaces, and pairs of places of the kind that `find_pairs` looks for.
part of first_seating

spec fn all_places(luncheon: Luncheon) -> [Place] {
  luncheon.tables.flat_map(each_table => each_table.places)
}

spec fn spaces_in(places: [Place]) -> Int { places.count(place => place.fits_wheelchair) }

proof fn no_more_than_the_room_has(used: [Place], luncheon: Luncheon) {
  require used.all_distinct(place => place), every place in used { luncheon.has_place(place) }

  claim used.size <= all_places(luncheon).size
  claim spaces_in(used) <= spaces_in(all_places(luncheon))
  claim open_spaces_in(used, luncheon) <= open_spaces_in(all_places(luncheon), luncheon)

  pigeonhole(used, place => place, all_places(luncheon))
  pigeonhole(
    used.filter(place => place.fits_wheelchair),
    place => place,
    all_places(luncheon).filter(place => place.fits_wheelchair),
  )
  pigeonhole(
    used.filter(place => luncheon.is_open_space(place)),
    place => place,
    all_places(luncheon).filter(place => luncheon.is_open_space(place)),
  )
}

proof fn a_seating_needs_enough_places(luncheon: Luncheon) {
  claim every places: List<Place> {
    if keeps_the_rules(luncheon, places) {
      luncheon.guests.size <= all_places(luncheon).size
        and luncheon.guests.count(guest => guest.uses_wheelchair) <= spaces_in(all_places(luncheon))
    }
  } by {
    no_more_than_the_room_has(places, luncheon)
  }
}

// Each is a real couple, and none is listed twice.
spec fn are_couples_of(couples: [Couple], luncheon: Luncheon) -> Bool {
  guests = luncheon.guests
  couples.all_distinct(couple => min(couple.first, couple.second)) and every couple in couples {
    couple.first < guests.size
      and couple.second < guests.size
      and guests[min(couple.first, couple.second)].partner == max(couple.first, couple.second)
      and couple.wheelchairs
        == Int(guests[couple.first].uses_wheelchair) + Int(guests[couple.second].uses_wheelchair)
      and couple.has_promise
        == (luncheon.promised[couple.first] is not none
          or luncheon.promised[couple.second] is not none)
  }
}

spec fn clockwise(a: Place, b: Place) -> Pair {
  if b.number == a.number + 1 or a.number > b.number + 1 {
    Pair { first: a, second: b }
  } else {
    Pair { first: b, second: a }
  }
}

spec fn pairs_of(couples: [Couple], places: [Place]) -> [Pair] {
  require every couple in couples { couple.first < places.size and couple.second < places.size }

  couples.map(couple => clockwise(places[couple.first], places[couple.second]))
}

spec fn couples_places(couples: [Couple], places: [Place]) -> [Place] {
  require every couple in couples { couple.first < places.size and couple.second < places.size }

  couples.map(couple => places[couple.first]) + couples.map(couple => places[couple.second])
}

// Each has a wheelchair, and neither a partner nor a promised place. None is listed twice.
spec fn are_lone_wheelchairs(lone: [Size], luncheon: Luncheon) -> Bool {
  lone.all_distinct(at => at) and every at in lone {
    at < luncheon.guests.size
      and luncheon.guests[at].uses_wheelchair
      and luncheon.guests[at].partner is none
      and luncheon.promised[at] is none
  }
}

spec fn open_spaces_in(places: [Place], luncheon: Luncheon) -> Int {
  places.count(place => luncheon.is_open_space(place))
}

proof fn spaces_of_pairs(couples: [Couple], places: [Place], needs: Needs) {
  require every couple in couples { couple.first < places.size and couple.second < places.size }

  claim totals_of(pairs_of(couples, places), needs).spaces()
    == open_spaces_in(couples_places(couples, places), needs.luncheon)
}

// A guest's place is a promised one only if it was promised to them.
proof fn promised_places_are_their_own(luncheon: Luncheon, places: [Place]) {
  require keeps_the_rules(luncheon, places)

  claim every at, place in places {
    luncheon.promised.has(place) == (luncheon.promised[at] is not none)
  }
}

proof fn couples_leave_enough_spaces(
  luncheon: Luncheon,
  couples: [Couple],
  lone: [Size],
  places: [Place],
) {
  require keeps_the_rules(luncheon, places), are_couples_of(couples, luncheon)
  require are_lone_wheelchairs(lone, luncheon)

  claim open_spaces_in(couples_places(couples, places), luncheon) + lone.size
    <= open_spaces_in(all_places(luncheon), luncheon)

  paired = couples_places(couples, places)
  lone_places = lone.map(at => places[at])
  prove open_spaces_in(lone_places, luncheon) == lone.size
  no_more_than_the_room_has(paired + lone_places, luncheon)
}

proof fn couples_sit_in_pairs(luncheon: Luncheon, couples: [Couple], places: [Place]) {
  require keeps_the_rules(luncheon, places), are_couples_of(couples, luncheon)

  claim pairing.lie_in(pairs_of(couples, places), luncheon.tables)
  claim every pair in pairs_of(couples, places) { pair.first.is_beside(pair.second) }
}

proof fn couples_share_no_place(luncheon: Luncheon, couples: [Couple], places: [Place]) {
  require keeps_the_rules(luncheon, places), are_couples_of(couples, luncheon)

  claim pairing.are_apart(pairs_of(couples, places))
}

spec fn suits(couple: Couple, pair: Pair, needs: Needs) -> Bool {
  kind = needs.kind_of(pair)
  needs.can_use(pair)
    and kind.is_promised == couple.has_promise
    and (couple.has_promise or couple.wheelchairs <= kind.spaces)
}

proof fn pairs_suit_their_couples(couples: [Couple], places: [Place], needs: Needs) {
  require keeps_the_rules(needs.luncheon, places), are_couples_of(couples, needs.luncheon)

  claim every at, couple in couples { suits(couple, pairs_of(couples, places)[at], needs) }

  promised_places_are_their_own(needs.luncheon, places)
  couples_sit_in_pairs(needs.luncheon, couples, places)
}

spec fn with_wheelchairs(couples: [Couple], wheelchairs: Int) -> Int {
  couples.count(couple => not couple.has_promise and couple.wheelchairs == wheelchairs)
}

proof fn pairs_have_enough_spaces(couples: [Couple], pairs: [Pair], needs: Needs) {
  require couples.size == pairs.size
  require every at, couple in couples { suits(couple, pairs[at], needs) }

  claim totals_of(pairs, needs).promised == couples.count(couple => couple.has_promise)
  claim totals_of(pairs, needs).size == couples.count(couple => not couple.has_promise)
  claim totals_of(pairs, needs).two_spaces >= with_wheelchairs(couples, 2)
  claim totals_of(pairs, needs).one_space + totals_of(pairs, needs).two_spaces
    >= with_wheelchairs(couples, 1) + with_wheelchairs(couples, 2)

  if couples.size > 0 {
    pairs_have_enough_spaces(couples[..couples.size - 1], pairs[..pairs.size - 1], needs)
  }
}

proof fn a_seating_gives_a_way(luncheon: Luncheon, couples: [Couple], lone: [Size], needs: Needs) {
  require needs.luncheon == luncheon
  require are_couples_of(couples, luncheon), are_lone_wheelchairs(lone, luncheon)
  require needs.promised_couples == couples.count(couple => couple.has_promise)
  require needs.couples == couples.count(couple => not couple.has_promise)
  require needs.with_one_wheelchair == with_wheelchairs(couples, 1)
  require needs.with_two_wheelchairs == with_wheelchairs(couples, 2)
  require needs.spaces_for_couples == open_spaces_in(all_places(luncheon), luncheon) - lone.size

  claim every places: List<Place> {
    if keeps_the_rules(luncheon, places) {
      seats_the_couples(Way { pairs: pairs_of(couples, places) }, luncheon.tables, needs)
    }
  } by {
    couples_sit_in_pairs(luncheon, couples, places)
    couples_share_no_place(luncheon, couples, places)
    pairs_suit_their_couples(couples, places, needs)
    pairs_have_enough_spaces(couples, pairs_of(couples, places), needs)
    spaces_of_pairs(couples, places, needs)
    couples_leave_enough_spaces(luncheon, couples, lone, places)
  }
}
