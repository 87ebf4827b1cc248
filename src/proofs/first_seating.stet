// What any seating that keeps the rules shows about its room: that there are enough places and
// wheelchair spaces, and pairs of places of the kind that `find_pairs` looks for.
part of first_seating

spec fn all_places(luncheon: Luncheon) -> [Place] {
  luncheon.tables.flat_map(each_table => each_table.places)
}

spec fn spaces_in(places: [Place]) -> Int { places.count(place => place.fits_wheelchair) }

proof fn no_more_than_the_room_has(used: [Place], luncheon: Luncheon) {
  require used.all_distinct(place => place), every place in used { luncheon.has_place(place) }

  claim used.size <= all_places(luncheon).size
  claim spaces_in(used) <= spaces_in(all_places(luncheon))

  pigeonhole(used, place => place, all_places(luncheon))
  pigeonhole(
    used.filter(place => place.fits_wheelchair),
    place => place,
    all_places(luncheon).filter(place => place.fits_wheelchair),
  )
}

proof fn a_seating_needs_enough_places(luncheon: Luncheon) {
  claim every places: List<Place> {
    if keeps_the_rules(luncheon, places) {
      luncheon.guests.size <= all_places(luncheon).size
        and luncheon.guests.count(guest => guest.uses_wheelchair) <= spaces_in(all_places(luncheon))
    }
  } by {
    no_more_than_the_room_has(places, luncheon)
  }
}

// Each is a real couple, and none is listed twice.
spec fn are_couples_of(couples: [Couple], guests: [Guest]) -> Bool {
  couples.all_distinct(couple => min(couple.first, couple.second)) and every couple in couples {
    couple.first < guests.size
      and couple.second < guests.size
      and guests[min(couple.first, couple.second)].partner == max(couple.first, couple.second)
      and couple.wheelchairs
        == Int(guests[couple.first].uses_wheelchair) + Int(guests[couple.second].uses_wheelchair)
  }
}

spec fn clockwise(a: Place, b: Place) -> Pair {
  if b.number == a.number + 1 or a.number > b.number + 1 {
    Pair { first: a, second: b }
  } else {
    Pair { first: b, second: a }
  }
}

spec fn pairs_of(couples: [Couple], places: [Place]) -> [Pair] {
  require every couple in couples { couple.first < places.size and couple.second < places.size }

  couples.map(couple => clockwise(places[couple.first], places[couple.second]))
}

spec fn couples_places(couples: [Couple], places: [Place]) -> [Place] {
  require every couple in couples { couple.first < places.size and couple.second < places.size }

  couples.map(couple => places[couple.first]) + couples.map(couple => places[couple.second])
}

// The positions of the guests who have a wheelchair and no partner.
spec fn lone_wheelchairs(guests: [Guest]) -> [Int] {
  claim result.size == guests.count(guest => guest.uses_wheelchair and guest.partner is none)
  claim result.all_distinct(at => at)
  claim every at in result {
    0 <= at < guests.size and guests[at].uses_wheelchair and guests[at].partner is none
  }

  last = guests.last() else return []
  earlier = lone_wheelchairs(guests[..guests.size - 1])
  if last.uses_wheelchair and last.partner is none { earlier + [guests.size - 1] } else { earlier }
}

proof fn spaces_of_pairs(couples: [Couple], places: [Place]) {
  require every couple in couples { couple.first < places.size and couple.second < places.size }

  claim with_spaces(pairs_of(couples, places), 1) + 2 * with_spaces(pairs_of(couples, places), 2)
    == spaces_in(couples_places(couples, places))
}

proof fn couples_leave_enough_spaces(luncheon: Luncheon, couples: [Couple], places: [Place]) {
  require keeps_the_rules(luncheon, places), are_couples_of(couples, luncheon.guests)

  claim spaces_in(couples_places(couples, places)) + lone_wheelchairs(luncheon.guests).size
    <= spaces_in(all_places(luncheon))

  paired = couples_places(couples, places)
  lone = lone_wheelchairs(luncheon.guests).map(at => places[at])
  prove spaces_in(lone) == lone.size
  prove lone.all_distinct(place => place)
  no_more_than_the_room_has(paired + lone, luncheon)
}

proof fn couples_sit_in_pairs(luncheon: Luncheon, couples: [Couple], places: [Place]) {
  require keeps_the_rules(luncheon, places), are_couples_of(couples, luncheon.guests)

  claim pairing.lie_in(pairs_of(couples, places), luncheon.tables)
  claim every pair in pairs_of(couples, places) { pair.first.is_beside(pair.second) }
}

proof fn couples_share_no_place(luncheon: Luncheon, couples: [Couple], places: [Place]) {
  require keeps_the_rules(luncheon, places), are_couples_of(couples, luncheon.guests)

  claim pairing.are_apart(pairs_of(couples, places))
}

proof fn pairs_have_enough_spaces(couples: [Couple], pairs: [Pair]) {
  require couples.size == pairs.size
  require every at, couple in couples { couple.wheelchairs <= pairs[at].spaces() }

  claim with_spaces(pairs, 2) >= couples.count(couple => couple.wheelchairs == 2)
  claim with_spaces(pairs, 1) + with_spaces(pairs, 2)
    >= couples.count(couple => couple.wheelchairs == 1)
      + couples.count(couple => couple.wheelchairs == 2)

  if couples.size > 0 {
    pairs_have_enough_spaces(couples[..couples.size - 1], pairs[..pairs.size - 1])
  }
}

proof fn a_seating_gives_a_way(luncheon: Luncheon, couples: [Couple], needs: Needs) {
  require are_couples_of(couples, luncheon.guests), needs.couples == couples.size
  require needs.with_one_wheelchair == couples.count(couple => couple.wheelchairs == 1)
  require needs.with_two_wheelchairs == couples.count(couple => couple.wheelchairs == 2)
  require needs.spaces_for_couples
    == spaces_in(all_places(luncheon)) - lone_wheelchairs(luncheon.guests).size

  claim every places: List<Place> {
    if keeps_the_rules(luncheon, places) {
      seats_the_couples(Way { pairs: pairs_of(couples, places) }, luncheon.tables, needs)
    }
  } by {
    couples_sit_in_pairs(luncheon, couples, places)
    couples_share_no_place(luncheon, couples, places)
    pairs_have_enough_spaces(couples, pairs_of(couples, places))
    spaces_of_pairs(couples, places)
    couples_leave_enough_spaces(luncheon, couples, places)
  }
}
