// A seating plan that keeps the rules. The search only proposes places, and nothing is printed
// unless they pass the check here.
import ./conversation { Guest, can_talk }
import ./luncheon { Luncheon }
import ./room { Place }

// In these rules, `places` has the place of each guest, in the order of the guest list.
spec fn everyone_has_their_own_place(luncheon: Luncheon, places: [Place]) -> Bool {
  places.size == luncheon.guests.size
    and (every place in places { luncheon.has_place(place) })
    and every a in 0..places.size {
      every b in 0..a {
        places[a].table_index != places[b].table_index or places[a].number != places[b].number
      }
    }
}

spec fn wheelchairs_have_room(guests: [Guest], places: [Place]) -> Bool {
  every at, guest in guests {
    if guest.uses_wheelchair { at < places.size and places[at].fits_wheelchair }
  }
}

spec fn couples_sit_together(guests: [Guest], places: [Place]) -> Bool {
  every at, guest in guests {
    if guest.partner is some(partner) {
      at < places.size and partner < places.size and places[at].is_beside(places[partner])
    }
  }
}

spec fn promises_are_kept(promised: [Place?], places: [Place]) -> Bool {
  every at, promise in promised {
    if promise is some(place) { at < places.size and places[at] == place }
  }
}

pub spec fn keeps_the_rules(luncheon: Luncheon, places: [Place]) -> Bool {
  everyone_has_their_own_place(luncheon, places)
    and wheelchairs_have_room(luncheon.guests, places)
    and couples_sit_together(luncheon.guests, places)
    and promises_are_kept(luncheon.promised, places)
}

pub type Plan { pub readonly luncheon: Luncheon, pub readonly places: List<Place> }
  claim everyone_has_their_own_place(@luncheon, @places)
  claim wheelchairs_have_room(@luncheon.guests, @places)
  claim couples_sit_together(@luncheon.guests, @places)
  claim promises_are_kept(@luncheon.promised, @places)

// Returns none if the places break a rule.
pub fn Plan.of(luncheon: Luncheon, places: [Place]) -> Plan? {
  claim (result is not none) == keeps_the_rules(luncheon, places)
  claim if result is some(plan) { plan.luncheon == luncheon and plan.places == places }

  if places.size != luncheon.guests.size { return none }
  for at, guest in luncheon.guests {
    place = places[at]
    if not luncheon.has_place(place) { return none }
    if places[..at].any(earlier => earlier.is_same_as(place)) { return none }
    if guest.uses_wheelchair and not place.fits_wheelchair { return none }
    if luncheon.promised[at] is some(promised) and place != promised { return none }
    if guest.partner is some(partner) and not place.is_beside(try places.get(partner)) {
      return none
    }
  }

  Plan { luncheon, places }
}

// Returns the guest who sits at a place, or none if it's empty.
pub fn Plan.guest_at(self, place: Place) -> Size? {
  claim every guest, own in @places { (result == guest) == own.is_same_as(place) }

  @places.find_where(own => own.is_same_as(place))
}

pub fn Plan.can_talk(self, a: Size, b: Size) -> Bool {
  require a < @places.size, b < @places.size

  claim never panics
  claim result == can_talk(@luncheon.guests[b], @places[b], @luncheon.guests[a], @places[a])

  can_talk(@luncheon.guests[a], @places[a], @luncheon.guests[b], @places[b])
}

// Returns the guests that this one can talk with.
pub fn Plan.companions(self, guest: Size) -> List<Size> {
  require guest < @places.size

  claim every other in 0..@places.size { result.has(other) == @can_talk(guest, other) }
  claim every other in result { other < @places.size }

  var companions = List<Size>()
  for other in 0..@places.size {
    if @can_talk(guest, other) { companions.push(other) }
  }

  companions
}

pub fn Plan.is_left_out(self, guest: Size) -> Bool {
  every other in 0..@places.size { not @can_talk(guest, other) }
}

// Whether this guest is in the old plan too, at another table or place number.
pub fn Plan.has_moved(self, guest: Int) -> Bool {
  @luncheon.old_seat(guest) is some(seat)
    and @places.get(guest) is some(place)
    and not seat.is_same_as(place)
}

pub fn Plan.has_changed_table(self, guest: Int) -> Bool {
  @luncheon.old_seat(guest) is some(seat)
    and @places.get(guest) is some(place)
    and not seat.is_at_table_of(place)
}

// Returns the guests who have nobody to talk with.
pub fn Plan.left_out(self) -> List<Size> {
  claim every guest in 0..@places.size {
    result.has(guest) == every other in 0..@places.size { not @can_talk(guest, other) }
  }

  var left_out = List<Size>()
  for guest in 0..@places.size {
    invariant every listed in left_out { listed < guest }
    invariant every done in 0..guest { left_out.has(done) == @is_left_out(done) }

    if @is_left_out(guest) { left_out.push(guest) }
  }

  left_out
}
