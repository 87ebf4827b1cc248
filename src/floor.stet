// A seating in the form that the search changes quickly. A place is its position in
// `Luncheon.places()`, and the rules may be broken for a while.
import ./luncheon { Luncheon }
import ./plan { Plan }

pub type Floor { pub readonly guest_at: List<Size?>, pub readonly place_of: List<Size> }

pub fn Floor.of(plan: Plan) -> Floor {
  guest_at = plan.luncheon.places().map(place => plan.guest_at(place))
  var place_of = List.filled(plan.places.size, Size(0))
  for place, occupant in guest_at {
    if occupant is some(guest) { place_of[guest] = place }
  }

  Floor { guest_at, place_of }
}

// Returns the place that each guest had in the old plan, if they had one and it's still there.
pub fn old_places(luncheon: Luncheon) -> List<Size?> {
  places = luncheon.places()
  List.filled_by(luncheon.guests.size, guest => places.find(try luncheon.old_place(guest)))
}

// Either place may be empty.
pub fn Floor.swap(edit self, a: Size, b: Size) {
  @guest_at.swap(a, b)
  if @guest_at[a] is some(guest) { @place_of[guest] = a }
  if @guest_at[b] is some(guest) { @place_of[guest] = b }
}

// Returns none if a rule is broken.
pub fn Floor.to_plan(self, luncheon: Luncheon) -> Plan? {
  places = luncheon.places()
  Plan.of(luncheon, @place_of.map(place => places[place]))
}
