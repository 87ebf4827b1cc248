// A seating in the form that the search changes quickly. A place is its position in
// `Luncheon.places()`, and the rules may be broken for a while.
import ./luncheon { Luncheon }
import ./plan { Plan }

pub type Floor { pub readonly guest_at: List<Size?>, pub readonly place_of: List<Size> }

pub fn Floor.of(plan: Plan) -> Floor {
  guest_at = plan.luncheon.places().map(place => plan.guest_at(place))
  var place_of = List.filled(plan.places.size, Size(0))
  for place, occupant in guest_at {
    if occupant is some(guest) { place_of[guest] = place }
  }

  Floor { guest_at, place_of }
}

// Either place may be empty.
pub fn Floor.swap(edit self, a: Size, b: Size) {
  @guest_at.swap(a, b)
  if @guest_at[a] is some(guest) { @place_of[guest] = a }
  if @guest_at[b] is some(guest) { @place_of[guest] = b }
}

// Returns none if a rule is broken.
pub fn Floor.to_plan(self, luncheon: Luncheon) -> Plan? {
  places = luncheon.places()
  Plan.of(luncheon, @place_of.map(place => places[place]))
}

// An OldSeat in a Floor's terms, for the search alone. The place, or the whole table, may be gone.
pub data Home { place: Size?, table_index: Size? }

// Returns each guest's home, or none if they're new.
pub fn homes_in(luncheon: Luncheon) -> List<Home?> {
  places = luncheon.places()
  List.filled_by(luncheon.guests.size, guest => {
    seat = try luncheon.old_seat(guest)
    Home {
      place: places.find_where(place => seat.is_same_as(place)),
      table_index: seat.table_index,
    }
  })
}
