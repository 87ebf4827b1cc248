// Finds a seating that keeps the rules and is close to the old plan, with no thought for
// conversation. It holds guests in their old places by promising them those places.
import ./first_seating { can_seat_everyone, seat_everyone }
import ./luncheon { Luncheon }
import ./plan { Plan, keeps_the_rules }
import ./room { Place }

part proofs/closest_seating

// A trial is quick, but it still goes over the whole room, and after many changes there could be
// two for each guest. This many can single out a handful of guests who are in the way, and it's
// left to the repair to send any others back. Another number would give other plans.
const max_trials = 64

pub spec fn moves_nobody(luncheon: Luncheon, places: [Place]) -> Bool {
  every guest, place in places {
    if luncheon.old_seat(guest) is some(seat) { seat.is_same_as(place) }
  }
}

// Each of today's guests is in the old plan, and has the same place.
pub spec fn is_the_old_plan(plan: Plan) -> Bool {
  every guest, place in plan.places {
    plan.luncheon.old_seat(guest) is some(seat) and seat.is_same_as(place)
  }
}

// Returns the place to promise a guest, or none if they're new or their old one is gone.
fn old_place(luncheon: Luncheon, guest: Size) -> Place? {
  seat = try luncheon.old_seat(guest)
  its_table = try luncheon.tables.get(try seat.table_index)
  its_table.places.first_where(place => place.number == seat.number)
}

// Promises these guests their old places, where those can be promised.
fn holding(luncheon: Luncheon, guests: [Size]) -> Luncheon {
  claim holds_in_place(result, luncheon, guests)

  var held = copy luncheon
  for at, guest in guests {
    invariant holds_in_place(held, luncheon, guests[..at])

    if held.promised[guest] is none and old_place(luncheon, guest) is some(place) {
      held.promise(guest, place) catch _ {}
    }
  }

  held
}

fn seating_for(held: Luncheon) -> List<Place>? {
  claim if result is some(places) { keeps_the_rules(held, places) }
  claim if result is none {
    every places: List<Place> { not keeps_the_rules(held, places) }
  }

  plan = seat_everyone(held) catch _ { return none }
  plan.places
}

// Whether this guest's old place is still there, and is beside that of any partner.
fn could_stay(luncheon: Luncheon, guest: Size) -> Bool {
  place = old_place(luncheon, guest) else return false
  partner = luncheon.guests[guest].partner else return true
  old_place(luncheon, partner) is some(other) and place.is_beside(other)
}

// Holds guests, unless that leaves no way to seat everyone. Few are in the way, so it tries many at
// once, and halves a group that fails.
fn hold_as_many_as_fit(start: Plan) -> List<Place> {
  luncheon = start.luncheon
  var groups = Deque<List<Size>>(), held = copy luncheon
  groups.push_back(
    List
      .filled_by(start.places.size, guest => Size(guest))
      .filter(guest => could_stay(luncheon, guest))
      .sorted_by(guest => old_place(luncheon, guest)?.table_index else panic("they could stay"))
  )

  for _ in 0..max_trials {
    group = groups.pop_front() else break
    trial = holding(held, group)
    if can_seat_everyone(trial) {
      held = trial
    } else if group.size > 1 {
      groups.push_back(group[..group.size / 2])
      groups.push_back(group[group.size / 2..])
    }
  }

  // This relies on `can_seat_everyone`, which is only tested.
  seating_for(held) else panic("guests were only held if there was a way")
}

// `start` is any seating, which shows that there is one.
pub fn closest_seating(start: Plan) -> Plan {
  claim result.luncheon == start.luncheon

  // If nobody has to move for the rules' sake, nobody does.
  claim every places: List<Place> {
    if keeps_the_rules(start.luncheon, places) and moves_nobody(start.luncheon, places) {
      moves_nobody(start.luncheon, result.places)
    }
  }

  // So an old plan that still seats everyone is the answer.
  claim every kept: Plan {
    if kept.luncheon == start.luncheon and is_the_old_plan(kept) { result == kept }
  }

  // Each call may take as long as a fresh plan does.
  claim seat_everyone.calls.size <= 2

  everyone = List.filled_by(start.places.size, guest => Size(guest))
  found = seating_for(holding(start.luncheon, everyone)) else hold_as_many_as_fit(start)
  Plan.of(start.luncheon, found) else panic("holding a guest broke a rule")
}
