// Finds a seating that keeps the rules and is close to the old plan, with no thought for
// conversation. It holds guests in their old places by promising them those places.
import ./first_seating { seat_everyone }
import ./luncheon { Luncheon }
import ./plan { Plan, keeps_the_rules }
import ./room { Place }

pub spec fn moves_nobody(luncheon: Luncheon, places: [Place]) -> Bool {
  every guest, place in places {
    if luncheon.old_seat(guest) is some(seat) { seat.is_same_as(place) }
  }
}

// Promises these guests their old places, where those can be promised.
fn holding(luncheon: Luncheon, guests: [Size]) -> Luncheon {
  var held = copy luncheon
  for guest in guests {
    if held.promised[guest] is none and luncheon.old_place(guest) is some(place) {
      held.promise(guest, place) catch _ {}
    }
  }

  held
}

fn seating_for(held: Luncheon) -> List<Place>? {
  plan = seat_everyone(held) catch _ { return none }
  plan.places
}

// Holds each guest in turn, unless that leaves no way to seat everyone. Few guests are in the way,
// so it tries many at once, and halves a group that fails.
fn hold_as_many_as_fit(start: Plan) -> List<Place> {
  luncheon = start.luncheon
  by_old_table = List
    .filled_by(start.places.size, guest => Size(guest))
    .sorted_by(guest => luncheon.old_place(guest)?.table_index else luncheon.tables.size)

  var held = copy luncheon, places = copy start.places, groups: List<List<Size>> = [by_old_table]
  while groups.pop() is some(group) {
    trial = holding(held, group)
    if trial.promised == held.promised { continue }
    if seating_for(trial) is some(found) {
      (held, places) = (trial, found)
    } else if group.size > 1 {
      groups.push(group[group.size / 2..])
      groups.push(group[..group.size / 2])
    }
  }

  places
}

// `start` is any seating, which shows that there is one.
pub fn closest_seating(start: Plan) -> Plan {
  claim result.luncheon == start.luncheon

  // If nobody has to move for the rules' sake, nobody does.
  claim every places: List<Place> {
    if keeps_the_rules(start.luncheon, places) and moves_nobody(start.luncheon, places) {
      moves_nobody(start.luncheon, result.places)
    }
  }

  everyone = List.filled_by(start.places.size, guest => Size(guest))
  found = seating_for(holding(start.luncheon, everyone)) else hold_as_many_as_fit(start)
  Plan.of(start.luncheon, found) else panic("holding a guest broke a rule")
}
