// How a plan differs from the one that's being kept.
import ./old_plan { Absentee, OldSeat }
import ./plan { Plan }

pub type Change = moves(guest: Size, was: OldSeat) | new(guest: Size) | not_coming(Absentee)

pub fn changes_in(plan: Plan, not_coming: [Absentee]) -> List<Change> {
  // Each change that's listed is a real one.
  claim every change in result {
    match change {
      :moves(guest, was) => plan.has_moved(guest) and plan.luncheon.old_seat(guest) == was
      :new(guest) => guest < plan.places.size and plan.luncheon.old_seat(guest) is none
      :not_coming(absentee) => not_coming.has(absentee)
    }
  }

  // And none is missed.
  claim every guest, place in plan.places {
    match plan.luncheon.old_seat(guest) {
      some(was) => {
        (was.table_index == place.table_index and was.number == place.number)
          != result.has(:moves(guest, was))
      }
      none => result.has(:new(guest))
    }
  }

  claim every absentee in not_coming { result.has(:not_coming(absentee)) }

  var changes = List<Change>()
  for guest in 0..plan.places.size {
    if plan.luncheon.old_seat(guest) is some(was) {
      if plan.has_moved(guest) { changes.push(:moves(guest, was)) }
    } else {
      changes.push(:new(guest))
    }
  }

  for absentee in not_coming { changes.push(:not_coming(absentee)) }
  changes
}
