// Why holding guests in their old places loses no seating that moves nobody.
part of closest_seating

// Any seating that moves nobody still keeps the rules, and each of these guests who isn't new has
// been promised their place in it.
spec fn holds_in_place(held: Luncheon, luncheon: Luncheon, guests: [Size]) -> Bool {
  held.tables == luncheon.tables and held.guests == luncheon.guests and every places: List<Place> {
    if keeps_the_rules(luncheon, places) and moves_nobody(luncheon, places) {
      keeps_the_rules(held, places) and every guest in guests {
        guest >= held.guests.size
          or luncheon.old_seat(guest) is none
          or held.promised[guest] is not none
      }
    }
  }
}
