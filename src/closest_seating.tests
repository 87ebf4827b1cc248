import random
import ./first_seating { seat_everyone_or_explain }
import ./old_plan { OldPlan, OldSeat }
import ./samples

fn who_stays(plan: Plan) -> List<Int> {
  List
    .filled_by(plan.places.size, guest => Int(guest))
    .filter(guest => plan.luncheon.old_seat(guest) is not none and not plan.has_moved(guest))
}

test "in a small room, no other guest could stay too, except by leaving their partner to move" {
  seed = each(0..300)
  drawn = samples.with_promises(samples.random_luncheon(seed, each(3..=6)), seed, 0.1)
  luncheon = samples.with_old_plan(drawn, seed)
  staying = who_stays(closest_seating(seat_everyone_or_explain(luncheon) catch _ { return }))
  for others in samples.every_plan(luncheon).map(who_stays) {
    if not staying.all(guest => others.has(guest)) { continue }
    for guest in others.filter(other => not staying.has(other)) {
      expect luncheon.guests[guest].partner is some(partner) and not others.has(partner)
    }
  }
}

test "nobody moves if the new guests fit in the places that are left" (seed: u32) {
  var rng = random.new(seed), luncheon = samples.random_luncheon(seed, 40)
  monday = seat_everyone_or_explain(samples.with_promises(luncheon, seed, 0.1)) catch _ { return }
  seats: List<OldSeat?> = monday.places.map(place => {
    if rng.chance(0.3) { none } else { samples.seat_at(luncheon, place) }
  })

  luncheon.old_plan = OldPlan { seats }
  expect who_stays(closest_seating(seat_everyone_or_explain(luncheon))).size
    == seats.count(seat => seat is not none)
}
