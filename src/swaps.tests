import ./first_seating { seat_everyone_or_explain }
import ./samples

test "a step keeps the rules, is made of its swaps, and can be undone" {
  seed = each(0..200)
  luncheon = samples.with_promises(samples.random_luncheon(seed, each(5, 20)), seed, each(0.0, 0.2))
  var swapper = Swapper(luncheon, Floor.of(seat_everyone_or_explain(luncheon) catch _ { return }))
  var rng = random.new(seed)
  for _ in 0..200 {
    before = copy swapper.floor
    (from, to) = (rng.below(before.guest_at.size), rng.below(before.guest_at.size))
    is_made = match rng.below(4) {
      0 => swapper.try_swap(from, to, edit rng)
      1 => swapper.try_swap_rows(from, to, edit rng)
      else => swapper.try_random_swap(rng.below(luncheon.guests.size), edit rng)
    }

    if not is_made {
      expect swapper.floor == before
      continue
    }

    expect swapper.floor.to_plan(luncheon) is not none

    var replayed = copy before
    for (a, b) in swapper.swaps { replayed.swap(a, b) }
    expect replayed == swapper.floor

    if rng.chance(0.3) {
      swapper.undo()
      expect swapper.floor == before
    }
  }
}

test "in a small room, steps reach every seating that keeps the rules" {
  seed = each(0..150)
  drawn = samples.random_luncheon(seed, each(4, 5, 6))
  luncheon = samples.with_promises(drawn, seed, each(0.0, 0.3))
  var swapper = Swapper(luncheon, Floor.of(seat_everyone_or_explain(luncheon) catch _ { return }))
  var rng = random.new(seed), seen = Set<List<Size>>()
  plan_count = samples.every_plan(luncheon).size
  for _ in 0..200_000 {
    _ = seen.add(swapper.floor.place_of)
    if seen.size == plan_count { break }
    _ = swapper.try_random_swap(rng.below(luncheon.guests.size), edit rng)
  }

  expect seen.size == plan_count
}
