// The search for a seating that moves as few guests as the rules allow, for when a limit on moves
// is hard to meet. It gives no thought to who is left out, which would only lead it away.
import random
import ./floor { Floor }
import ./local_walk { LocalWalk, attempt_length, between }
import ./plan { Plan }
import ./tally { Acoustics }

// Returns the seating that moves the fewest guests, of those that it passes through.
pub fn move_fewer(plan: Plan, acoustics: Acoustics, steps: Int, edit rng: random.Rng) -> Floor {
  var work = LocalWalk(plan, acoustics, :fewest_moves), used = 0, base = Floor.of(plan)
  while used < steps {
    first = rng.choice(work.guests_away()) else break
    work.begin_with([first])
    work.kick(first, edit rng)

    length = attempt_length(edit rng)
    hot = between(0.3, 1.5, edit rng)
    work.anneal(length, hot, 0.2, edit rng, (before, after) => F64(after.moved - before.moved))
    used += length

    // It goes on from any seating that's within one move of the best.
    if work.walk.tally.standing.moved <= work.walk.best.standing.moved + 1 {
      base = work.walk.swapper.floor
    } else {
      work.walk.go_back_to(base)
    }
  }

  work.walk.best.floor
}
