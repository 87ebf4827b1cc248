// Improves a seating by simulated annealing: it makes random moves, keeps those that help, and
// keeps fewer and fewer of those that hurt. The numbers here were tuned on rooms of 40 to 120
// guests.
import parallel
import random
import ./fairness { Standing, best_of, max_company }
import ./floor { Floor }
import ./moves { Mover }
import ./plan { Plan }
import ./tally { Acoustics, Tally }

// This doesn't depend on the number of cores, so a seed gives the same plan on any of them.
const independent_runs = 4

// Each step down in company costs eight times the one above. So a run settles who is left out while
// it's hot, and turns to the better-off guests as it cools. The costs only guide the moves: it's
// `is_better_than` that chooses the plan.
const costs = List.filled_by(max_company + 1, company => F64(8).powi(-company))
const cost_of_sitting_alone = 0.3

const stages = 100
const first_temperature = 1.0  // hot enough to leave out a few guests on the way to a better plan
const cooling_per_stage = 0.9

fn added_cost(before: Standing, after: Standing) -> F64 {
  var added = F64(after.sitting_alone - before.sitting_alone) * cost_of_sitting_alone
  for company, cost in costs {
    added += F64(after.guests_with[company] - before.guests_with[company]) * cost
  }

  added
}

data Found { floor: Floor, standing: Standing }

// A seating that's being changed, and the best one that it has passed through.
type Walk { mover: Mover, tally: Tally, best: Found }

fn Walk.new(plan: Plan, acoustics: Acoustics, floor: Floor) -> Walk {
  from plan, acoustics

  tally = Tally.of(acoustics, floor)
  best = Found { floor, standing: tally.standing }
  Walk { mover: Mover(plan.luncheon, floor), tally, best }
}

// Picks the loneliest of a few guests.
fn Walk.guest_to_move(self, edit rng: random.Rng) -> Size {
  company = @tally.company
  var chosen = rng.below(company.size)
  for _ in 0..rng.below(14) {
    other = rng.below(company.size)
    if company[other] < company[chosen] { chosen = other }
  }

  chosen
}

// `should_keep` is given the standings before and after the move.
fn Walk.step(edit self, edit rng: random.Rng, should_keep: fn(Standing, Standing) -> Bool) {
  guest = @guest_to_move(edit rng)
  if not @mover.try_move(guest, edit rng) { return }

  before = @tally.standing
  for (a, b) in @mover.swaps { @tally.swap(a, b) }
  if @tally.standing.is_better_than(@best.standing) {
    @best = Found { floor: @mover.floor, standing: @tally.standing }
  }

  if not should_keep(before, @tally.standing) {
    for (a, b) in reverse @mover.swaps { @tally.swap(a, b) }
    @mover.undo()
  }
}

fn run(plan: Plan, acoustics: Acoustics, moves: Int, edit rng: random.Rng) -> Floor {
  var walk = Walk(plan, acoustics, Floor.of(plan)), temperature = first_temperature
  for _ in 0..stages {
    for _ in 0..moves.ceil_div(stages) {
      luck = rng.float()
      walk.step(
        edit rng,
        (before, after) => luck < (-added_cost(before, after) / temperature).exp(),
      )
    }

    temperature *= cooling_per_stage
  }

  // The costs of well-off guests are too small to have counted yet, so finish by the exact order.
  var finish = Walk(plan, acoustics, walk.best.floor)
  for _ in 0..moves / 5 {
    finish.step(edit rng, (before, after) => not before.is_better_than(after))
  }

  finish.best.floor
}

// Returns the best plan that it finds, which is no worse than the one that it's given.
pub fn improve(plan: Plan, seed: Int, moves_per_guest: Int) -> Plan {
  claim result.luncheon == plan.luncheon
  claim not Standing.of(plan).is_better_than(Standing.of(result))

  acoustics = Acoustics.of(plan.luncheon)
  found = parallel.filled_by(independent_runs, index => {
    var rng = random.stream(seed, index)
    run(plan, acoustics, moves_per_guest * plan.places.size, edit rng)
  })

  proposed = found.map(floor => floor.to_plan(plan.luncheon) else panic("a move broke a rule"))
  best_of(plan, proposed)
}
