// The search for a fresh plan, by simulated annealing: it takes random steps, keeps those that
// help, and keeps fewer and fewer of those that hurt. The numbers here were tuned on rooms of 40 to
// 120 guests.
import random
import ./fairness { Standing, max_company }
import ./floor { Floor }
import ./plan { Plan }
import ./tally { Acoustics }
import ./walk { Walk }

// Each level of company costs eight times the one above it. So a run settles who is left out while
// it's hot, and turns to the better-off guests as it cools. The costs only guide the steps: it's
// `is_better_than` that chooses the plan.
const costs = List.filled_by(max_company + 1, company => F64(8).powi(-company))
const cost_of_sitting_alone = 0.3

// For each guest at a silent table. It has to outweigh the company that others lose by joining
// them.
const cost_of_silence = 0.6

const stages = 100
const first_temperature = 1.0  // hot enough to leave out a few guests on the way to a better plan
const cooling_per_stage = 0.9
const settled_stage = 60  // after this, it seldom changes how many are left out or alone
const reheated_stage = 8  // hot enough to split up a table's guests

// How a run spends its steps. The early stages get their share of them, and the later stages get
// the rest. A run that's heated again has many more stages left, so it gets a half in place of that
// rest.
fn early_part(steps: Int) -> Int { steps * settled_stage / stages }
fn later_part(steps: Int) -> Int { steps - early_part(steps) }
fn reheated_part(steps: Int) -> Int { steps / 2 }

// The finish is extra. It keeps no step that hurts, so it soon runs out of ones that help.
fn finishing_part(steps: Int) -> Int { steps / 5 }

fn added_cost(before: Standing, after: Standing) -> F64 {
  var added = F64(after.sitting_alone - before.sitting_alone) * cost_of_sitting_alone
  for company, cost in costs {
    added += F64(after.guests_with[company] - before.guests_with[company]) * cost
  }

  added
}

// Picks the loneliest of a few guests, or one of them who is at a silent table.
fn next_guest(walk: Walk, minds_silence: Bool, edit rng: random.Rng) -> Size {
  company = walk.tally.company
  var chosen = rng.below(company.size)
  for _ in 0..rng.below(14) {
    other = rng.below(company.size)
    in_silence =
      minds_silence and company[other] == 0 and walk.tally.is_silent_at(walk.place_of(other))
    if in_silence or company[other] < company[chosen] { chosen = other }
  }

  chosen
}

fn step(
  edit walk: Walk,
  minds_silence: Bool,
  edit rng: random.Rng,
  should_keep: fn(Standing, Standing) -> Bool,
) {
  guest = next_guest(walk, minds_silence, edit rng)
  if walk.swapper.try_random_swap(guest, edit rng) { _ = walk.weigh(should_keep) }
}

// Spreads the steps over these stages.
fn cool(
  edit walk: Walk,
  from_stage: Int,
  to_stage: Int,
  steps: Int,
  edit rng: random.Rng,
  minds_silence: Bool = false,
) {
  for stage in from_stage..to_stage {
    temperature = first_temperature * cooling_per_stage.powi(stage)
    for _ in 0..steps.ceil_div(to_stage - from_stage) {
      luck = rng.float()
      alone_in_best = walk.best.standing.sitting_alone
      step(edit walk, minds_silence, edit rng, (before, after) => {
        var cost = added_cost(before, after)
        if minds_silence {
          // A silent table can cost more than a table for one, but mustn't be traded for one.
          if after.sitting_alone > max(before.sitting_alone, alone_in_best) { return false }
          cost += F64(after.at_silent_tables - before.at_silent_tables) * cost_of_silence
        }

        luck < (-cost / temperature).exp()
      })
    }
  }
}

// Who is left out or alone comes first, so that's settled before silent tables cost anything.
fn settled(plan: Plan, acoustics: Acoustics, steps: Int, edit rng: random.Rng) -> Walk {
  from plan, acoustics

  var walk = Walk(plan, acoustics, Floor.of(plan))
  cool(edit walk, 0, settled_stage, early_part(steps), edit rng)
  walk
}

// Does just the early part of `anneal`, and returns the best seating that it passes through.
pub fn settle(plan: Plan, acoustics: Acoustics, steps: Int, edit rng: random.Rng) -> Floor {
  settled(plan, acoustics, steps, edit rng).best.floor
}

// Returns the best seating that it passes through.
pub fn anneal(plan: Plan, acoustics: Acoustics, steps: Int, edit rng: random.Rng) -> Floor {
  var walk = settled(plan, acoustics, steps, edit rng)

  // Breaking up a silent table may leave a guest out on the way, so it takes heat again.
  if walk.tally.standing.at_silent_tables > 0 or walk.best.standing.at_silent_tables > 0 {
    walk = Walk(plan, acoustics, walk.best.floor)
    cool(edit walk, reheated_stage, stages, reheated_part(steps), edit rng, minds_silence: true)
  } else {
    cool(edit walk, settled_stage, stages, later_part(steps), edit rng, minds_silence: true)
  }

  // The costs of well-off guests are too small to have counted yet, so finish by the exact order.
  var finish = Walk(plan, acoustics, walk.best.floor)
  for _ in 0..finishing_part(steps) {
    step(
      edit finish,
      minds_silence: false,
      edit rng,
      (before, after) => not before.is_better_than(after),
    )
  }

  finish.best.floor
}
