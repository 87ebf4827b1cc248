// Improves a seating by simulated annealing: it makes random steps, keeps those that help, and
// keeps fewer and fewer of those that hurt. The numbers here were tuned on rooms of 40 to 120
// guests.
import parallel
import random
import ./closest_seating { closest_seating, is_the_old_plan, moves_nobody }
import ./fairness { Standing, best_of, max_company, nobody_has_moved }
import ./floor { Floor, homes_in }
import ./swaps { Swapper }
import ./plan { Plan, keeps_the_rules }
import ./repair { move_fewer, repair }
import ./room { Place }
import ./tally { Acoustics, Tally }

// This doesn't depend on the number of cores, so a seed gives the same plan on any of them.
const independent_runs = 4

// Each step down in company costs eight times the one above. So a run settles who is left out while
// it's hot, and turns to the better-off guests as it cools. The costs only guide the steps: it's
// `is_better_than` that chooses the plan.
const costs = List.filled_by(max_company + 1, company => F64(8).powi(-company))
const cost_of_sitting_alone = 0.3

// For each guest at a silent table. It has to outweigh the company that others lose by joining
// them.
const cost_of_silence = 0.6

const stages = 100
const first_temperature = 1.0  // hot enough to leave out a few guests on the way to a better plan
const cooling_per_stage = 0.9
const settled_stage = 60  // after this, it seldom changes how many are left out or alone
const reheated_stage = 8  // hot enough to split up a table's guests

fn added_cost(before: Standing, after: Standing) -> F64 {
  var added = F64(after.sitting_alone - before.sitting_alone) * cost_of_sitting_alone
  for company, cost in costs {
    added += F64(after.guests_with[company] - before.guests_with[company]) * cost
  }

  added
}

data Found { floor: Floor, standing: Standing }

// A seating that's being changed, and the best one that it has passed through.
type Walk { swapper: Swapper, tally: Tally, best: Found, minds_silence: Bool = false }

fn Walk.new(plan: Plan, acoustics: Acoustics, floor: Floor) -> Walk {
  from plan, acoustics

  tally = Tally.of(acoustics, homes_in(plan.luncheon), floor)
  best = Found { floor, standing: tally.standing }
  Walk { swapper: Swapper(plan.luncheon, floor), tally, best }
}

// Picks the loneliest of a few guests, or one of them who is at a silent table.
fn Walk.next_guest(self, edit rng: random.Rng) -> Size {
  company = @tally.company
  var chosen = rng.below(company.size)
  for _ in 0..rng.below(14) {
    other = rng.below(company.size)
    in_silence =
      @minds_silence and company[other] == 0 and @tally.is_silent_at(@swapper.floor.place_of[other])
    if in_silence or company[other] < company[chosen] { chosen = other }
  }

  chosen
}

// `should_keep` is given the standings before and after the step.
fn Walk.step(edit self, edit rng: random.Rng, should_keep: fn(Standing, Standing) -> Bool) {
  guest = @next_guest(edit rng)
  if not @swapper.try_random_swap(guest, edit rng) { return }

  before = @tally.standing
  for (a, b) in @swapper.swaps { @tally.swap(a, b) }
  if @tally.standing.is_better_than(@best.standing) {
    @best = Found { floor: @swapper.floor, standing: @tally.standing }
  }

  if not should_keep(before, @tally.standing) {
    for (a, b) in reverse @swapper.swaps { @tally.swap(a, b) }
    @swapper.undo()
  }
}

// Spreads the steps over these stages.
fn Walk.cool(edit self, from_stage: Int, to_stage: Int, steps: Int, edit rng: random.Rng) {
  minds_silence = @minds_silence
  for stage in from_stage..to_stage {
    temperature = first_temperature * cooling_per_stage.powi(stage)
    for _ in 0..steps.ceil_div(to_stage - from_stage) {
      luck = rng.float()
      alone_in_best = @best.standing.sitting_alone
      @step(edit rng, (before, after) => {
        var cost = added_cost(before, after)
        if minds_silence {
          // A silent table can cost more than a table for one, but mustn't be traded for one.
          if after.sitting_alone > max(before.sitting_alone, alone_in_best) { return false }
          cost += F64(after.at_silent_tables - before.at_silent_tables) * cost_of_silence
        }

        luck < (-cost / temperature).exp()
      })
    }
  }
}

fn early_part(steps: Int) -> Int { steps * settled_stage / stages }

// Who is left out or alone comes first, so that's settled before silent tables cost anything.
fn settled(plan: Plan, acoustics: Acoustics, steps: Int, edit rng: random.Rng) -> Walk {
  from plan, acoustics

  var walk = Walk(plan, acoustics, Floor.of(plan))
  walk.cool(0, settled_stage, early_part(steps), edit rng)
  walk
}

fn run(plan: Plan, acoustics: Acoustics, steps: Int, edit rng: random.Rng) -> Floor {
  var walk = settled(plan, acoustics, steps, edit rng)

  // Breaking up a silent table may leave a guest out on the way, so it takes heat again.
  if walk.tally.standing.at_silent_tables > 0 or walk.best.standing.at_silent_tables > 0 {
    walk = Walk(plan, acoustics, walk.best.floor)
    walk.minds_silence = true
    walk.cool(reheated_stage, stages, steps / 2, edit rng)
  } else {
    walk.minds_silence = true
    walk.cool(settled_stage, stages, steps - early_part(steps), edit rng)
  }

  // The costs of well-off guests are too small to have counted yet, so finish by the exact order.
  var finish = Walk(plan, acoustics, walk.best.floor)
  for _ in 0..steps / 5 {
    finish.step(edit rng, (before, after) => not before.is_better_than(after))
  }

  finish.best.floor
}

// Makes several independent runs of a search, and returns their plans.
fn runs_of(plan: Plan, seed: Int, search: fn(edit random.Rng) -> Floor) -> List<Plan> {
  claim every found in result { found.luncheon == plan.luncheon }

  floors = parallel.filled_by(independent_runs, index => {
    var rng = random.stream(seed, index)
    search(edit rng)
  })

  floors.map(floor => floor.to_plan(plan.luncheon) else panic("a step broke a rule"))
}

// Returns the best of the runs' plans and this one.
fn best_run(plan: Plan, seed: Int, search: fn(edit random.Rng) -> Floor) -> Plan {
  claim result.luncheon == plan.luncheon
  claim not Standing.of(plan).is_better_than(Standing.of(result))

  best_of(plan, runs_of(plan, seed, search))
}

// Whether no plan could leave fewer guests out, alone or at silent tables.
fn is_plainly_harmless(plan: Plan) -> Bool {
  Standing.of(plan).at_silent_tables == 0
    and plan.left_out().all(guest => not plan.luncheon.has_speaker_for(guest))
}

fn improve_on_old_plan(start: Plan, acoustics: Acoustics, seed: Int, steps: Int) -> Plan {
  claim result.luncheon == start.luncheon
  claim not Standing.of(start).is_better_than(Standing.of(result))
  claim every kept: Plan {
    if kept.luncheon == start.luncheon and is_the_old_plan(kept) {
      not Standing.of(kept).is_better_than(Standing.of(result))
    }
  }

  closest = closest_seating(start)
  var found = best_run(closest, seed, (edit rng) => repair(closest, acoustics, steps / 5, edit rng))
  var steps_left = steps - steps / 5

  // It may take more than a repair to help someone, so do what a fresh search would do for them.
  if not is_plainly_harmless(found) {
    found =
      best_run(found, seed, (edit rng) => settled(start, acoustics, steps, edit rng).best.floor)
    steps_left -= steps / 5
  }

  repaired = best_run(found, seed, (edit rng) => repair(found, acoustics, steps_left, edit rng))
  best_of(start, [closest, repaired])
}

// Returns the best plan that it finds, which is no worse than the one that it's given.
pub fn improve(plan: Plan, seed: Int, steps_per_guest: Int) -> Plan {
  claim result.luncheon == plan.luncheon
  claim not Standing.of(plan).is_better_than(Standing.of(result))

  // If the old plan still seats everyone by the rules, nobody moves just for more company.
  claim every kept: Plan {
    if Standing.of(kept) returns of_kept and Standing.of(result) returns of_result {
      if kept.luncheon == plan.luncheon and is_the_old_plan(kept) {
        nobody_has_moved(result) or of_result.harms() < of_kept.harms()
      }
    }
  } by {
    if nobody_has_moved(kept) { fairness.nobody_is_moved_just_for_company(kept, result) }
  }

  acoustics = Acoustics.of(plan.luncheon)
  steps = steps_per_guest * plan.places.size
  if plan.luncheon.old_plan is not none { return improve_on_old_plan(plan, acoustics, seed, steps) }
  best_run(plan, seed, (edit rng) => run(plan, acoustics, steps, edit rng))
}

// No plan was found within the limit. `closest` moves the fewest guests of those that were.
pub data OverLimit { closest: Plan }

spec fn count_moved(plan: Plan) -> Int {
  range_list(0, plan.places.size).count(guest => plan.has_moved(guest))
}

fn moved_in(plan: Plan) -> Int {
  claim result == count_moved(plan)

  Standing.of(plan).moved
}

// Like `improve`, but the plan moves at most `max_moves` guests.
pub fn improve_within(max_moves: Size, plan: Plan, seed: Int, steps_per_guest: Int) -> Plan {
  claim if succeeds {
    result.luncheon == plan.luncheon and count_moved(result) <= max_moves
  }

  // A limit that's met anyway changes nothing.
  claim if improve(plan, seed, steps_per_guest) returns free and count_moved(free) <= max_moves {
    succeeds and result == free
  }

  // No limit is refused, even 0, unless the rules make someone move.
  claim every places: List<Place> {
    if keeps_the_rules(plan.luncheon, places) and moves_nobody(plan.luncheon, places) { succeeds }
  }

  // If the old plan still seats everyone by the rules, nobody moves just for more company.
  claim every kept: Plan {
    if succeeds and Standing.of(kept) returns of_kept and Standing.of(result) returns of_result {
      if kept.luncheon == plan.luncheon and is_the_old_plan(kept) {
        nobody_has_moved(result) or of_result.harms() < of_kept.harms()
      }
    }
  } by {
    if nobody_has_moved(kept) { fairness.nobody_is_moved_just_for_company(kept, result) }
  }

  unlimited = improve(plan, seed, steps_per_guest)
  if moved_in(unlimited) <= max_moves { return unlimited }

  acoustics = Acoustics.of(plan.luncheon)
  steps = steps_per_guest * plan.places.size
  var start = closest_seating(plan)
  prove if moves_nobody(start.luncheon, start.places) { count_moved(start) == 0 }

  // This doesn't depend on the limit, so a refusal can name a limit that will be met.
  if moved_in(start) > max_moves {
    closer = runs_of(start, seed, (edit rng) => move_fewer(start, acoustics, steps / 4, edit rng))
    start = (closer + [unlimited]).min_by(found => moved_in(found)) else panic("it isn't empty")
    if moved_in(start) > max_moves { fail OverLimit { closest: start } }
  }

  repaired =
    runs_of(start, seed, (edit rng) => repair(start, acoustics, steps / 2, edit rng, max_moves))
  best_of(start, repaired.filter(found => moved_in(found) <= max_moves))
}
