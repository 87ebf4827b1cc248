// Chooses which searches to run for a fresh plan, for --keep and for --max-moves, and which of
// their plans to return. The searches only propose seatings, so all that's proved of them is
// claimed here.
import parallel
import random
import ./annealing { anneal, settle }
import ./closest_seating { closest_seating, is_the_old_plan, moves_nobody }
import ./fairness { Standing, best_of, nobody_has_moved }
import ./fewest_moves { move_fewer }
import ./floor { Floor }
import ./plan { Plan, keeps_the_rules }
import ./repair { repair }
import ./room { Place }
import ./tally { Acoustics }

// This doesn't depend on the number of cores, so a seed gives the same plan on any of them.
const independent_runs = 4

// Each search gets a share of the steps that a fresh plan takes. With these shares, --keep
// takes up to about twice as long as a fresh plan, and --max-moves about twice as long again.
//
// The first repair is short, since it only has to show whether anyone is hard to help.
fn first_repair_share(steps: Int) -> Int { steps / 5 }

// If someone is, a fresh search comes next. The last repair gives up this much toward its time.
fn given_up_for_settling(steps: Int) -> Int { steps / 5 }

// With a limit, these two come after the whole search without one, so together they get less than
// it did. Counting moves is the simpler job, and gets the smaller share.
fn fewest_moves_share(steps: Int) -> Int { steps / 4 }
fn limited_repair_share(steps: Int) -> Int { steps / 2 }

// Makes several independent runs of a search, and returns their plans.
fn runs_of(plan: Plan, seed: Int, search: fn(edit random.Rng) -> Floor) -> List<Plan> {
  claim every found in result { found.luncheon == plan.luncheon }

  floors = parallel.filled_by(independent_runs, index => {
    var rng = random.stream(seed, index)
    search(edit rng)
  })

  floors.map(floor => floor.to_plan(plan.luncheon) else panic("a step broke a rule"))
}

// Returns the best of the runs' plans and this one.
fn best_run(plan: Plan, seed: Int, search: fn(edit random.Rng) -> Floor) -> Plan {
  claim result.luncheon == plan.luncheon
  claim not Standing.of(plan).is_better_than(Standing.of(result))

  best_of(plan, runs_of(plan, seed, search))
}

// Whether no plan could leave fewer guests out, alone or at silent tables.
fn is_plainly_harmless(plan: Plan) -> Bool {
  Standing.of(plan).at_silent_tables == 0
    and plan.left_out().all(guest => not plan.luncheon.has_speaker_for(guest))
}

fn improve_on_old_plan(start: Plan, acoustics: Acoustics, seed: Int, steps: Int) -> Plan {
  claim result.luncheon == start.luncheon
  claim not Standing.of(start).is_better_than(Standing.of(result))
  claim every kept: Plan {
    if kept.luncheon == start.luncheon and is_the_old_plan(kept) {
      not Standing.of(kept).is_better_than(Standing.of(result))
    }
  }

  closest = closest_seating(start)
  first_steps = first_repair_share(steps)
  var found =
    best_run(closest, seed, (edit rng) => repair(closest, acoustics, first_steps, edit rng))
  var steps_left = steps - first_steps

  // It may take more than a repair to help someone, so do what a fresh search would do for them.
  if not is_plainly_harmless(found) {
    found = best_run(found, seed, (edit rng) => settle(start, acoustics, steps, edit rng))
    steps_left -= given_up_for_settling(steps)
  }

  repaired = best_run(found, seed, (edit rng) => repair(found, acoustics, steps_left, edit rng))
  best_of(start, [closest, repaired])
}

// Returns the best plan that it finds, which is no worse than the one that it's given.
pub fn improve(plan: Plan, seed: Int, steps_per_guest: Int) -> Plan {
  claim result.luncheon == plan.luncheon
  claim not Standing.of(plan).is_better_than(Standing.of(result))

  // If the old plan still seats everyone by the rules, nobody moves just for more company.
  claim every kept: Plan {
    if Standing.of(kept) returns of_kept and Standing.of(result) returns of_result {
      if kept.luncheon == plan.luncheon and is_the_old_plan(kept) {
        nobody_has_moved(result) or of_result.harms() < of_kept.harms()
      }
    }
  } by {
    if nobody_has_moved(kept) { fairness.nobody_is_moved_just_for_company(kept, result) }
  }

  acoustics = Acoustics.of(plan.luncheon)
  steps = steps_per_guest * plan.places.size
  if plan.luncheon.old_plan is not none { return improve_on_old_plan(plan, acoustics, seed, steps) }
  best_run(plan, seed, (edit rng) => anneal(plan, acoustics, steps, edit rng))
}

// No plan was found within the limit. `closest` moves the fewest guests of those that were.
pub data OverLimit { closest: Plan }

spec fn count_moved(plan: Plan) -> Int {
  range_list(0, plan.places.size).count(guest => plan.has_moved(guest))
}

fn moved_in(plan: Plan) -> Int {
  claim result == count_moved(plan)

  Standing.of(plan).moved
}

// Like `improve`, but the plan moves at most `max_moves` guests.
pub fn improve_within(max_moves: Size, plan: Plan, seed: Int, steps_per_guest: Int) -> Plan {
  claim if succeeds {
    result.luncheon == plan.luncheon and count_moved(result) <= max_moves
  }

  // A limit that's met anyway changes nothing.
  claim if improve(plan, seed, steps_per_guest) returns free and count_moved(free) <= max_moves {
    succeeds and result == free
  }

  // No limit is refused, even 0, unless the rules make someone move.
  claim every places: List<Place> {
    if keeps_the_rules(plan.luncheon, places) and moves_nobody(plan.luncheon, places) { succeeds }
  }

  // If the old plan still seats everyone by the rules, nobody moves just for more company.
  claim every kept: Plan {
    if succeeds and Standing.of(kept) returns of_kept and Standing.of(result) returns of_result {
      if kept.luncheon == plan.luncheon and is_the_old_plan(kept) {
        nobody_has_moved(result) or of_result.harms() < of_kept.harms()
      }
    }
  } by {
    if nobody_has_moved(kept) { fairness.nobody_is_moved_just_for_company(kept, result) }
  }

  unlimited = improve(plan, seed, steps_per_guest)
  if moved_in(unlimited) <= max_moves { return unlimited }

  acoustics = Acoustics.of(plan.luncheon)
  steps = steps_per_guest * plan.places.size
  var start = closest_seating(plan)
  prove if moves_nobody(start.luncheon, start.places) { count_moved(start) == 0 }

  // This doesn't depend on the limit, so a refusal can name a limit that will be met.
  if moved_in(start) > max_moves {
    closer = runs_of(start, seed, (edit rng) => {
      move_fewer(start, acoustics, fewest_moves_share(steps), edit rng)
    })

    start = (closer + [unlimited]).min_by(found => moved_in(found)) else panic("it isn't empty")
    if moved_in(start) > max_moves { fail OverLimit { closest: start } }
  }

  repaired = runs_of(start, seed, (edit rng) => {
    repair(start, acoustics, limited_repair_share(steps), edit rng, :best_within(max_moves))
  })

  best_of(start, repaired.filter(found => moved_in(found) <= max_moves))
}
