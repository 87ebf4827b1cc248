// The search for the best plan that's close to the old one, within any limit on moves. It makes
// short attempts, as local_walk.stet describes. The numbers here were tuned on rooms of 40 to 120
// guests.
import random
import ./fairness { Standing, max_company }
import ./floor { Floor }
import ./local_walk { LocalWalk, attempt_length, between }
import ./plan { Plan }
import ./tally { Acoustics }
import ./walk { Goal }

// Costs and temperatures are in units of one guest moved. As in a fresh search, they only guide the
// steps.
const company_costs = List.filled_by(max_company + 1, company => 0.4 * F64(8).powi(-company))

// Each attempt draws its own prices. High ones find long chains of moves that help one guest, and
// low ones give up such a chain to look for a shorter one.
data Prices { left_out: F64, alone: F64, silence: F64, change_of_table: F64 }

fn Prices.draw(edit rng: random.Rng) -> Prices {
  left_out = between(1.5, 20.0, edit rng)
  Prices {
    left_out,
    alone: left_out * between(0.3, 1.0, edit rng),
    silence: left_out * between(0.05, 0.6, edit rng),
    change_of_table: between(0.05, 0.5, edit rng),
  }
}

fn company_lost(before: Standing, after: Standing) -> F64 {
  var cost = 0.0
  for company in 1..=max_company {
    cost += F64(after.guests_with[company] - before.guests_with[company]) * company_costs[company]
  }

  cost
}

fn Prices.added_cost(self, before: Standing, after: Standing) -> F64 {
  F64(after.guests_with[0] - before.guests_with[0]) * @left_out
    + F64(after.sitting_alone - before.sitting_alone) * @alone
    + F64(after.at_silent_tables - before.at_silent_tables) * @silence
    + F64(after.moved - before.moved)
    + F64(after.changed_table - before.changed_table) * @change_of_table
    + company_lost(before, after)
}

// The price of each move over the limit. One move may help several guests, so at a low price an
// attempt may never come back within the limit, and at a high one it can't trade one move for
// another.
fn Prices.draw_for_excess(self, goal: Goal, edit rng: random.Rng) -> F64 {
  if goal is :best_within(_) { @left_out * between(1.0, 6.0, edit rng) } else { 0.0 }
}

fn one_time_in(times: Int, edit rng: random.Rng) -> Bool { rng.below(times) == 0 }

// Picks the guest that an attempt begins with. Those in trouble matter most, but may be few among
// those who are away, so one attempt in three is kept for them.
fn first_guest(work: LocalWalk, edit rng: random.Rng) -> Size? {
  unsettled = work.guests_where(guest => work.is_unsettled(guest))
  in_trouble = unsettled.filter(guest => work.is_in_trouble(guest))
  if not in_trouble.is_empty() and one_time_in(3, edit rng) { return rng.choice(in_trouble) }
  rng.choice(unsettled)
}

// Returns the most guests that may have moved along a chain that begins with this guest. If the
// guest is only away, a chain is worth following just while it's about as short as the best plan's.
// If they're in trouble, it may be any length, or pass a limit by the two moves of one swap.
fn most_moved_in_chain(work: LocalWalk, first: Size) -> Int {
  if not work.is_in_trouble(first) { return work.walk.best.standing.moved + 1 }
  if work.walk.goal is :best_within(max_moves) { max_moves + 2 } else { work.guest_count() }
}

// Helping one guest may leave out a second, and so on along a chain that ends well. This undoes
// some earlier moves, and then follows such chains with little regard for how many guests move.
fn follow_chains(edit work: LocalWalk, first: Size, steps: Int, edit rng: random.Rng) {
  most_moved = most_moved_in_chain(work, first)
  work.unwind(edit rng)
  prices = Prices { ..Prices.draw(edit rng), left_out: 100.0 }
  work.favor_trouble()
  work.anneal(steps, 10.0, 10.0, edit rng, (before, after) => {
    if after.moved > most_moved { F64.infinity() } else { prices.added_cost(before, after) }
  })
}

// Upsets the seating around one guest, and lets it settle again. Returns the number of steps that
// it has used, or none if there's nothing to improve.
fn attempt(edit work: LocalWalk, edit rng: random.Rng) -> Int? {
  goal = work.walk.goal
  first = try first_guest(work, edit rng)
  work.begin_with([first])

  // At the limit, one guest can move only if another goes back, so half of the attempts involve all
  // who could. The other half spend their steps near the first guest, as they would with no limit.
  if goal is :best_within(_) and one_time_in(2, edit rng) {
    for guest in work.guests_away() { work.involve(guest) }
  }

  // Following chains doubles an attempt's steps, so most attempts begin with just a kick.
  steps = attempt_length(edit rng)
  is_chain = one_time_in(4, edit rng)
  if is_chain {
    follow_chains(edit work, first, steps, edit rng)
  } else {
    work.kick(first, edit rng)
  }

  // It starts hot enough to move a few guests for no gain, and ends too cold to move one.
  prices = Prices.draw(edit rng)
  hot = between(1.0, 5.0, edit rng)
  price_of_excess = prices.draw_for_excess(goal, edit rng)
  work.anneal(steps, hot, 0.1, edit rng, (before, after) => {
    prices.added_cost(before, after)
      + F64(goal.excess(after) - goal.excess(before)) * price_of_excess
  })

  if is_chain { 2 * steps } else { steps }
}

// Goes on from any seating that's nearly as good as the best, since a better one may be out of one
// attempt's reach.
fn wander(edit work: LocalWalk, steps: Int, edit rng: random.Rng) {
  var used = 0, base = copy work.walk.best.floor
  while used < steps {
    best_before = work.walk.best.standing
    used += attempt(edit work, edit rng) else break
    (now, best) = (work.walk.tally.standing, work.walk.best.standing)
    if now.harms() == best.harms() and now.moved <= best.moved + 1 {
      base = work.walk.swapper.floor
    } else {
      // It starts afresh from a new best, and now and then from the old one, in case it has
      // strayed.
      if best != best_before or one_time_in(100, edit rng) { base = work.walk.best.floor }
      work.walk.go_back_to(base)
    }
  }

  work.walk.go_back_to_best()
}

// Begins each attempt at the best seating.
fn refine(edit work: LocalWalk, steps: Int, edit rng: random.Rng) {
  var used = 0
  while used < steps {
    used += attempt(edit work, edit rng) else break
    work.walk.go_back_to_best()
  }
}

// Those who are away anyway may as well have good company, and they have to find it together.
fn mingle(edit work: LocalWalk, steps_per_guest: Int, edit rng: random.Rng) {
  work.begin_with(work.guests_away())
  steps = steps_per_guest * work.involved.size
  work.anneal(steps, company_costs[1], company_costs[6], edit rng, (before, after) => {
    is_worse = (after.harms(), after.moved, after.changed_table)
      > (before.harms(), before.moved, before.changed_table)
    if is_worse { F64.infinity() } else { company_lost(before, after) }
  })

  work.walk.go_back_to_best()
}

// Returns the best seating that it passes through.
pub fn repair(
  plan: Plan,
  acoustics: Acoustics,
  steps: Int,
  edit rng: random.Rng,
  goal: Goal = :best_plan,
) -> Floor {
  // Wandering decides who moves, so it gets most of the steps, and refining gets the rest. Mingling
  // is extra: half of a guest's share of the steps, for each guest who is away.
  var work = LocalWalk(plan, acoustics, goal)
  wander(edit work, steps * 4 / 5, edit rng)
  mingle(edit work, steps / plan.places.size / 2, edit rng)
  refine(edit work, steps / 5, edit rng)
  work.walk.best.floor
}
