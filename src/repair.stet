// Improves a seating that's close to the old plan.
//
// Heating the whole room, as a fresh search does, would lose the old plan. So this makes thousands
// of short attempts. Each begins with one guest who is away from their old place or in
// trouble, and then anneals just the guests that this involves. The numbers here were tuned on
// rooms of 40 to 120 guests.
import random
import ./fairness { Standing, max_company }
import ./floor { Floor }
import ./plan { Plan }
import ./tally { Acoustics }
import ./walk { Goal, Walk }

// Costs and temperatures are in units of one guest moved. As in a fresh search, they only guide the
// steps.
const company_costs = List.filled_by(max_company + 1, company => 0.4 * F64(8).powi(-company))

// Each attempt draws its own prices. High ones find long chains of moves that help one guest, and
// low ones give up such a chain to look for a shorter one.
data Prices { left_out: F64, alone: F64, silence: F64, change_of_table: F64 }

// Each doubling is as likely as the next.
fn between(low: F64, high: F64, edit rng: random.Rng) -> F64 { low * (high / low).pow(rng.float()) }

fn attempt_length(edit rng: random.Rng) -> Int {
  between(36.0, 1200.0, edit rng).to_int() else panic("it's in that range")
}

fn Prices.draw(edit rng: random.Rng) -> Prices {
  left_out = between(1.5, 20.0, edit rng)
  Prices {
    left_out,
    alone: left_out * between(0.3, 1.0, edit rng),
    silence: left_out * between(0.05, 0.6, edit rng),
    change_of_table: between(0.05, 0.5, edit rng),
  }
}

fn company_lost(before: Standing, after: Standing) -> F64 {
  var cost = 0.0
  for company in 1..=max_company {
    cost += F64(after.guests_with[company] - before.guests_with[company]) * company_costs[company]
  }

  cost
}

fn Prices.added_cost(self, before: Standing, after: Standing) -> F64 {
  F64(after.guests_with[0] - before.guests_with[0]) * @left_out
    + F64(after.sitting_alone - before.sitting_alone) * @alone
    + F64(after.at_silent_tables - before.at_silent_tables) * @silence
    + F64(after.moved - before.moved)
    + F64(after.changed_table - before.changed_table) * @change_of_table
    + company_lost(before, after)
}

// The price of each move over the limit. One move may help several guests, so at a low price an
// attempt may never come back within the limit, and at a high one it can't trade one move for
// another.
fn Prices.draw_for_excess(self, goal: Goal, edit rng: random.Rng) -> F64 {
  if goal is :best_within(_) { @left_out * between(1.0, 6.0, edit rng) } else { 0.0 }
}

type Repair {
  walk: Walk,
  shares_language: List<Bool>,  // for each guest, with anyone
  involved: List<Size> = [],  // the guests that this attempt may take a step with
  loose: List<Size> = [],  // the places where nobody was in their old place, as it began
  looks: Int = 1,  // how many times this attempt looks for a guest in trouble, before each step
  minds_trouble: Bool = true,
}

fn Repair.new(plan: Plan, acoustics: Acoustics, goal: Goal) -> Repair {
  from plan, acoustics

  shares_language = List.filled_by(plan.places.size, guest => plan.luncheon.has_speaker_for(guest))
  Repair { walk: Walk(plan, acoustics, Floor.of(plan), goal), shares_language }
}

// Whether this guest is left out or at a silent table, and another seating might help.
fn Repair.is_in_trouble(self, guest: Size) -> Bool {
  @minds_trouble
    and @walk.tally.company[guest] == 0
    and (@shares_language[guest] or @walk.tally.is_silent_at(@walk.place_of(guest)))
}

// A new guest is always away.
fn Repair.is_away(self, guest: Size) -> Bool {
  @walk.tally.homes[guest]?.place != @walk.place_of(guest)
}

fn Repair.is_unsettled(self, guest: Size) -> Bool { @is_away(guest) or @is_in_trouble(guest) }

fn Repair.guests_where(self, test: fn(Size) -> Bool) -> List<Size> {
  List.filled_by(@walk.tally.homes.size, guest => Size(guest)).filter(test)
}

fn Repair.begin_with(edit self, take guests: List<Size>) {
  @involved = guests
  @looks = 1
  @loose.clear()
  for place, occupant in @walk.swapper.floor.guest_at {
    if occupant is not some(guest) or @is_away(guest) { @loose.push(place) }
  }
}

// Involves whoever has come to this place, and anyone who is now in trouble at its table.
fn Repair.involve_around(edit self, place: Size) {
  span = @walk.swapper.table_of[place]
  for near in span.start..span.start + span.size {
    guest = @walk.swapper.floor.guest_at[near] else continue
    if near == place or @is_in_trouble(guest) { _ = @involved.push_unique(guest) }
  }
}

// Picks one of those who are involved, and favors the ones in trouble. Returns none once they have
// all settled.
fn Repair.next_guest(edit self, edit rng: random.Rng) -> Size? {
  while not @involved.is_empty() {
    at = rng.below(@involved.size)
    if @is_unsettled(@involved[at]) {
      for _ in 0..@looks {
        other = @involved[rng.below(@involved.size)]
        if @is_in_trouble(other) { return other }
      }

      return @involved[at]
    }

    _ = @involved.swap_remove(at)
  }

  none
}

// Returns the swap that takes this guest back to their old place, if they've left it and it's
// there.
fn Repair.way_back(self, guest: Size) -> (Size, Size)? {
  if @is_away(guest) { (@walk.place_of(guest), try @walk.tally.homes[guest]?.place) } else { none }
}

// Returns a swap that may put this guest in earshot of someone who speaks their language.
fn Repair.meeting(self, guest: Size, edit rng: random.Rng) -> (Size, Size)? {
  for _ in 0..4 {
    other = try @walk.swapper.any_speaker(guest, edit rng)
    if other == guest { continue }

    is_joined = @is_in_trouble(guest) and rng.below(2) == 0
    (visitor, host) = if is_joined { (other, guest) } else { (guest, other) }
    in_earshot = try @walk.tally.place_in_earshot(visitor, @walk.place_of(host), edit rng)
    return (@walk.place_of(visitor), in_earshot)
  }

  none
}

// Returns a swap that's likely to help, or none to leave it to a fresh search's kind of step.
fn Repair.choose_swap(self, guest: Size, edit rng: random.Rng) -> (Size, Size)? {
  if @way_back(guest) is some(swap) and rng.below(4) == 0 { return swap }
  place = @walk.place_of(guest)
  match rng.below(10) {
    0..=1 => (place, try rng.choice(@loose))
    2..=6 => @meeting(guest, edit rng)
    7 => (@walk.swapper.table_of[place].any_place(edit rng), rng.below(@walk.swapper.table_of.size))
    else => none
  }
}

fn Repair.try_step(edit self, guest: Size, edit rng: random.Rng) -> Bool {
  (from, to) =
    @choose_swap(guest, edit rng) else return @walk.swapper.try_random_swap(guest, edit rng)
  if rng.below(5) == 0 { return @walk.swapper.try_swap_rows(from, to, edit rng) }
  @walk.swapper.try_swap(from, to, edit rng)
}

// A step that's kept involves the guests that it affects.
fn Repair.weigh(edit self, should_keep: fn(Standing, Standing) -> Bool) {
  if not @walk.weigh(should_keep) { return }
  for at in 0..@walk.swapper.swaps.size {
    (a, b) = @walk.swapper.swaps[at]
    @involve_around(a)
    @involve_around(b)
  }
}

fn Repair.step(edit self, edit rng: random.Rng, should_keep: fn(Standing, Standing) -> Bool) {
  guest = @next_guest(edit rng) else return
  if @try_step(guest, edit rng) { @weigh(should_keep) }
}

// Cools from `hot` to `cold`, and spends the last sixth of the steps on the exact order.
fn Repair.anneal(
  edit self,
  steps: Int,
  hot: F64,
  cold: F64,
  edit rng: random.Rng,
  added_cost: fn(Standing, Standing) -> F64,
) {
  warm_steps = steps - steps / 6
  cooling = (cold / hot).pow(1.0 / F64(warm_steps))
  var temperature = hot
  for _ in 0..warm_steps {
    luck = rng.float()
    @step(edit rng, (before, after) => luck < (-added_cost(before, after) / temperature).exp())
    temperature *= cooling
  }

  goal = @walk.goal
  for _ in warm_steps..steps {
    @step(edit rng, (before, after) => not goal.prefers(before, after))
  }
}

// Takes one step with this guest, whatever it costs.
fn Repair.kick(edit self, guest: Size, edit rng: random.Rng) {
  for _ in 0..10 {
    if @try_step(guest, edit rng) { return @weigh((_, _) => true) }
  }
}

// Sends some of those who are involved back to their old places, whatever it costs.
fn Repair.unwind(edit self, edit rng: random.Rng) {
  for _ in 0..rng.below(24) {
    ways_back = @involved.filter_map(guest => @way_back(guest))
    (from, to) = rng.choice(ways_back) else return
    if @walk.swapper.try_swap(from, to, edit rng) { @weigh((_, _) => true) }
  }
}

// Helping one guest may leave out a second, and so on along a chain that ends well. This follows
// such chains, with little regard for how many guests move, up to a limit.
fn Repair.follow_chains(edit self, steps: Int, most_moved: Int, edit rng: random.Rng) {
  prices = Prices { ..Prices.draw(edit rng), left_out: 100.0 }
  @looks = 16
  @anneal(steps, 10.0, 10.0, edit rng, (before, after) => {
    if after.moved > most_moved { F64.infinity() } else { prices.added_cost(before, after) }
  })
}

// Returns the number of steps that it has used, or none if there's nothing to improve.
fn Repair.attempt(edit self, edit rng: random.Rng) -> Int? {
  var guests = @guests_where(guest => @is_unsettled(guest))
  if guests.any(guest => @is_in_trouble(guest)) and rng.below(3) == 0 {
    guests = guests.filter(guest => @is_in_trouble(guest))
  }

  first = try rng.choice(guests)
  @begin_with([first])

  // At the limit, one guest can move only if another goes back.
  if @walk.goal is :best_within(_) and rng.below(2) == 0 {
    for guest in @guests_where(guest => @is_away(guest)) { _ = @involved.push_unique(guest) }
  }

  steps = attempt_length(edit rng)
  is_chain = rng.below(4) == 0
  if is_chain {
    reach = if @walk.goal is :best_within(max_moves) {
      max_moves + 2
    } else {
      @walk.tally.homes.size
    }

    most_moved = if @is_in_trouble(first) { reach } else { @walk.best.standing.moved + 1 }
    @unwind(edit rng)
    @follow_chains(steps, most_moved, edit rng)
  } else {
    @kick(first, edit rng)
  }

  prices = Prices.draw(edit rng)
  hot = between(1.0, 5.0, edit rng)
  goal = @walk.goal
  price_of_excess = prices.draw_for_excess(goal, edit rng)
  @anneal(steps, hot, 0.1, edit rng, (before, after) => {
    prices.added_cost(before, after)
      + F64(goal.excess(after) - goal.excess(before)) * price_of_excess
  })

  if is_chain { 2 * steps } else { steps }
}

// Goes on from any seating that's nearly as good as the best, since a better one may be out of one
// attempt's reach.
fn Repair.wander(edit self, steps: Int, edit rng: random.Rng) {
  var used = 0, base = copy @walk.best.floor
  while used < steps {
    best_before = @walk.best.standing
    used += @attempt(edit rng) else break
    if @walk.tally.standing.harms() == @walk.best.standing.harms()
        and @walk.tally.standing.moved <= @walk.best.standing.moved + 1 {
      base = @walk.swapper.floor
    } else {
      if @walk.best.standing != best_before or rng.below(100) == 0 { base = @walk.best.floor }
      @walk.go_back_to(base)
    }
  }

  @walk.go_back_to_best()
}

// Begins each attempt at the best seating.
fn Repair.refine(edit self, steps: Int, edit rng: random.Rng) {
  var used = 0
  while used < steps {
    used += @attempt(edit rng) else break
    @walk.go_back_to_best()
  }
}

// Those who are away anyway may as well have good company, and they have to find it together.
fn Repair.mingle(edit self, steps_per_guest: Int, edit rng: random.Rng) {
  @begin_with(@guests_where(guest => @is_away(guest)))
  steps = steps_per_guest * @involved.size
  @anneal(steps, company_costs[1], company_costs[6], edit rng, (before, after) => {
    is_worse = (after.harms(), after.moved, after.changed_table)
      > (before.harms(), before.moved, before.changed_table)
    if is_worse { F64.infinity() } else { company_lost(before, after) }
  })

  @walk.go_back_to_best()
}

// Returns the best seating that it passes through.
pub fn repair(
  plan: Plan,
  acoustics: Acoustics,
  steps: Int,
  edit rng: random.Rng,
  goal: Goal = :best_plan,
) -> Floor {
  var work = Repair(plan, acoustics, goal)
  work.wander(steps * 4 / 5, edit rng)
  work.mingle(steps / plan.places.size / 2, edit rng)
  work.refine(steps / 5, edit rng)
  work.walk.best.floor
}

// Returns the seating that moves the fewest guests, of those that it passes through. It gives no
// thought to who is left out, which would only lead it away.
pub fn move_fewer(plan: Plan, acoustics: Acoustics, steps: Int, edit rng: random.Rng) -> Floor {
  var work = Repair(plan, acoustics, :best_within(0)), used = 0, base = Floor.of(plan)
  work.minds_trouble = false
  while used < steps {
    first = rng.choice(work.guests_where(guest => work.is_away(guest))) else break
    work.begin_with([first])
    work.kick(first, edit rng)

    length = attempt_length(edit rng)
    hot = between(0.3, 1.5, edit rng)
    work.anneal(length, hot, 0.2, edit rng, (before, after) => F64(after.moved - before.moved))
    used += length
    if work.walk.tally.standing.moved <= work.walk.best.standing.moved + 1 {
      base = work.walk.swapper.floor
    } else {
      work.walk.go_back_to(base)
    }
  }

  work.walk.best.floor
}
