// Improves a seating that's close to the old plan.
//
// Heating the whole room, as a fresh search does, would lose the old plan. So this makes thousands
// of short attempts. Each begins with one guest who is away from their old place or in
// trouble, and then anneals just the guests that this involves. The numbers here were tuned on
// rooms of 40 to 120 guests.
import random
import ./fairness { Standing, max_company }
import ./floor { Floor, homes_in }
import ./swaps { Swapper }
import ./plan { Plan }
import ./tally { Acoustics, Tally }

// Costs and temperatures are in units of one guest moved. As in a fresh search, they only guide the
// steps.
const company_costs = List.filled_by(max_company + 1, company => 0.4 * F64(8).powi(-company))

// Each attempt draws its own prices. High ones find long chains of moves that help one guest, and
// low ones give up such a chain to look for a shorter one.
data Prices { left_out: F64, alone: F64, silence: F64, change_of_table: F64 }

// Each doubling is as likely as the next.
fn between(low: F64, high: F64, edit rng: random.Rng) -> F64 { low * (high / low).pow(rng.float()) }

fn attempt_length(edit rng: random.Rng) -> Int {
  between(36.0, 1200.0, edit rng).to_int() else panic("it's in that range")
}

fn Prices.draw(edit rng: random.Rng) -> Prices {
  left_out = between(1.5, 20.0, edit rng)
  Prices {
    left_out,
    alone: left_out * between(0.3, 1.0, edit rng),
    silence: left_out * between(0.05, 0.6, edit rng),
    change_of_table: between(0.05, 0.5, edit rng),
  }
}

fn company_lost(before: Standing, after: Standing) -> F64 {
  var cost = 0.0
  for company in 1..=max_company {
    cost += F64(after.guests_with[company] - before.guests_with[company]) * company_costs[company]
  }

  cost
}

fn Prices.added_cost(self, before: Standing, after: Standing) -> F64 {
  F64(after.guests_with[0] - before.guests_with[0]) * @left_out
    + F64(after.sitting_alone - before.sitting_alone) * @alone
    + F64(after.at_silent_tables - before.at_silent_tables) * @silence
    + F64(after.moved - before.moved)
    + F64(after.changed_table - before.changed_table) * @change_of_table
    + company_lost(before, after)
}

// The most guests that may be moved, if there's a limit. A search may pass it on the way.
data Limit { max_moves: Size? }

fn Limit.excess(self, standing: Standing) -> Int {
  max_moves = @max_moves else return 0
  max(standing.moved - max_moves, 0)
}

// Whichever is less far over the limit is better, and the usual order settles a tie.
fn Limit.prefers(self, one: Standing, other: Standing) -> Bool {
  if @excess(one) != @excess(other) { return @excess(one) < @excess(other) }
  one.is_better_than(other)
}

// The price of each move over the limit. One move may help several guests, so at a low price an
// attempt may never come back within the limit, and at a high one it can't trade one move for
// another.
fn Limit.draw_price(self, prices: Prices, edit rng: random.Rng) -> F64 {
  if @max_moves is none { 0.0 } else { prices.left_out * between(1.0, 6.0, edit rng) }
}

// A seating that's being changed, and the best one that it has passed through.
type Repair {
  limit: Limit,
  swapper: Swapper,
  tally: Tally,
  shares_language: List<Bool>,  // for each guest, with anyone
  best_floor: Floor,
  best: Standing,
  involved: List<Size> = [],  // the guests that this attempt may take a step with
  loose: List<Size> = [],  // the places where nobody was in their old place, as it began
  looks: Int = 1,  // how many times this attempt looks for a guest in trouble, before each step
  minds_trouble: Bool = true,
}

fn Repair.new(plan: Plan, acoustics: Acoustics, limit: Limit) -> Repair {
  from plan, acoustics

  floor = Floor.of(plan)
  tally = Tally.of(acoustics, homes_in(plan.luncheon), floor)
  Repair {
    limit,
    swapper: Swapper(plan.luncheon, floor),
    shares_language: List.filled_by(
      plan.places.size,
      guest => plan.luncheon.has_speaker_for(guest),
    ),
    best_floor: floor,
    best: tally.standing,
    tally,
  }
}

// Whether this guest is left out or at a silent table, and another seating might help.
fn Repair.is_in_trouble(self, guest: Size) -> Bool {
  @minds_trouble
    and @tally.company[guest] == 0
    and (@shares_language[guest] or @tally.is_silent_at(@swapper.floor.place_of[guest]))
}

// A new guest is always away.
fn Repair.is_away(self, guest: Size) -> Bool {
  @tally.homes[guest]?.place != @swapper.floor.place_of[guest]
}

fn Repair.is_unsettled(self, guest: Size) -> Bool { @is_away(guest) or @is_in_trouble(guest) }

fn Repair.guests_where(self, test: fn(Size) -> Bool) -> List<Size> {
  List.filled_by(@tally.homes.size, guest => Size(guest)).filter(test)
}

fn Repair.begin_with(edit self, take guests: List<Size>) {
  @involved = guests
  @looks = 1
  @loose.clear()
  for place, occupant in @swapper.floor.guest_at {
    if occupant is not some(guest) or @is_away(guest) { @loose.push(place) }
  }
}

// Involves whoever has come to this place, and anyone who is now in trouble at its table.
fn Repair.involve_around(edit self, place: Size) {
  span = @swapper.table_of[place]
  for near in span.start..span.start + span.size {
    guest = @swapper.floor.guest_at[near] else continue
    if near == place or @is_in_trouble(guest) { _ = @involved.push_unique(guest) }
  }
}

// Picks one of those who are involved, and favors the ones in trouble. Returns none once they have
// all settled.
fn Repair.next_guest(edit self, edit rng: random.Rng) -> Size? {
  while not @involved.is_empty() {
    at = rng.below(@involved.size)
    if @is_unsettled(@involved[at]) {
      for _ in 0..@looks {
        other = @involved[rng.below(@involved.size)]
        if @is_in_trouble(other) { return other }
      }

      return @involved[at]
    }

    _ = @involved.swap_remove(at)
  }

  none
}

// Returns the swap that takes this guest back to their old place, if they've left it and it's
// there.
fn Repair.way_back(self, guest: Size) -> (Size, Size)? {
  if @is_away(guest) {
    (@swapper.floor.place_of[guest], try @tally.homes[guest]?.place)
  } else {
    none
  }
}

// Returns a swap that may put this guest in earshot of someone who speaks their language.
fn Repair.meeting(self, guest: Size, edit rng: random.Rng) -> (Size, Size)? {
  for _ in 0..4 {
    other = try @swapper.any_speaker(guest, edit rng)
    if other == guest { continue }

    is_joined = @is_in_trouble(guest) and rng.below(2) == 0
    (visitor, host) = if is_joined { (other, guest) } else { (guest, other) }
    place_of = @swapper.floor.place_of
    return (place_of[visitor], try @tally.place_in_earshot(visitor, place_of[host], edit rng))
  }

  none
}

// Returns a swap that's likely to help, or none to leave it to a fresh search's kind of step.
fn Repair.choose_swap(self, guest: Size, edit rng: random.Rng) -> (Size, Size)? {
  if @way_back(guest) is some(swap) and rng.below(4) == 0 { return swap }
  place = @swapper.floor.place_of[guest]
  match rng.below(10) {
    0..=1 => (place, try rng.choice(@loose))
    2..=6 => @meeting(guest, edit rng)
    7 => (@swapper.table_of[place].any_place(edit rng), rng.below(@swapper.table_of.size))
    else => none
  }
}

fn Repair.try_step(edit self, guest: Size, edit rng: random.Rng) -> Bool {
  (from, to) = @choose_swap(guest, edit rng) else return @swapper.try_random_swap(guest, edit rng)
  if rng.below(5) == 0 { return @swapper.try_swap_rows(from, to, edit rng) }
  @swapper.try_swap(from, to, edit rng)
}

// Counts the step that was just made, and keeps it or takes it back. `should_keep` is given the
// standings before and after.
fn Repair.weigh(edit self, should_keep: fn(Standing, Standing) -> Bool) {
  before = @tally.standing
  for (a, b) in @swapper.swaps { @tally.swap(a, b) }
  if @limit.prefers(@tally.standing, @best) {
    (@best_floor, @best) = (@swapper.floor, @tally.standing)
  }

  if should_keep(before, @tally.standing) {
    for at in 0..@swapper.swaps.size {
      (a, b) = @swapper.swaps[at]
      @involve_around(a)
      @involve_around(b)
    }
  } else {
    for (a, b) in reverse @swapper.swaps { @tally.swap(a, b) }
    @swapper.undo()
  }
}

fn Repair.step(edit self, edit rng: random.Rng, should_keep: fn(Standing, Standing) -> Bool) {
  guest = @next_guest(edit rng) else return
  if @try_step(guest, edit rng) { @weigh(should_keep) }
}

// Cools from `hot` to `cold`, and spends the last sixth of the steps on the exact order.
fn Repair.anneal(
  edit self,
  steps: Int,
  hot: F64,
  cold: F64,
  edit rng: random.Rng,
  added_cost: fn(Standing, Standing) -> F64,
) {
  warm_steps = steps - steps / 6
  cooling = (cold / hot).pow(1.0 / F64(warm_steps))
  var temperature = hot
  for _ in 0..warm_steps {
    luck = rng.float()
    @step(edit rng, (before, after) => luck < (-added_cost(before, after) / temperature).exp())
    temperature *= cooling
  }

  limit = @limit
  for _ in warm_steps..steps {
    @step(edit rng, (before, after) => not limit.prefers(before, after))
  }
}

// Takes one step with this guest, whatever it costs.
fn Repair.kick(edit self, guest: Size, edit rng: random.Rng) {
  for _ in 0..10 {
    if @try_step(guest, edit rng) { return @weigh((_, _) => true) }
  }
}

// Sends some of those who are involved back to their old places, whatever it costs.
fn Repair.unwind(edit self, edit rng: random.Rng) {
  for _ in 0..rng.below(24) {
    ways_back = @involved.filter_map(guest => @way_back(guest))
    (from, to) = rng.choice(ways_back) else return
    if @swapper.try_swap(from, to, edit rng) { @weigh((_, _) => true) }
  }
}

// Helping one guest may leave out a second, and so on along a chain that ends well. This follows
// such chains, with little regard for how many guests move, up to a limit.
fn Repair.follow_chains(edit self, steps: Int, most_moved: Int, edit rng: random.Rng) {
  prices = Prices { ..Prices.draw(edit rng), left_out: 100.0 }
  @looks = 16
  @anneal(steps, 10.0, 10.0, edit rng, (before, after) => {
    if after.moved > most_moved { F64.infinity() } else { prices.added_cost(before, after) }
  })
}

// Returns the number of steps that it has used, or none if there's nothing to improve.
fn Repair.attempt(edit self, edit rng: random.Rng) -> Int? {
  var guests = @guests_where(guest => @is_unsettled(guest))
  if guests.any(guest => @is_in_trouble(guest)) and rng.below(3) == 0 {
    guests = guests.filter(guest => @is_in_trouble(guest))
  }

  first = try rng.choice(guests)
  @begin_with([first])

  // At the limit, one guest can move only if another goes back.
  if @limit.max_moves is not none and rng.below(2) == 0 {
    for guest in @guests_where(guest => @is_away(guest)) { _ = @involved.push_unique(guest) }
  }

  steps = attempt_length(edit rng)
  is_chain = rng.below(4) == 0
  if is_chain {
    reach = @limit.max_moves.map(max_moves => max_moves + 2) else @tally.homes.size
    most_moved = if @is_in_trouble(first) { reach } else { @best.moved + 1 }
    @unwind(edit rng)
    @follow_chains(steps, most_moved, edit rng)
  } else {
    @kick(first, edit rng)
  }

  prices = Prices.draw(edit rng)
  hot = between(1.0, 5.0, edit rng)
  limit = @limit
  price_of_excess = limit.draw_price(prices, edit rng)
  @anneal(steps, hot, 0.1, edit rng, (before, after) => {
    prices.added_cost(before, after)
      + F64(limit.excess(after) - limit.excess(before)) * price_of_excess
  })

  if is_chain { 2 * steps } else { steps }
}

fn Repair.go_back_to(edit self, floor: Floor) {
  @swapper.change_to(floor)
  for (a, b) in @swapper.swaps { @tally.swap(a, b) }
}

// Goes on from any seating that's nearly as good as the best, since a better one may be out of one
// attempt's reach.
fn Repair.wander(edit self, steps: Int, edit rng: random.Rng) {
  var used = 0, base = copy @best_floor
  while used < steps {
    best_before = @best
    used += @attempt(edit rng) else break
    if @tally.standing.harms() == @best.harms() and @tally.standing.moved <= @best.moved + 1 {
      base = @swapper.floor
    } else {
      if @best != best_before or rng.below(100) == 0 { base = @best_floor }
      @go_back_to(base)
    }
  }

  @go_back_to(@best_floor)
}

// Begins each attempt at the best seating.
fn Repair.refine(edit self, steps: Int, edit rng: random.Rng) {
  var used = 0
  while used < steps {
    used += @attempt(edit rng) else break
    @go_back_to(copy @best_floor)
  }
}

// Those who are away anyway may as well have good company, and they have to find it together.
fn Repair.mingle(edit self, steps_per_guest: Int, edit rng: random.Rng) {
  @begin_with(@guests_where(guest => @is_away(guest)))
  steps = steps_per_guest * @involved.size
  @anneal(steps, company_costs[1], company_costs[6], edit rng, (before, after) => {
    is_worse = (after.harms(), after.moved, after.changed_table)
      > (before.harms(), before.moved, before.changed_table)
    if is_worse { F64.infinity() } else { company_lost(before, after) }
  })

  @go_back_to(@best_floor)
}

// Returns the best seating that it passes through.
pub fn repair(
  plan: Plan,
  acoustics: Acoustics,
  steps: Int,
  edit rng: random.Rng,
  max_moves: Size? = none,
) -> Floor {
  var work = Repair(plan, acoustics, Limit { max_moves })
  work.wander(steps * 4 / 5, edit rng)
  work.mingle(steps / plan.places.size / 2, edit rng)
  work.refine(steps / 5, edit rng)
  work.best_floor
}

// Returns the seating that moves the fewest guests, of those that it passes through. It gives no
// thought to who is left out, which would only lead it away.
pub fn move_fewer(plan: Plan, acoustics: Acoustics, steps: Int, edit rng: random.Rng) -> Floor {
  var work = Repair(plan, acoustics, Limit { max_moves: 0 }), used = 0, base = Floor.of(plan)
  work.minds_trouble = false
  while used < steps {
    first = rng.choice(work.guests_where(guest => work.is_away(guest))) else break
    work.begin_with([first])
    work.kick(first, edit rng)

    length = attempt_length(edit rng)
    hot = between(0.3, 1.5, edit rng)
    work.anneal(length, hot, 0.2, edit rng, (before, after) => F64(after.moved - before.moved))
    used += length
    if work.tally.standing.moved <= work.best.moved + 1 {
      base = work.swapper.floor
    } else {
      work.go_back_to(base)
    }
  }

  work.best_floor
}
