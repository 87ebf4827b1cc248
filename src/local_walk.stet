// A walk that stays near the old plan, for the searches in repair.stet and fewest_moves.stet.
//
// Heating the whole room, as a fresh search does, would lose the old plan. So those searches make
// thousands of short attempts. Each begins with one guest who is away from their old place or in
// trouble, and then anneals just the guests that this involves. The numbers here were tuned on
// rooms of 40 to 120 guests.
import random
import ./fairness { Standing }
import ./floor { Floor }
import ./plan { Plan }
import ./tally { Acoustics }
import ./walk { Goal, Walk }

// Each doubling is as likely as the next.
pub fn between(low: F64, high: F64, edit rng: random.Rng) -> F64 {
  low * (high / low).pow(rng.float())
}

pub fn attempt_length(edit rng: random.Rng) -> Int {
  between(36.0, 1200.0, edit rng).to_int() else panic("it's in that range")
}

pub type LocalWalk {
  pub walk: Walk,
  shares_language: List<Bool>,  // for each guest, with anyone
  pub readonly involved: List<Size> = [],  // the guests that this attempt may take a step with
  loose: List<Size> = [],  // the places where nobody was in their old place, as it began
  looks: Int = 1,  // how many times this attempt looks for a guest in trouble, before each step
}

pub fn LocalWalk.new(plan: Plan, acoustics: Acoustics, goal: Goal) -> LocalWalk {
  from plan, acoustics

  shares_language = List.filled_by(plan.places.size, guest => plan.luncheon.has_speaker_for(guest))
  LocalWalk { walk: Walk(plan, acoustics, Floor.of(plan), goal), shares_language }
}

// Whether this guest is left out or at a silent table, and another seating might help.
pub fn LocalWalk.is_in_trouble(self, guest: Size) -> Bool {
  @walk.goal.minds_trouble()
    and @walk.tally.company[guest] == 0
    and (@shares_language[guest] or @walk.tally.is_silent_at(@walk.place_of(guest)))
}

// A new guest is always away.
fn LocalWalk.is_away(self, guest: Size) -> Bool {
  @walk.tally.homes[guest]?.place != @walk.place_of(guest)
}

pub fn LocalWalk.is_unsettled(self, guest: Size) -> Bool {
  @is_away(guest) or @is_in_trouble(guest)
}

pub fn LocalWalk.guest_count(self) -> Size { @walk.swapper.floor.place_of.size }

pub fn LocalWalk.guests_where(self, test: fn(Size) -> Bool) -> List<Size> {
  List.filled_by(@guest_count(), guest => Size(guest)).filter(test)
}

pub fn LocalWalk.guests_away(self) -> List<Size> { @guests_where(guest => @is_away(guest)) }

// Begins an attempt, which involves just these guests so far.
pub fn LocalWalk.begin_with(edit self, take guests: List<Size>) {
  @involved = guests
  @looks = 1
  @loose.clear()
  for place, occupant in @walk.swapper.floor.guest_at {
    if occupant is not some(guest) or @is_away(guest) { @loose.push(place) }
  }
}

pub fn LocalWalk.involve(edit self, guest: Size) { _ = @involved.push_unique(guest) }

// For the rest of this attempt, nearly every step is with a guest in trouble, if there is one.
pub fn LocalWalk.favor_trouble(edit self) { @looks = 16 }

// Involves whoever has come to this place, and anyone who is now in trouble at its table.
fn LocalWalk.involve_around(edit self, place: Size) {
  span = @walk.swapper.table_of[place]
  for near in span.start..span.start + span.size {
    guest = @walk.swapper.floor.guest_at[near] else continue
    if near == place or @is_in_trouble(guest) { @involve(guest) }
  }
}

// Picks one of those who are involved, and favors the ones in trouble. Returns none once they have
// all settled.
fn LocalWalk.next_guest(edit self, edit rng: random.Rng) -> Size? {
  while not @involved.is_empty() {
    at = rng.below(@involved.size)
    if @is_unsettled(@involved[at]) {
      for _ in 0..@looks {
        other = @involved[rng.below(@involved.size)]
        if @is_in_trouble(other) { return other }
      }

      return @involved[at]
    }

    _ = @involved.swap_remove(at)
  }

  none
}

// Returns the swap that takes this guest back to their old place, if they've left it and it's
// there.
fn LocalWalk.way_back(self, guest: Size) -> (Size, Size)? {
  if @is_away(guest) { (@walk.place_of(guest), try @walk.tally.homes[guest]?.place) } else { none }
}

// Returns a swap that may put this guest in earshot of someone who speaks their language.
fn LocalWalk.meeting(self, guest: Size, edit rng: random.Rng) -> (Size, Size)? {
  for _ in 0..4 {
    other = try @walk.swapper.any_speaker(guest, edit rng)
    if other == guest { continue }

    is_joined = @is_in_trouble(guest) and rng.below(2) == 0
    (visitor, host) = if is_joined { (other, guest) } else { (guest, other) }
    in_earshot = try @walk.tally.place_in_earshot(visitor, @walk.place_of(host), edit rng)
    return (@walk.place_of(visitor), in_earshot)
  }

  none
}

// Returns a swap that's likely to help, or none to leave it to a fresh search's kind of step.
fn LocalWalk.choose_swap(self, guest: Size, edit rng: random.Rng) -> (Size, Size)? {
  if @way_back(guest) is some(swap) and rng.below(4) == 0 { return swap }
  place = @walk.place_of(guest)
  match rng.below(10) {
    0..=1 => (place, try rng.choice(@loose))
    2..=6 => @meeting(guest, edit rng)
    7 => (@walk.swapper.table_of[place].any_place(edit rng), rng.below(@walk.swapper.table_of.size))
    else => none
  }
}

fn LocalWalk.try_step(edit self, guest: Size, edit rng: random.Rng) -> Bool {
  (from, to) =
    @choose_swap(guest, edit rng) else return @walk.swapper.try_random_swap(guest, edit rng)
  if rng.below(5) == 0 { return @walk.swapper.try_swap_rows(from, to, edit rng) }
  @walk.swapper.try_swap(from, to, edit rng)
}

// A step that's kept involves the guests that it affects.
fn LocalWalk.weigh(edit self, should_keep: fn(Standing, Standing) -> Bool) {
  if not @walk.weigh(should_keep) { return }
  for at in 0..@walk.swapper.swaps.size {
    (a, b) = @walk.swapper.swaps[at]
    @involve_around(a)
    @involve_around(b)
  }
}

fn LocalWalk.step(edit self, edit rng: random.Rng, should_keep: fn(Standing, Standing) -> Bool) {
  guest = @next_guest(edit rng) else return
  if @try_step(guest, edit rng) { @weigh(should_keep) }
}

// Cools from `hot` to `cold`, and spends the last sixth of the steps on the exact order.
pub fn LocalWalk.anneal(
  edit self,
  steps: Int,
  hot: F64,
  cold: F64,
  edit rng: random.Rng,
  added_cost: fn(Standing, Standing) -> F64,
) {
  warm_steps = steps - steps / 6
  cooling = (cold / hot).pow(1.0 / F64(warm_steps))
  var temperature = hot
  for _ in 0..warm_steps {
    luck = rng.float()
    @step(edit rng, (before, after) => luck < (-added_cost(before, after) / temperature).exp())
    temperature *= cooling
  }

  goal = @walk.goal
  for _ in warm_steps..steps {
    @step(edit rng, (before, after) => not goal.prefers(before, after))
  }
}

// Takes one step with this guest, whatever it costs.
pub fn LocalWalk.kick(edit self, guest: Size, edit rng: random.Rng) {
  for _ in 0..10 {
    if @try_step(guest, edit rng) { return @weigh((_, _) => true) }
  }
}

// Sends some of those who are involved back to their old places, whatever it costs.
pub fn LocalWalk.unwind(edit self, edit rng: random.Rng) {
  for _ in 0..rng.below(24) {
    ways_back = @involved.filter_map(guest => @way_back(guest))
    (from, to) = rng.choice(ways_back) else return
    if @walk.swapper.try_swap(from, to, edit rng) { @weigh((_, _) => true) }
  }
}
