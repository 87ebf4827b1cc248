// What every random search does with a step: count it, remember the best seating, and maybe undo
// it.
import ./fairness { Standing }
import ./floor { Floor, homes_in }
import ./plan { Plan }
import ./swaps { Swapper }
import ./tally { Acoustics, Tally }

// What a search is looking for. It may pass a limit on moves on the way.
pub type Goal = best_plan | best_within(max_moves: Size) | fewest_moves

// Whether the search tries to help guests who are left out or at a silent table.
pub fn Goal.minds_trouble(self) -> Bool { self is not :fewest_moves }

// Returns how many more guests have moved than the goal aims for.
pub fn Goal.excess(self, standing: Standing) -> Int {
  match self {
    :best_plan => 0
    :best_within(max_moves) => max(standing.moved - max_moves, 0)
    :fewest_moves => standing.moved
  }
}

// Whichever has less excess is better, and the usual order settles a tie.
pub fn Goal.prefers(self, one: Standing, other: Standing) -> Bool {
  if @excess(one) != @excess(other) { return @excess(one) < @excess(other) }
  one.is_better_than(other)
}

pub data Found { floor: Floor, standing: Standing }

// A seating that's being changed, and the best one that it has passed through. Call `weigh` after
// each step that the swapper takes, since that's what keeps the tally up to date.
pub type Walk {
  pub readonly goal: Goal,
  pub swapper: Swapper,
  pub readonly tally: Tally,
  pub readonly best: Found,
}

pub fn Walk.new(plan: Plan, acoustics: Acoustics, floor: Floor, goal: Goal = :best_plan) -> Walk {
  from plan, acoustics

  tally = Tally.of(acoustics, homes_in(plan.luncheon), floor)
  best = Found { floor, standing: tally.standing }
  Walk { goal, swapper: Swapper(plan.luncheon, floor), tally, best }
}

pub fn Walk.place_of(self, guest: Size) -> Size { @swapper.floor.place_of[guest] }

// Counts the step that was just taken, and keeps it or takes it back. `should_keep` is given the
// standings before and after. Returns whether the step was kept.
pub fn Walk.weigh(edit self, should_keep: fn(Standing, Standing) -> Bool) -> Bool {
  before = @tally.standing
  for (a, b) in @swapper.swaps { @tally.swap(a, b) }
  if @goal.prefers(@tally.standing, @best.standing) {
    @best = Found { floor: @swapper.floor, standing: @tally.standing }
  }

  if should_keep(before, @tally.standing) { return true }
  for (a, b) in reverse @swapper.swaps { @tally.swap(a, b) }
  @swapper.undo()
  false
}

// Returns to a seating that it has passed through.
pub fn Walk.go_back_to(edit self, floor: Floor) {
  @swapper.change_to(floor)
  for (a, b) in @swapper.swaps { @tally.swap(a, b) }
}

pub fn Walk.go_back_to_best(edit self) { @go_back_to(copy @best.floor) }
