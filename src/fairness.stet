// What makes one seating better than another.
//
// A guest's company is the number of people that they can talk with, and a friend counts twice.
import ./conversation { Guest }
import ./plan { Plan }

part proofs/fairness

// At most 11 places are in reach of one, at a long table, and each may hold a friend.
pub const max_company = 22

// What `other` adds to this guest's company in a plan.
pub spec fn worth(plan: Plan, guest: Int, other: Int) -> Int {
  if not (0 <= guest < plan.places.size and 0 <= other < plan.places.size) { return 0 }
  if not plan.can_talk(guest, other) { return 0 }
  if plan.luncheon.guests[guest].friends.has(other) { 2 } else { 1 }
}

pub spec fn company(plan: Plan, guest: Int) -> Int {
  range_list(0, plan.places.size).sum(other => worth(plan, guest, other))
}

pub spec fn sits_alone(plan: Plan, guest: Int) -> Bool {
  own = plan.places.get(guest) else return false
  every other, place in plan.places { other == guest or place.table_index != own.table_index }
}

// Nobody at this guest's table can talk with anyone.
pub spec fn is_at_silent_table(plan: Plan, guest: Int) -> Bool {
  own = plan.places.get(guest) else return false
  every other, place in plan.places {
    place.table_index != own.table_index or company(plan, other) == 0
  }
}

// Returns what `other`, who is at `other_index` in the guest list, adds to this guest's company
// when each can hear the other.
pub fn company_from(guest: Guest, other: Guest, other_index: Size) -> u8 {
  claim (result > 0) == any own in guest.languages {
    any theirs in other.languages { own.key == theirs.key }
  }

  claim if result > 0 { result == 1 + Int(guest.friends.has(other_index)) }

  if not guest.shares_language_with(other) { return 0 }
  if guest.friends.has(other_index) { 2 } else { 1 }
}

fn company_in(plan: Plan, guest: Size) -> Int {
  require guest < plan.places.size

  claim result == company(plan, guest)

  guests = plan.luncheon.guests
  var total = 0
  for other in 0..plan.places.size {
    if plan.can_talk(guest, other) { total += company_from(guests[guest], guests[other], other) }
  }

  total
}

pub data Standing {
  guests_with: [Int; max_company + 1] = [0; max_company + 1],  // indexed by company
  sitting_alone: Int = 0,  // guests who have a table to themselves
  at_silent_tables: Int = 0,  // guests at tables where nobody can talk with anyone
  moved: Int = 0,  // guests who don't have their place in the old plan
  changed_table: Int = 0,  // those of them who are at another table
}

// These are what a guest may be moved to prevent.
pub fn Standing.harms(self) -> (Int, Int, Int) {
  (@guests_with[0], @sitting_alone, @at_silent_tables)
}

pub spec fn Standing.describes(self, plan: Plan) -> Bool {
  everyone = range_list(0, plan.places.size)
  @sitting_alone == everyone.count(guest => sits_alone(plan, guest))
    and @at_silent_tables == everyone.count(guest => is_at_silent_table(plan, guest))
    and @moved == everyone.count(guest => plan.has_moved(guest))
    and @changed_table == everyone.count(guest => plan.has_changed_table(guest))
    and (every guest in 0..plan.places.size { company(plan, guest) <= max_company })
    and every amount in 0..=max_company {
      @guests_with[amount] == everyone.count(guest => company(plan, guest) == amount)
    }
}

// Counts from scratch, by the same rule for talking that the printed plan uses.
pub fn Standing.of(plan: Plan) -> Standing {
  claim result.describes(plan)

  companies = List.filled_by(plan.places.size, guest => company_in(plan, guest))
  var standing = Standing {}
  for at, own in plan.places {
    // Each count is right for the guests before this one.
    invariant every amount in 0..=max_company {
      standing.guests_with[amount]
        == range_list(0, at).count(guest => company(plan, guest) == amount)
    }

    invariant standing.sitting_alone == range_list(0, at).count(guest => sits_alone(plan, guest))
    invariant standing.at_silent_tables
      == range_list(0, at).count(guest => is_at_silent_table(plan, guest))

    invariant standing.moved == range_list(0, at).count(guest => plan.has_moved(guest))
    invariant standing.changed_table
      == range_list(0, at).count(guest => plan.has_changed_table(guest))

    standing.guests_with[companies[at]] += 1
    is_alone = every other, place in plan.places {
      other == at or place.table_index != own.table_index
    }

    if is_alone { standing.sitting_alone += 1 }

    is_silent = every other, place in plan.places {
      place.table_index != own.table_index or companies[other] == 0
    }

    if is_silent { standing.at_silent_tables += 1 }
    if plan.has_moved(at) { standing.moved += 1 }
    if plan.has_changed_table(at) { standing.changed_table += 1 }
  }

  standing
}

// The better seating leaves fewer guests out. If that's a tie, it has fewer at a table by
// themselves, then fewer at silent tables, then fewer moved, then fewer moved to another table,
// then fewer with a company of 1, then with 2, and so on.
pub fn Standing.is_better_than(self, other: Standing) -> Bool {
  // No gain for the others makes up for one more guest left out.
  claim if @guests_with[0] > other.guests_with[0] { not result }
  claim if @guests_with[0] < other.guests_with[0] { result }

  claim if @guests_with[0] == other.guests_with[0] and @sitting_alone != other.sitting_alone {
    result == (@sitting_alone < other.sitting_alone)
  }

  // No company for the others makes up for one more guest at a silent table.
  claim if @guests_with[0] == other.guests_with[0]
      and @sitting_alone == other.sitting_alone
      and @at_silent_tables != other.at_silent_tables {
    result == (@at_silent_tables < other.at_silent_tables)
  }

  // Nor does it make up for one more guest moved, or for one more moved to another table.
  claim if @harms() == other.harms() and @moved != other.moved { result == (@moved < other.moved) }
  claim if @harms() == other.harms()
      and @moved == other.moved
      and @changed_table != other.changed_table {
    result == (@changed_table < other.changed_table)
  }

  // Otherwise it's settled at the least company that they have different numbers of guests with.
  claim if @sitting_alone == other.sitting_alone
      and @at_silent_tables == other.at_silent_tables
      and @moved == other.moved
      and @changed_table == other.changed_table {
    result == any amount in 0..=max_company {
      @guests_with[amount] < other.guests_with[amount]
        and every less in 0..amount { @guests_with[less] == other.guests_with[less] }
    }
  }

  if @guests_with[0] != other.guests_with[0] { return @guests_with[0] < other.guests_with[0] }
  if @sitting_alone != other.sitting_alone { return @sitting_alone < other.sitting_alone }
  if @at_silent_tables != other.at_silent_tables {
    return @at_silent_tables < other.at_silent_tables
  }

  if @moved != other.moved { return @moved < other.moved }
  if @changed_table != other.changed_table { return @changed_table < other.changed_table }
  @guests_with[1..] < other.guests_with[1..]
}

// Each plan is counted afresh, so that no slip in a search's own counts can make a worse plan win.
// A tie goes to the earlier one.
pub fn best_of(start: Plan, proposed: [Plan]) -> Plan {
  claim result == start or proposed.has(result)
  claim not Standing.of(start).is_better_than(Standing.of(result))
  claim every other in proposed { not Standing.of(other).is_better_than(Standing.of(result)) }

  var best = copy start
  for other in proposed {
    if Standing.of(other).is_better_than(Standing.of(best)) { best = other }
  }

  best
}
