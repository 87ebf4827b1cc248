// What makes one seating better than another.
//
// A guest's company is the number of people that they can talk with, and a friend counts twice.
import ./conversation { Guest }

part proofs/fairness

// At most 11 places are in reach of one, at a long table, and each may hold a friend.
pub const max_company = 22

// Returns what `other`, who is at `other_index` in the guest list, adds to this guest's company
// when each can hear the other.
pub fn company_from(guest: Guest, other: Guest, other_index: Size) -> u8 {
  claim (result > 0) == any language in guest.languages { other.languages.has(language) }
  claim if result > 0 { result == 1 + Int(guest.friends.has(other_index)) }

  if not guest.shares_language_with(other) { return 0 }
  if guest.friends.has(other_index) { 2 } else { 1 }
}

pub data Standing {
  guests_with: [Int; max_company + 1] = [0; max_company + 1],  // indexed by company
  sitting_alone: Int = 0,  // guests who have a table to themselves
}

// The better seating leaves fewer guests out. If that's a tie, it has fewer at a table by
// themselves, then fewer with a company of 1, then fewer with 2, and so on.
pub fn Standing.is_better_than(self, other: Standing) -> Bool {
  // No gain for the others makes up for one more guest left out.
  claim if @guests_with[0] > other.guests_with[0] { not result }
  claim if @guests_with[0] < other.guests_with[0] { result }

  claim if @guests_with[0] == other.guests_with[0] and @sitting_alone != other.sitting_alone {
    result == (@sitting_alone < other.sitting_alone)
  }

  // Otherwise it's settled at the least company that they have different numbers of guests with.
  claim if @sitting_alone == other.sitting_alone {
    result == any company in 0..=max_company {
      @guests_with[company] < other.guests_with[company]
        and every less in 0..company { @guests_with[less] == other.guests_with[less] }
    }
  }

  if @guests_with[0] != other.guests_with[0] { return @guests_with[0] < other.guests_with[0] }
  if @sitting_alone != other.sitting_alone { return @sitting_alone < other.sitting_alone }
  @guests_with[1..] < other.guests_with[1..]
}
