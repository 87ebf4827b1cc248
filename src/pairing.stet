// Finds pairs of neighboring places for all the couples at once, or shows that there are none.
//
// Taking the first free pair for each couple won't do. It can strand single chairs, or use up the
// wheelchair spaces. But what's left for other couples depends only on how many pairs have two
// wheelchair spaces, how many have one and how many have none. So this goes around the room once,
// and for each of the first two counts it keeps the choice that has the most pairs.
import ./luncheon { is_laid_out, places_match_tables }
import ./room { Place, Table }

part proofs/pairing

pub data Pair { first: Place, second: Place }

pub fn Pair.spaces(self) -> Int { Int(@first.fits_wheelchair) + Int(@second.fits_wheelchair) }

pub data Needs {
  couples: Int,
  with_one_wheelchair: Int,
  with_two_wheelchairs: Int,
  spaces_for_couples: Int,  // the wheelchair spaces that guests on their own don't need
}

pub spec fn with_spaces(pairs: [Pair], spaces: Int) -> Int {
  pairs.count(pair => pair.spaces() == spaces)
}

// Both places are this table's, and the second comes next after the first, clockwise.
pub spec fn lies_at(pair: Pair, places: [Place]) -> Bool {
  number = pair.second.number
  number <= places.size
    and pair.second == places[number - 1]
    and if number == 1 {
      places.size > 2 and pair.first == places[places.size - 1]
    } else {
      pair.first == places[number - 2]
    }
}

pub spec fn lie_in(pairs: [Pair], tables: [Table]) -> Bool {
  every pair in pairs {
    pair.second.table_index < tables.size and lies_at(pair, tables[pair.second.table_index].places)
  }
}

// No pair ends at a place that another one uses.
pub spec fn are_apart(pairs: [Pair]) -> Bool {
  every a, one in pairs {
    every b, other in pairs {
      not one.second.is_same_as(other.first) and (a == b or not one.second.is_same_as(other.second))
    }
  }
}

// Any pairs at all, which the search may never have looked at.
pub spec data Way { pairs: List<Pair> }

pub spec fn is_allowed(pairs: [Pair], needs: Needs) -> Bool {
  pairs.size == needs.couples
    and are_apart(pairs)
    and (every pair in pairs { pair.first.is_beside(pair.second) })
    and with_spaces(pairs, 1) + 2 * with_spaces(pairs, 2) <= needs.spaces_for_couples
}

pub spec fn seats_the_couples(way: Way, tables: [Table], needs: Needs) -> Bool {
  lie_in(way.pairs, tables)
    and is_allowed(way.pairs, needs)
    and with_spaces(way.pairs, 2) >= needs.with_two_wheelchairs
    and with_spaces(way.pairs, 1) + with_spaces(way.pairs, 2)
      >= needs.with_one_wheelchair + needs.with_two_wheelchairs
}

// How many of the chosen pairs have one wheelchair space, and how many have two.
data Counts { one_space: Int = 0, two_spaces: Int = 0 }

// A list of pairs. Choices that begin alike share their beginning.
type Chain = empty | link(Pair, Frozen<Chain>)
data Choice { size: Int, pairs: Frozen<Chain> }
type Choices = Map<Counts, Choice>

fn Counts.adding(self, pair: Pair) -> Counts {
  Counts {
    one_space: @one_space + Int(pair.spaces() == 1),
    two_spaces: @two_spaces + Int(pair.spaces() == 2),
  }
}

fn Needs.allow(self, counts: Counts) -> Bool {
  counts.one_space + counts.two_spaces <= @couples
    and counts.one_space + 2 * counts.two_spaces <= @spaces_for_couples
}

// A couple with one wheelchair can also use a pair that has two spaces.
fn Needs.are_met_by(self, counts: Counts, choice: Choice) -> Bool {
  choice.size >= @couples
    and counts.two_spaces >= @with_two_wheelchairs
    and counts.one_space + counts.two_spaces >= @with_one_wheelchair + @with_two_wheelchairs
}

fn keep_larger(edit choices: Choices, others: Choices) {
  claim covers(choices, old choices) and covers(choices, others)

  for counts, choice in others {
    if choices.get(counts) is some(kept) and kept.size >= choice.size { continue }
    choices[counts] = choice
  }
}

// Adds the pair to each choice that can take it.
fn with_pair(choices: Choices, pair: Pair, needs: Needs) -> Choices {
  claim extends(result, choices, pair, needs)

  var longer = Choices()
  if not pair.first.is_beside(pair.second) { return longer }
  for counts, choice in choices {
    if needs.allow(counts.adding(pair)) {
      pairs = Frozen.of(Chain.link(pair, choice.pairs))
      longer[counts.adding(pair)] = Choice { size: choice.size + 1, pairs }
    }
  }

  longer
}

// Each place is either left alone, or paired with the one before it.
fn along_row(choices: Choices, row: [Place], needs: Needs) -> Choices {
  claim keeps_up_along(choices, result, row, row.size, needs)

  var with_previous_free = copy choices, best = copy choices
  for at in 1..row.size {
    // `best` does as well as any way to pair the places before this one.
    invariant keeps_up_along(choices, best, row, at, needs)

    // `with_previous_free` does as well as any that leaves the last of them free.
    invariant keeps_up_if_free(choices, with_previous_free, row, at, needs)

    spec free_before = with_previous_free
    paired = with_pair(with_previous_free, Pair { first: row[at - 1], second: row[at] }, needs)
    with_previous_free = best
    keep_larger(edit best, paired)
    proof next_place(choices, free_before, with_previous_free, paired, best, row, at, needs)
  }

  best
}

// At a round table, the last place may also be paired with the first.
fn around_table(choices: Choices, places: [Place], needs: Needs) -> Choices {
  claim keeps_up_around(choices, result, places, needs)

  var best = along_row(choices, places, needs)
  spec open = best
  if places.size > 2 {
    last = places.size - 1
    closed = with_pair(choices, Pair { first: places[last], second: places[0] }, needs)
    between = along_row(closed, places[1..last], needs)
    keep_larger(edit best, between)
    proof large_table(choices, open, closed, between, best, places, needs)
  }

  best
}

fn Choice.list(self) -> List<Pair> {
  var pairs = List<Pair>(), rest = @pairs
  while rest is :link(pair, earlier) {
    pairs.push(pair)
    rest = earlier
  }

  pairs
}

// Returns a pair for each couple, in order from the most wheelchair spaces to the fewest.
pub fn find_pairs(tables: [Table], needs: Needs) -> List<Pair>? {
  proved require places_match_tables(tables)

  claim if result is none {
    every way: Way { not seats_the_couples(way, tables, needs) }
  }

  var choices = Choices()
  choices[Counts {}] = Choice { size: 0, pairs: Frozen.of(Chain.empty) }
  for index, each_table in tables {
    // `choices` does as well as any way to pair the places of the earlier tables.
    invariant keeps_up_in_room(choices, tables, index, needs)

    spec before = choices
    choices = around_table(choices, each_table.places, needs)
    proof next_table(before, choices, tables, index, needs)
  }

  proof end_of_room(choices, tables, needs)
  for counts, choice in choices {
    if needs.are_met_by(counts, choice) {
      return choice.list().sorted_by(pair => -pair.spaces()).first_items(needs.couples)
    }
  }

  none
}
