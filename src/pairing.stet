// Finds pairs of neighboring places for all the couples at once, or shows that there are none.
//
// Taking the first free pair for each couple won't do. It can strand single chairs, or use up the
// wheelchair spaces. But what's left for other couples depends only on how many pairs have two
// wheelchair spaces, how many have one and how many have none. So this goes around the room once,
// and for each of the first two counts it keeps the choice that has the most pairs.
import ./room { Place, Table }

pub data Pair { first: Place, second: Place }

pub fn Pair.spaces(self) -> Int { Int(@first.fits_wheelchair) + Int(@second.fits_wheelchair) }

pub data Needs {
  couples: Int,
  with_one_wheelchair: Int,
  with_two_wheelchairs: Int,
  spaces_for_couples: Int,  // the wheelchair spaces that guests on their own don't need
}

// How many of the chosen pairs have one wheelchair space, and how many have two.
data Counts { one_space: Int = 0, two_spaces: Int = 0 }

// A list of pairs. Choices that begin alike share their beginning.
type Chain = empty | link(Pair, Frozen<Chain>)
data Choice { size: Int, pairs: Frozen<Chain> }
type Choices = Map<Counts, Choice>

fn Counts.adding(self, pair: Pair) -> Counts {
  Counts {
    one_space: @one_space + Int(pair.spaces() == 1),
    two_spaces: @two_spaces + Int(pair.spaces() == 2),
  }
}

fn Needs.allow(self, counts: Counts) -> Bool {
  counts.one_space + counts.two_spaces <= @couples
    and counts.one_space + 2 * counts.two_spaces <= @spaces_for_couples
}

// A couple with one wheelchair can also use a pair that has two spaces.
fn Needs.are_met_by(self, counts: Counts, choice: Choice) -> Bool {
  choice.size >= @couples
    and counts.two_spaces >= @with_two_wheelchairs
    and counts.one_space + counts.two_spaces >= @with_one_wheelchair + @with_two_wheelchairs
}

fn keep_larger(edit choices: Choices, take others: Choices) {
  for counts, choice in others {
    if choices.get(counts) is some(kept) and kept.size >= choice.size { continue }
    choices[counts] = choice
  }
}

// Adds the pair to each choice that can take it.
fn with_pair(choices: Choices, pair: Pair, needs: Needs) -> Choices {
  var longer = Choices()
  if not pair.first.is_beside(pair.second) { return longer }
  for counts, choice in choices {
    if needs.allow(counts.adding(pair)) {
      pairs = Frozen.of(Chain.link(pair, choice.pairs))
      longer[counts.adding(pair)] = Choice { size: choice.size + 1, pairs }
    }
  }

  longer
}

// Each place is either left alone, or paired with the one before it.
fn along_row(choices: Choices, row: [Place], needs: Needs) -> Choices {
  var with_previous_free = copy choices, best = copy choices
  for at in 1..row.size {
    paired = with_pair(with_previous_free, Pair { first: row[at - 1], second: row[at] }, needs)
    with_previous_free = best
    keep_larger(edit best, paired)
  }

  best
}

// At a round table, the last place may also be paired with the first.
fn around_table(choices: Choices, places: [Place], needs: Needs) -> Choices {
  var best = along_row(choices, places, needs)
  if places.size > 2 {
    last = places.size - 1
    closed = with_pair(choices, Pair { first: places[last], second: places[0] }, needs)
    keep_larger(edit best, along_row(closed, places[1..last], needs))
  }

  best
}

fn Choice.list(self) -> List<Pair> {
  var pairs = List<Pair>(), rest = @pairs
  while rest is :link(pair, earlier) {
    pairs.push(pair)
    rest = earlier
  }

  pairs
}

// Returns a pair for each couple, in order from the most wheelchair spaces to the fewest.
pub fn find_pairs(tables: [Table], needs: Needs) -> List<Pair>? {
  var choices = Choices()
  choices[Counts {}] = Choice { size: 0, pairs: Frozen.of(Chain.empty) }
  for each_table in tables { choices = around_table(choices, each_table.places, needs) }
  for counts, choice in choices {
    if needs.are_met_by(counts, choice) {
      return choice.list().sorted_by(pair => -pair.spaces()).first_items(needs.couples)
    }
  }

  none
}
