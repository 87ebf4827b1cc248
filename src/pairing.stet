// Two searches for pairs of neighboring places, for all the couples at once.
//
// `find_pairs`, in this file, finds the pairs, and is proved to give up only if there are none.
// `has_pairs`, in quick_pairing.stet, just says whether there are any. It's far quicker, but is
// only tested. Both go around a table by `around_table`.
//
// Taking the first free pair for each couple won't do. It can strand single chairs, or use up the
// wheelchair spaces. But what's left for other couples depends only on how many pairs have two
// wheelchair spaces, how many have one and how many have none. So `find_pairs` goes around the room
// once, and for each of the first two counts it keeps the choice that has the most pairs.
//
// A pair with a promised place is only for that guest and their partner. Such pairs are counted
// apart, and come first: no number of others makes up for one.
import ./luncheon { Luncheon, is_laid_out }
import ./room { Place, Table }

part quick_pairing, proofs/pairing

pub data Pair { first: Place, second: Place }

pub data Needs {
  luncheon: Luncheon,
  promised_couples: Int,  // where one or both have a promised place
  couples: Int,           // all the others
  with_one_wheelchair: Int,
  with_two_wheelchairs: Int,
  spaces_for_couples: Int,  // the open wheelchair spaces that guests on their own don't need
}

// `spaces` counts a pair's wheelchair spaces that haven't been promised.
pub data Kind { is_promised: Bool, spaces: Int }

pub fn Needs.kind_of(self, pair: Pair) -> Kind {
  Kind {
    is_promised: @luncheon.promised.has(pair.first) or @luncheon.promised.has(pair.second),
    spaces: Int(@luncheon.is_open_space(pair.first)) + Int(@luncheon.is_open_space(pair.second)),
  }
}

// Whether anyone who was promised `here` has a partner who may sit `there`.
pub fn Needs.suits_promise(self, here: Place, there: Place) -> Bool {
  guest = @luncheon.promised.find(here) else return true
  @luncheon.guests[guest].partner is some(partner) and @luncheon.may_seat(partner, there)
}

pub fn Needs.can_use(self, pair: Pair) -> Bool {
  pair.first.is_beside(pair.second)
    and @suits_promise(pair.first, pair.second)
    and @suits_promise(pair.second, pair.first)
}

// Both places are this table's, and the second comes next after the first, clockwise.
pub spec fn lies_at(pair: Pair, places: [Place]) -> Bool {
  number = pair.second.number
  number <= places.size
    and pair.second == places[number - 1]
    and if number == 1 {
      places.size > 2 and pair.first == places[places.size - 1]
    } else {
      pair.first == places[number - 2]
    }
}

pub spec fn lie_in(pairs: [Pair], tables: [Table]) -> Bool {
  every pair in pairs {
    pair.second.table_index < tables.size and lies_at(pair, tables[pair.second.table_index].places)
  }
}

// No pair ends at a place that another one uses.
pub spec fn are_apart(pairs: [Pair]) -> Bool {
  every a, one in pairs {
    every b, other in pairs {
      not one.second.is_same_as(other.first) and (a == b or not one.second.is_same_as(other.second))
    }
  }
}

// Any pairs at all, which the search may never have looked at.
pub spec data Way { pairs: List<Pair> }

pub spec fn is_allowed(pairs: [Pair], needs: Needs) -> Bool {
  totals = totals_of(pairs, needs)
  totals.promised == needs.promised_couples
    and totals.size == needs.couples
    and are_apart(pairs)
    and (every pair in pairs { needs.can_use(pair) })
    and totals.spaces() <= needs.spaces_for_couples
}

pub spec fn seats_the_couples(way: Way, tables: [Table], needs: Needs) -> Bool {
  totals = totals_of(way.pairs, needs)
  lie_in(way.pairs, tables)
    and is_allowed(way.pairs, needs)
    and totals.two_spaces >= needs.with_two_wheelchairs
    and totals.one_space + totals.two_spaces
      >= needs.with_one_wheelchair + needs.with_two_wheelchairs
}

// How many of the chosen pairs have one wheelchair space, and how many have two. A promised pair
// counts only in `partner_spaces`, if the partner takes an open space.
data Counts { one_space: Int = 0, two_spaces: Int = 0, partner_spaces: Int = 0 }

// A list of pairs. Choices that begin alike share their beginning.
type Chain = empty | link(Pair, Frozen<Chain>)

// `promised` counts the promised pairs, and `size` the others.
data Choice { promised: Int, size: Int, pairs: Frozen<Chain> }
type Choices = Map<Counts, Choice>

fn Choice.has_at_least(self, promised: Int, size: Int) -> Bool {
  @promised > promised or (@promised == promised and @size >= size)
}

fn Counts.adding(self, kind: Kind) -> Counts {
  Counts {
    one_space: @one_space + Int(kind.spaces == 1 and not kind.is_promised),
    two_spaces: @two_spaces + Int(kind.spaces == 2),
    partner_spaces: @partner_spaces + Int(kind.spaces == 1 and kind.is_promised),
  }
}

fn Needs.allow(self, counts: Counts) -> Bool {
  counts.one_space + counts.two_spaces <= @couples
    and counts.one_space + 2 * counts.two_spaces + counts.partner_spaces <= @spaces_for_couples
}

// A couple with one wheelchair can also use a pair that has two spaces.
fn Needs.are_met_by(self, counts: Counts, choice: Choice) -> Bool {
  choice.has_at_least(@promised_couples, @couples)
    and @allow(counts)
    and counts.two_spaces >= @with_two_wheelchairs
    and counts.one_space + counts.two_spaces >= @with_one_wheelchair + @with_two_wheelchairs
}

fn keep_larger(edit choices: Choices, others: Choices) {
  claim covers(choices, old choices) and covers(choices, others)

  for counts, choice in others {
    if choices.get(counts) is some(kept) and kept.has_at_least(choice.promised, choice.size) {
      continue
    }

    choices[counts] = choice
  }
}

// Adds the pair to each choice that can take it.
fn with_pair(choices: Choices, pair: Pair, needs: Needs) -> Choices {
  claim extends(result, choices, pair, needs)

  var longer = Choices()
  if not needs.can_use(pair) { return longer }
  kind = needs.kind_of(pair)
  for counts, choice in choices {
    if needs.allow(counts.adding(kind)) {
      longer[counts.adding(kind)] = Choice {
        promised: choice.promised + Int(kind.is_promised),
        size: choice.size + Int(not kind.is_promised),
        pairs: Frozen.of(Chain.link(pair, choice.pairs)),
      }
    }
  }

  longer
}

// Each place is either left alone, or paired with the one before it.
fn along_row(choices: Choices, row: [Place], needs: Needs) -> Choices {
  claim keeps_up_along(choices, result, row, row.size, needs)

  var with_previous_free = copy choices, best = copy choices
  for at in 1..row.size {
    // `best` does as well as any way to pair the places before this one.
    invariant keeps_up_along(choices, best, row, at, needs)

    // `with_previous_free` does as well as any that leaves the last of them free.
    invariant keeps_up_if_free(choices, with_previous_free, row, at, needs)

    spec free_before = with_previous_free
    paired = with_pair(with_previous_free, Pair { first: row[at - 1], second: row[at] }, needs)
    with_previous_free = best
    keep_larger(edit best, paired)
    proof next_place(choices, free_before, with_previous_free, paired, best, row, at, needs)
  }

  best
}

// At a round table, the last place may also be paired with the first.
fn around_table(choices: Choices, places: [Place], needs: Needs) -> Choices {
  claim keeps_up_around(choices, result, places, needs)

  var best = along_row(choices, places, needs)
  spec open = best
  if places.size > 2 {
    last = places.size - 1
    closed = with_pair(choices, Pair { first: places[last], second: places[0] }, needs)
    between = along_row(closed, places[1..last], needs)
    keep_larger(edit best, between)
    proof large_table(choices, open, closed, between, best, places, needs)
  }

  best
}

fn Choice.list(self) -> List<Pair> {
  var pairs = List<Pair>(), rest = @pairs
  while rest is :link(pair, earlier) {
    pairs.push(pair)
    rest = earlier
  }

  pairs
}

fn no_pairs_yet() -> Choices {
  var choices = Choices()
  choices[Counts {}] = Choice { promised: 0, size: 0, pairs: Frozen.of(Chain.empty) }
  choices
}

// Returns a pair for each couple. The promised pairs come first, and then the others, in order from
// the most wheelchair spaces to the fewest.
pub fn find_pairs(needs: Needs) -> List<Pair>? {
  claim if result is none {
    every way: Way { not seats_the_couples(way, needs.luncheon.tables, needs) }
  }

  tables = needs.luncheon.tables
  var choices = no_pairs_yet()
  for index, each_table in tables {
    // `choices` does as well as any way to pair the places of the earlier tables.
    invariant keeps_up_in_room(choices, tables, index, needs)

    spec before = choices
    choices = around_table(choices, each_table.places, needs)
    proof next_table(before, choices, tables, index, needs)
  }

  proof end_of_room(choices, tables, needs)
  for counts, choice in choices {
    if needs.are_met_by(counts, choice) {
      pairs = choice.list().sorted_by(pair => {
        kind = needs.kind_of(pair)
        (not kind.is_promised, -kind.spaces)
      })

      return pairs.first_items(needs.promised_couples + needs.couples)
    }
  }

  none
}
