// Why `find_pairs` misses nothing. Take any way to seat the couples, and go around the room. At
// each place, some choice has the same counts as the pairs of that way which have ended so far, and
// at least as many pairs. We say that the choices keep up with it.
part of pairing

// What a Choice and its Counts hold, for any list of pairs.
pub spec data Totals {
  promised: Int,
  size: Int,
  one_space: Int,
  two_spaces: Int,
  partner_spaces: Int,
}

pub spec fn Totals.spaces(self) -> Int { @one_space + 2 * @two_spaces + @partner_spaces }

pub spec fn plus(totals: Totals, kind: Kind) -> Totals {
  Totals {
    promised: totals.promised + Int(kind.is_promised),
    size: totals.size + Int(not kind.is_promised),
    one_space: totals.one_space + Int(kind.spaces == 1 and not kind.is_promised),
    two_spaces: totals.two_spaces + Int(kind.spaces == 2),
    partner_spaces: totals.partner_spaces + Int(kind.spaces == 1 and kind.is_promised),
  }
}

pub spec fn totals_of(pairs: [Pair], needs: Needs) -> Totals {
  claim result.one_space + result.two_spaces <= result.size

  last = pairs.last()
    else return Totals { promised: 0, size: 0, one_space: 0, two_spaces: 0, partner_spaces: 0 }

  plus(totals_of(pairs[..pairs.size - 1], needs), needs.kind_of(last))
}

spec fn is_within(totals: Totals, needs: Needs) -> Bool {
  totals.one_space + totals.two_spaces <= needs.couples
    and totals.spaces() <= needs.spaces_for_couples
}

spec fn offers(choices: Choices, totals: Totals) -> Bool {
  opaque

  any counts, choice in choices {
    counts.one_space == totals.one_space
      and counts.two_spaces == totals.two_spaces
      and counts.partner_spaces == totals.partner_spaces
      and (choice.promised > totals.promised
        or (choice.promised == totals.promised and choice.size >= totals.size))
  }
}

spec fn covers(larger: Choices, smaller: Choices) -> Bool {
  every counts, choice in smaller {
    larger.get(counts) is some(kept) and kept.has_at_least(choice.promised, choice.size)
  }
}

spec fn extends(longer: Choices, choices: Choices, pair: Pair, needs: Needs) -> Bool {
  every counts, choice in choices {
    totals = plus(
      Totals {
        promised: choice.promised,
        size: choice.size,
        one_space: counts.one_space,
        two_spaces: counts.two_spaces,
        partner_spaces: counts.partner_spaces,
      },
      needs.kind_of(pair),
    )
    if needs.can_use(pair) and is_within(totals, needs) { offers(longer, totals) }
  }
}

proof fn still_offered(larger: Choices, smaller: Choices, totals: Totals) {
  require covers(larger, smaller), offers(smaller, totals)

  claim offers(larger, totals)
}

proof fn offered_with_pair(
  longer: Choices,
  choices: Choices,
  pair: Pair,
  needs: Needs,
  totals: Totals,
) {
  require extends(longer, choices, pair, needs), offers(choices, totals)
  require needs.can_use(pair), is_within(plus(totals, needs.kind_of(pair)), needs)

  claim offers(longer, plus(totals, needs.kind_of(pair)))
}

// A pair ends at its second place. Here `index` is a table's, and `number` is a place's.
spec fn ends_by(pair: Pair, index: Int, number: Int) -> Bool {
  pair.second.table_index < index
    or (pair.second.table_index == index and pair.second.number <= number)
}

spec fn ends_at(pair: Pair, index: Int, number: Int) -> Bool {
  pair.second.table_index == index and pair.second.number == number
}

spec fn is_free(pairs: [Pair], index: Int, number: Int) -> Bool {
  every pair in pairs { not ends_at(pair, index, number) }
}

spec fn so_far(pairs: [Pair], index: Int, number: Int, needs: Needs) -> Totals {
  opaque

  last = pairs.last() else return totals_of([], needs)
  earlier = so_far(pairs[..pairs.size - 1], index, number, needs)
  if ends_by(last, index, number) { plus(earlier, needs.kind_of(last)) } else { earlier }
}

proof fn past_a_free_place(pairs: [Pair], index: Int, number: Int, needs: Needs) {
  require is_free(pairs, index, number)

  claim so_far(pairs, index, number, needs) == so_far(pairs, index, number - 1, needs)
}

proof fn only_one_ends_here(pairs: [Pair], at: Int, index: Int, number: Int, needs: Needs) {
  require 0 <= at < pairs.size,
    every other, pair in pairs { ends_at(pair, index, number) == (other == at) }

  claim so_far(pairs, index, number, needs)
    == plus(so_far(pairs, index, number - 1, needs), needs.kind_of(pairs[at]))

  earlier = pairs[..pairs.size - 1]
  if at == earlier.size {
    past_a_free_place(earlier, index, number, needs)
  } else {
    only_one_ends_here(earlier, at, index, number, needs)
  }
}

proof fn no_more_than_in_all(pairs: [Pair], index: Int, number: Int, needs: Needs) {
  claim so_far(pairs, index, number, needs).one_space <= totals_of(pairs, needs).one_space
  claim so_far(pairs, index, number, needs).two_spaces <= totals_of(pairs, needs).two_spaces
  claim so_far(pairs, index, number, needs).partner_spaces <= totals_of(pairs, needs).partner_spaces

  if pairs.size > 0 {
    no_more_than_in_all(pairs[..pairs.size - 1], index, number, needs)
  }
}

proof fn past_a_pair(pairs: [Pair], at: Int, index: Int, number: Int, needs: Needs) {
  require is_allowed(pairs, needs), 0 <= at < pairs.size, ends_at(pairs[at], index, number)

  claim so_far(pairs, index, number, needs)
    == plus(so_far(pairs, index, number - 1, needs), needs.kind_of(pairs[at]))
  claim is_within(so_far(pairs, index, number, needs), needs)
  claim needs.can_use(pairs[at])
  claim is_free(pairs, pairs[at].first.table_index, pairs[at].first.number)

  only_one_ends_here(pairs, at, index, number, needs)
  no_more_than_in_all(pairs, index, number, needs)
}

// The row's places follow each other at one table, and a pair that ends inside it lies in it.
spec fn runs_along(pairs: [Pair], row: [Place]) -> Bool {
  row.size > 0
    and (every at, place in row {
      place.table_index == row[0].table_index and place.number == row[0].number + at
    })
    and every pair in pairs {
      at = pair.second.number - row[0].number
      if pair.second.table_index == row[0].table_index and 1 <= at < row.size {
        pair.first == row[at - 1] and pair.second == row[at]
      }
    }
}

spec fn enters_row(way: Way, start: Choices, row: [Place], needs: Needs) -> Bool {
  opaque

  runs_along(way.pairs, row)
    and is_allowed(way.pairs, needs)
    and offers(start, so_far(way.pairs, row[0].table_index, row[0].number, needs))
}

// `best` keeps up through the first `done` places of the row.
spec fn keeps_up_along(
  start: Choices,
  best: Choices,
  row: [Place],
  done: Int,
  needs: Needs,
) -> Bool {
  opaque

  every way: Way {
    if row.size > 0 and enters_row(way, start, row, needs) {
      offers(best, so_far(way.pairs, row[0].table_index, row[0].number + done - 1, needs))
    }
  }
}

// The same, for just the ways that end no pair at the last of those places.
spec fn keeps_up_if_free(
  start: Choices,
  free: Choices,
  row: [Place],
  done: Int,
  needs: Needs,
) -> Bool {
  opaque

  every way: Way {
    if row.size > 0
        and enters_row(way, start, row, needs)
        and is_free(way.pairs, row[0].table_index, row[0].number + done - 1) {
      offers(free, so_far(way.pairs, row[0].table_index, row[0].number + done - 1, needs))
    }
  }
}

proof fn next_place(
  start: Choices,
  free: Choices,
  best: Choices,
  paired: Choices,
  merged: Choices,
  row: [Place],
  at: Int,
  needs: Needs,
) {
  require 1 <= at < row.size
  require keeps_up_along(start, best, row, at, needs), keeps_up_if_free(start, free, row, at, needs)
  require extends(paired, free, Pair { first: row[at - 1], second: row[at] }, needs)
  require covers(merged, best), covers(merged, paired)

  claim keeps_up_along(start, merged, row, at + 1, needs)
  claim keeps_up_if_free(start, best, row, at + 1, needs)

  index = row[0].table_index
  number = row[0].number + at
  prove every way: Way {
    if enters_row(way, start, row, needs) {
      offers(merged, so_far(way.pairs, index, number, needs))
        and if is_free(way.pairs, index, number) {
          offers(best, so_far(way.pairs, index, number, needs))
        }
    }
  } by {
    if way.pairs.find_where(pair => ends_at(pair, index, number)) is some(found) {
      past_a_pair(way.pairs, found, index, number, needs)
      offered_with_pair(
        paired,
        free,
        way.pairs[found],
        needs,
        so_far(way.pairs, index, number - 1, needs),
      )
      still_offered(merged, paired, so_far(way.pairs, index, number, needs))
    } else {
      past_a_free_place(way.pairs, index, number, needs)
    }
  }
}

spec fn enters_table(way: Way, start: Choices, places: [Place], needs: Needs) -> Bool {
  opaque

  places.size > 0
    and (every at, place in places {
      place.table_index == places[0].table_index and place.number == at + 1
    })
    and (every pair in way.pairs {
      if pair.second.table_index == places[0].table_index { lies_at(pair, places) }
    })
    and is_allowed(way.pairs, needs)
    and offers(start, so_far(way.pairs, places[0].table_index, 0, needs))
}

spec fn keeps_up_around(start: Choices, best: Choices, places: [Place], needs: Needs) -> Bool {
  opaque

  every way: Way {
    if places.size > 0 and enters_table(way, start, places, needs) {
      offers(best, so_far(way.pairs, places[0].table_index, places.size, needs))
    }
  }
}

// A way that doesn't pair the last place with the first.
proof fn open_way(way: Way, start: Choices, open: Choices, places: [Place], needs: Needs) {
  require places.size > 0,
    enters_table(way, start, places, needs),
    is_free(way.pairs, places[0].table_index, 1)
  require keeps_up_along(start, open, places, places.size, needs)

  claim offers(open, so_far(way.pairs, places[0].table_index, places.size, needs))

  past_a_free_place(way.pairs, places[0].table_index, 1, needs)
  prove places[0].number == 1
}

// A way whose pair at `found` joins the last place to the first, so that none ends at place 2 or at
// the last place.
proof fn closed_way(
  way: Way,
  found: Int,
  start: Choices,
  closed: Choices,
  between: Choices,
  places: [Place],
  needs: Needs,
) {
  require places.size > 2, enters_table(way, start, places, needs)
  require 0 <= found < way.pairs.size, ends_at(way.pairs[found], places[0].table_index, 1)
  require extends(closed, start, Pair { first: places[places.size - 1], second: places[0] }, needs)
  require keeps_up_along(closed, between, places[1..places.size - 1], places.size - 2, needs)

  claim offers(between, so_far(way.pairs, places[0].table_index, places.size, needs))

  index = places[0].table_index
  row = places[1..places.size - 1]
  past_a_pair(way.pairs, found, index, 1, needs)
  past_a_free_place(way.pairs, index, 2, needs)
  prove enters_row(way, closed, row, needs)
}

proof fn large_table(
  start: Choices,
  open: Choices,
  closed: Choices,
  between: Choices,
  merged: Choices,
  places: [Place],
  needs: Needs,
) {
  require places.size > 2, keeps_up_along(start, open, places, places.size, needs)
  require extends(closed, start, Pair { first: places[places.size - 1], second: places[0] }, needs)
  require keeps_up_along(closed, between, places[1..places.size - 1], places.size - 2, needs)
  require covers(merged, open), covers(merged, between)

  claim keeps_up_around(start, merged, places, needs)

  index = places[0].table_index
  prove every way: Way {
    if enters_table(way, start, places, needs) {
      offers(merged, so_far(way.pairs, index, places.size, needs))
    }
  } by {
    if way.pairs.find_where(pair => ends_at(pair, index, 1)) is some(found) {
      closed_way(way, found, start, closed, between, places, needs)
    } else {
      open_way(way, start, open, places, needs)
    }
  }
}

// The choices keep up through the first `done` tables.
spec fn keeps_up_in_room(choices: Choices, tables: [Table], done: Int, needs: Needs) -> Bool {
  opaque

  every way: Way {
    if seats_the_couples(way, tables, needs) { offers(choices, so_far(way.pairs, done, 0, needs)) }
  }
}

proof fn past_a_table(pairs: [Pair], index: Int, size: Int, needs: Needs) {
  require every pair in pairs {
    if pair.second.table_index == index { pair.second.number <= size }
  }

  claim so_far(pairs, index + 1, 0, needs) == so_far(pairs, index, size, needs)
}

proof fn next_table(before: Choices, after: Choices, tables: [Table], index: Int, needs: Needs) {
  require 0 <= index < tables.size, is_laid_out(tables[index], index)
  require keeps_up_in_room(before, tables, index, needs)
  require keeps_up_around(before, after, tables[index].places, needs)

  claim keeps_up_in_room(after, tables, index + 1, needs)

  places = tables[index].places
  prove every way: Way {
    if seats_the_couples(way, tables, needs) {
      offers(after, so_far(way.pairs, index + 1, 0, needs))
    }
  } by {
    past_a_table(way.pairs, index, places.size, needs)
  }
}

proof fn past_the_room(pairs: [Pair], table_count: Int, needs: Needs) {
  require every pair in pairs { pair.second.table_index < table_count }

  claim so_far(pairs, table_count, 0, needs) == totals_of(pairs, needs)
}

proof fn end_of_room(choices: Choices, tables: [Table], needs: Needs) {
  require keeps_up_in_room(choices, tables, tables.size, needs)

  claim every way: Way {
    if seats_the_couples(way, tables, needs) {
      any counts, choice in choices { needs.are_met_by(counts, choice) }
    }
  } by {
    past_the_room(way.pairs, tables.size, needs)
  }
}
