// Tells whether there are pairs of places for all the couples, without working out which. It's for
// --keep, which asks that many times over.
//
// Unlike `find_pairs`, this is only tested, by comparing the two in first_seating.tests. If it
// wrongly says yes, `hold_as_many_as_fit` may hold guests who leave no way to seat everyone, and
// then it panics. If it wrongly says no, the search only starts further from the old plan.
part of pairing

// How many more pairs have to have two wheelchair spaces, how many more at least one, and how many
// open spaces are left for them. A pair that no wheelchair needs only uses up spaces, so there are
// far fewer of these than of Counts.
data Wanted { two_spaces: Int, any_space: Int, spaces_left: Int }

// Returns none if these pairs take too many spaces.
fn Wanted.after(self, counts: Counts) -> Wanted? {
  spaces_left = @spaces_left - counts.one_space - 2 * counts.two_spaces - counts.partner_spaces
  if spaces_left < 0 { return none }
  Wanted {
    two_spaces: max(@two_spaces - counts.two_spaces, 0),
    any_space: max(@any_space - counts.one_space - counts.two_spaces, 0),
    spaces_left,
  }
}

// The most pairs without a promise that leave just so much wanted.
type Sizes = Map<Wanted, Int>

// Adds one table's choices to those of the tables before it.
fn with_table(sizes: Sizes, choices: Choices) -> Sizes {
  var larger = Sizes()
  for wanted, size in sizes {
    for counts, choice in choices {
      still_wanted = wanted.after(counts) else continue
      edit most = larger.get_or_insert(still_wanted, 0)
      most = max(most, size + choice.size)
    }
  }

  larger
}

// Whether `find_pairs` would find any. This is far quicker, since it goes around each table by
// itself, and then only adds up the counts.
pub fn has_pairs(needs: Needs) -> Bool {
  at_first = Wanted {
    two_spaces: needs.with_two_wheelchairs,
    any_space: needs.with_one_wheelchair + needs.with_two_wheelchairs,
    spaces_left: needs.spaces_for_couples,
  }

  var sizes = Sizes(), promised = 0
  sizes[at_first] = 0
  for each_table in needs.luncheon.tables {
    var choices = around_table(no_pairs_yet(), each_table.places, needs)

    // No other table can make up for a promised pair that's missing here.
    most = choices.map((_, choice) => choice.promised).max() else panic("no pairs is a choice")
    choices.retain((_, choice) => choice.promised == most)
    promised += most
    sizes = with_table(sizes, choices)
  }

  promised == needs.promised_couples and sizes.any((wanted, size) => {
    wanted.two_spaces == 0 and wanted.any_space == 0 and size >= needs.couples
  })
}
