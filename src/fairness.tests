import ./first_seating { seat_everyone_or_explain }
import ./samples

fn standing(companies: [Int], sitting_alone: Int = 0, at_silent_tables: Int = 0) -> Standing {
  var counted = Standing { sitting_alone, at_silent_tables }
  for company in companies { counted.guests_with[company] += 1 }
  counted
}

test "the loneliest guest comes first" {
  expect standing([1, 1, 1]).is_better_than(standing([0, 9, 9]))
  expect standing([2, 2, 2]).is_better_than(standing([1, 9, 9]))
}

test "a guest who can't be helped doesn't hide the next loneliest" {
  expect standing([0, 2, 2]).is_better_than(standing([0, 1, 9]))
}

test "a guest who is left out gets a table with others, unless that leaves someone else out" {
  expect standing([0, 1, 1]).is_better_than(standing([0, 9, 9], sitting_alone: 1))
  expect standing([0, 1, 1], sitting_alone: 1).is_better_than(standing([0, 0, 0]))
}

test "a silent table counts for more than company, and for less than being left out or alone" {
  silent = standing([0, 0, 0, 9, 9, 9], at_silent_tables: 3)
  expect standing([0, 0, 0, 1, 1, 1], at_silent_tables: 2).is_better_than(silent)
  expect silent.is_better_than(standing([0, 0, 0, 0, 9, 9]))
  expect silent.is_better_than(standing([0, 0, 0, 9, 9, 9], sitting_alone: 1, at_silent_tables: 1))
}

fn moving(moved: Int, changed_table: Int, others: Standing) -> Standing {
  Standing { ..others, moved, changed_table }
}

test "any number of guests may be moved so that fewer are left out, alone or at silent tables" {
  worse =
    each(standing([0, 0, 0]), standing([0, 0, 9], 1), standing([0, 0, 9], at_silent_tables: 2))
  expect moving(3, 3, standing([0, 0, 1])).is_better_than(worse)
}

test "fewer moves come before fewer changes of table, and both come before company" {
  expect moving(1, 1, standing([1, 1])).is_better_than(moving(2, 0, standing([9, 9])))
  expect moving(2, 0, standing([1, 1])).is_better_than(moving(2, 1, standing([9, 9])))
  expect moving(2, 1, standing([2, 2])).is_better_than(moving(2, 1, standing([1, 9])))
}

test "a tie isn't better" { expect not standing([1, 2]).is_better_than(standing([2, 1])) }

test "each step of company counts for more than all the steps above it" {
  least = each(0..max_company)
  expect standing([least + 1; 3]).is_better_than(standing([least, max_company, max_company]))
}

test "a plan's standing is the same as the plain count" (seed: u32) {
  drawn = samples.random_luncheon(seed, 24)
  plan = seat_everyone_or_explain(each(drawn, samples.with_old_plan(drawn, seed))) catch _ {
    return
  }

  expect Standing.of(plan) == samples.plain_standing(plan.luncheon, plan.places)
}
