// The ranking is a true order, so a string of improvements can't lead back to something worse.
part of fairness

pub proof fn of_two_different_standings_just_one_is_better(a: Standing, b: Standing) {
  claim not (a.is_better_than(b) and b.is_better_than(a))
  claim a == b or a.is_better_than(b) or b.is_better_than(a)
}

pub proof fn better_than_better_is_better(a: Standing, b: Standing, c: Standing) {
  claim if a.is_better_than(b) and b.is_better_than(c) { a.is_better_than(c) }
}
