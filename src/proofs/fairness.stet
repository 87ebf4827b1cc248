// The ranking is a true order, so a string of improvements can't lead back to something worse.
part of fairness

pub proof fn of_two_different_standings_just_one_is_better(a: Standing, b: Standing) {
  claim not (a.is_better_than(b) and b.is_better_than(a))
  claim a == b or a.is_better_than(b) or b.is_better_than(a)
}

pub proof fn better_than_better_is_better(a: Standing, b: Standing, c: Standing) {
  claim if a.is_better_than(b) and b.is_better_than(c) { a.is_better_than(c) }
}

pub proof fn no_company_means_left_out(plan: Plan, guest: Size) {
  require guest < plan.places.size

  claim company(plan, guest) >= 0
  claim (company(plan, guest) == 0) == plan.is_left_out(guest)
}

spec fn count_left_out(plan: Plan) -> Int {
  range_list(0, plan.places.size).count(guest => company(plan, guest) == 0)
}

spec fn count_alone(plan: Plan) -> Int {
  range_list(0, plan.places.size).count(guest => sits_alone(plan, guest))
}

spec fn count_at_silent_tables(plan: Plan) -> Int {
  range_list(0, plan.places.size).count(guest => is_at_silent_table(plan, guest))
}

pub proof fn only_company_is_given_up_to_prevent_a_silent_table(
  a: Plan,
  b: Plan,
  of_a: Standing,
  of_b: Standing,
) {
  require of_a.describes(a), of_b.describes(b)

  // Nobody is left out for it, or given a table alone.
  claim if count_left_out(a) < count_left_out(b) { of_a.is_better_than(of_b) }
  claim if count_left_out(a) == count_left_out(b) and count_alone(a) < count_alone(b) {
    of_a.is_better_than(of_b)
  }

  // But no company for the others makes up for it.
  claim if count_left_out(a) == count_left_out(b)
      and count_alone(a) == count_alone(b)
      and count_at_silent_tables(a) < count_at_silent_tables(b) {
    of_a.is_better_than(of_b)
  }
}

pub spec fn nobody_has_moved(plan: Plan) -> Bool {
  every guest in 0..plan.places.size { not plan.has_moved(guest) }
}

// To rank as high as a plan that moves nobody, one that moves anyone has to do less harm.
pub proof fn nobody_is_moved_just_for_company(kept: Plan, other: Plan) {
  require nobody_has_moved(kept)

  claim every of_kept: Standing, of_other: Standing {
    if of_kept.describes(kept)
        and of_other.describes(other)
        and not of_kept.is_better_than(of_other) {
      nobody_has_moved(other) or of_other.harms() < of_kept.harms()
    }
  }

  prove every guest in 0..other.places.size { range_list(0, other.places.size)[guest] == guest }
}

spec fn moves_no_more(a: Standing, b: Standing) -> Bool {
  a.moved < b.moved or (a.moved == b.moved and a.changed_table <= b.changed_table)
}

// If everyone in one plan has more company than some guest has in another, the first plan wins,
// however well the rest do in the second. But it may move more guests only if that one is left out.
pub proof fn the_loneliest_guest_comes_first(
  fair: Plan,
  unfair: Plan,
  lonely: Size,
  of_fair: Standing,
  of_unfair: Standing,
) {
  require of_fair.describes(fair), of_unfair.describes(unfair)
  require lonely < unfair.places.size
  require every guest in 0..fair.places.size { company(fair, guest) > company(unfair, lonely) }
  require company(unfair, lonely) == 0 or moves_no_more(of_fair, of_unfair)

  claim of_fair.is_better_than(of_unfair)

  least = company(unfair, lonely)
  no_company_means_left_out(unfair, lonely)
  prove every guest in 0..fair.places.size { not sits_alone(fair, guest) }
  prove every guest in 0..fair.places.size { not is_at_silent_table(fair, guest) }

  prove range_list(0, unfair.places.size)[lonely] == lonely
  having_nobody_that_lonely_wins(of_fair, of_unfair, least)
}

proof fn having_nobody_that_lonely_wins(a: Standing, b: Standing, least: Int) {
  require 0 <= least <= max_company, b.guests_with[least] > 0
  require a.sitting_alone == 0 <= b.sitting_alone, a.at_silent_tables == 0 <= b.at_silent_tables
  require every amount in 0..=least { a.guests_with[amount] == 0 <= b.guests_with[amount] }
  require least == 0 or moves_no_more(a, b)

  claim a.is_better_than(b)
}
