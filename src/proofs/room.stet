// Steps and sides, said again from the numbers on the chairs. What counts as a step, and as
// straight across, is defined here without the code that it judges.
part of room

// In the drawing of a long table for 6, the numbers in each row add up to 7. A table for 5 is the
// same one without place 6.
spec fn number_across(place: Place) -> Int {
  place.table_size + place.table_size % 2 + 1 - place.number
}

// Whether `b` is the next chair clockwise. There's none around the end of a long table.
spec fn is_next_chair(a: Place, b: Place) -> Bool {
  match a.shape {
    :round => b.number == a.number + 1 or (b.number == 1 and a.number == a.table_size > 1)
    :long => b.number == a.number + 1 and b.number != number_across(a)
  }
}

// A step leads to the next chair either way, or straight across a long table.
spec fn is_one_step(a: Place, b: Place) -> Bool {
  (a.table_index, a.shape, a.table_size) == (b.table_index, b.shape, b.table_size)
    and (is_next_chair(a, b)
      or is_next_chair(b, a)
      or (a.shape == :long and b.number == number_across(a)))
}

// This lemma and the next say that `steps_to` is the length of the shortest walk.
pub proof fn no_walk_is_shorter(walk: [Place]) {
  require walk.size > 0, every at in 1..walk.size { is_one_step(walk[at - 1], walk[at]) }

  claim walk[0].is_at_table_of(walk[walk.size - 1])
  claim walk[0].steps_to(walk[walk.size - 1]) <= walk.size - 1

  if walk.size > 1 { no_walk_is_shorter(walk[..walk.size - 1]) }
}

pub proof fn some_step_leads_closer(here: Place, goal: Place) {
  require here.is_at_table_of(goal)

  claim here.steps_to(goal) >= 0
  claim (here.steps_to(goal) == 0) == (here.number == goal.number)
  claim here.number == goal.number or {
    next = Place { ..here, number: number_toward(here, goal) }
    is_one_step(here, next) and next.steps_to(goal) == here.steps_to(goal) - 1
  }
}

// This only names a step for the lemma above, which shows that it's a real one.
spec fn number_toward(here: Place, goal: Place) -> Int {
  must_cross = here.shape == :long and here.is_on_first_side() != goal.is_on_first_side()
  if must_cross and number_across(here) <= here.table_size { return number_across(here) }
  if here.direction_to(goal) == :right {
    return if here.number == 1 { here.table_size } else { here.number - 1 }
  }

  if here.number == here.table_size { 1 } else { here.number + 1 }
}

// How far clockwise it is from one number to another, in a ring of this size.
spec fn turn(from: Int, to: Int, ring: Int) -> Int {
  if to >= from { to - from } else { to + ring - from }
}

// Go clockwise from your own chair. Everyone whom you pass before the point straight across from it
// is on your left, and everyone after that is on your right. That point may have no chair.
pub proof fn left_comes_before_straight_across(here: Place, there: Place) {
  require here.is_at_table_of(there), here.number != there.number

  claim {
    ring = here.table_size + if here.shape == :long { here.table_size % 2 } else { 0 }
    past_across = match here.shape {
      :round => 2 * turn(here.number, there.number, ring) - ring
      :long => turn(here.number, there.number, ring) - turn(here.number, number_across(here), ring)
    }

    match here.direction_to(there) {
      :left => past_across < 0
      :ahead => past_across == 0
      :right => past_across > 0
    }
  }
}

// At a long table with an odd number of places, place 1 has everyone on its left.
pub proof fn the_extra_place_faces_nobody(extra: Place, other: Place) {
  require extra.shape == :long, extra.table_size % 2 == 1, extra.number == 1
  require extra.is_at_table_of(other), other.number != 1

  claim extra.direction_to(other) == :left
  claim (extra.steps_to(other) == 1) == (other.number == 2)
}

// Places that are beside each other have numbers that follow each other around one table, and never
// around the end of a long one.
pub proof fn beside_means_the_next_chair(a: Place, b: Place) {
  require a.number <= b.number

  claim a.is_beside(b) == b.is_beside(a)
  claim if a.is_beside(b) { a.table_index == b.table_index }
  claim if a.is_at_table_of(b) {
    a.is_beside(b) == match a.shape {
      :round => b.number == a.number + 1 or (a.number == 1 and b.number == a.table_size > 1)
      :long =>
        b.number == a.number + 1 and (a.table_size == 2 or a.number != (a.table_size + 1) / 2)
    }
  }
}

// At a table for three or more, the neighbor with the next number is on your left, and has you on
// their right.
pub proof fn the_next_chair_is_on_the_left(a: Place, b: Place) {
  require a.is_beside(b), a.table_size > 2, b.number == a.number + 1

  claim a.direction_to(b) == :left and b.direction_to(a) == :right
}
