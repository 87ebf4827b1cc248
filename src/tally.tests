import random
import ./conversation { Guest, Language }
import ./fairness { max_company }
import ./first_seating { seat_everyone_or_explain }
import ./floor { homes_in }
import ./room { Shape, Table }
import ./samples

test "after any swaps, the tally is the same as a count from scratch" {
  seed = each(0..200)
  drawn = samples.random_luncheon(seed, 24)
  luncheon = each(drawn, samples.with_old_plan(drawn, seed))
  places = luncheon.places()
  acoustics = Acoustics.of(luncheon)
  var floor = Floor.of(seat_everyone_or_explain(luncheon) catch _ { return })
  var tally = Tally.of(acoustics, homes_in(luncheon), floor), rng = random.new(seed)
  for _ in 0..40 {
    expect tally.standing == samples.plain_standing(luncheon, floor.place_of.map(at => places[at]))
    expect floor.place_of.count(place => tally.is_silent_at(place))
      == tally.standing.at_silent_tables
    (a, b) = (rng.below(places.size), rng.below(places.size))
    floor.swap(a, b)
    tally.swap(a, b)
  }
}

test "a full table of friends reaches the most company that there can be, and no more" {
  shape = each(Shape.all)
  size = each(1..=30)
  everyone = List.filled_by(size, at => Size(at))
  guests = everyone.map(at => {
    Guest {
      name: "G",
      languages: [Language("English")],
      friends: everyone.filter(other => other != at),
    }
  })

  luncheon = Luncheon([Table("Rose", 0, shape, size)], guests)
  acoustics = Acoustics.of(luncheon)
  plan = seat_everyone_or_explain(luncheon)
  standing = Tally.of(acoustics, homes_in(luncheon), Floor.of(plan)).standing
  expect standing == Standing.of(plan)
  expect standing.guests_with.sum() == size
  expect (standing.guests_with[max_company] > 0) == (shape == :long and size >= 13)
}
