import ./conversation { Language }
import ./room { Table }

// Ada and Ben are a couple, Cy uses a wheelchair, and Mei speaks only Cantonese.
fn sample() -> Luncheon {
  var rose = Table("Rose", 0, :long, 6)
  rose.places[3].fits_wheelchair = true
  guests: List<Guest> = [
    Guest { name: "Ada", languages: [Language("English")], partner: 1 },
    Guest { name: "Ben", languages: [Language("English")], partner: 0, hearing: :poor },
    Guest { name: "Cy", languages: [Language("English")], uses_wheelchair: true },
    Guest { name: "Mei", languages: [Language("Cantonese")] },
  ]

  Luncheon([rose], guests)
}

fn plan_at(numbers: [Int]) -> Plan? {
  luncheon = sample()
  places = luncheon.places()
  Plan.of(luncheon, numbers.map(number => places[number - 1]))
}

test "a plan that keeps the rules is accepted" { expect plan_at([1, 2, 4, 3]) is not none }

test "everyone needs one place of their own" {
  expect plan_at([1, 2, 4]) is none
  expect plan_at([1, 2, 4, 3, 5]) is none
  expect plan_at([1, 2, 4, 1]) is none
}

test "a place has to be in the room, just as it was listed" {
  places = sample().places()
  made_up = Place { ..places[4], fits_wheelchair: true }
  expect Plan.of(sample(), [places[0], places[1], made_up, places[2]]) is none
}

test "a wheelchair needs room" { expect plan_at([1, 2, 5, 3]) is none }

test "a couple can't sit apart, or across the table" {
  expect plan_at([1, 3, 4, 2]) is none
  expect plan_at([1, 6, 4, 2]) is none
}

test "a guest who was promised a place has to have it" {
  var luncheon = sample()
  places = luncheon.places()
  luncheon.promise(3, places[4])
  expect Plan.of(luncheon, [places[0], places[1], places[3], places[2]]) is none
  expect Plan.of(luncheon, [places[0], places[1], places[3], places[4]]) is not none
}

test "a promised place has to be in the room, be free and have room for the guest" {
  var luncheon = sample()
  places = luncheon.places()
  luncheon.promise(3, places[4])
  expect luncheon.promise(0, Place { ..places[0], table_index: 1 }) fails :not_in_room
  expect luncheon.promise(0, places[4]) fails :promised_to(3)
  expect luncheon.promise(2, places[0]) fails :no_room_for_wheelchair
  expect luncheon.promised == [none, none, none, places[4]]
}

test "a plan says who sits where, who can talk and who is left out" {
  plan = plan_at([1, 2, 4, 3]) else panic("the plan keeps the rules")
  expect plan.luncheon.places().map(place => plan.guest_at(place)) == [0, 1, 3, 2, none, none]
  expect plan.companions(0) == [1, 2] and plan.companions(1) == [0]
  expect plan.left_out() == [3]
}
