import random
import ./first_seating { seat_everyone_or_explain }
import ./lists { guest, round_table }
import ./read_luncheon { mistake_in, read_luncheon }
import ./report { report }
import ./samples

const heading = "Who sits where\n==============\n"

const list =
  round_table("Rose", 4) + round_table("Head Table", 2) + guest("Ada Novak") + guest("Bo")

fn sample() -> Luncheon {
  read_luncheon(list) catch _ { panic("the list has no mistake") }
}

const ada_at_head = OldPlan {
  seats: [OldSeat { table_name: "Head Table", table_index: 1, number: 2 }, none],
}

test "a door list may be edited by hand" {
  line = each(
    "Ada Novak  Head Table, place 2",
    "ADA NOVAK\thead table,Place 2",
    "  ada novak \t  Head Table  ,  place  2  ",
    "Ada  Novak   Head  Table, place 2",
    "Ada\u{a0}Novak\u{a0} Head Table, place 2",
    "Ada No\u{200d}vak \u{200b} Head Table, place\u{200e} 2",
  )

  title = each(heading, "\u{feff} WHO sits  where\r\n=\r\n", "Who sits where\u{2028}")
  expect read_old_plan(title + line, sample()) == ada_at_head
}

test "only the lines from the heading to the next part count" {
  before =
    concat(["Bo  Rose, place 1\nChanges\nWho sits where (round table for 2)\n", [u8(0xe9)], "\n"])
  after = "{each("", " \t\n")}{each("Left out", "Changes")}\nBo  Rose, place 3\n"
  input = concat([before, heading, "Ada Novak  Head Table, place 2\n", after])
  expect read_old_plan(input, sample()) == ada_at_head
  expect read_old_plan(heading + after, sample()) == OldPlan { seats: [none, none] }
}

test "an iota that's written under a Greek letter counts, since capitals spell it out" {
  expect mistake_in(list, heading + "Θρᾴκη  Rose, place 1\nΘΡΑΙΚΗ  Rose, place 2")
    == "4: ΘΡΑΙΚΗ is already listed, on line 3"
}

test "a guest, a table or a place may be gone" {
  input = heading + "bo  LILY, place 1\n#1 علی\u{200c}رضا  rose, place 5000"
  expect read_old_plan(input, sample()) == OldPlan {
    seats: [none, OldSeat { table_name: "LILY", table_index: none, number: 1 }],
    not_coming: [
      Absentee {
        name: "#1 علی\u{200c}رضا",
        seat: OldSeat { table_name: "Rose", table_index: 0, number: 5000 },
      },
    ],
  }
}

test "a line that can't be read is a mistake" {
  line = each(
    "Bo",
    "Bo Rose, place 1",
    "  Rose, place 1",
    "Bo  , place 1",
    "Bo  Rose",
    "Bo  Rose place 1",
    "Bo  Rose, 1",
    "Bo  Rose, place",
    "Bo  Rose, place 0",
    "Bo  Rose, place -1",
    "Bo  Rose, place 1-2",
    "Bo  Rose, place 1 (by the door)",
    "Bo  Rose, place {"9".repeat(19)}",
    "Novak, Ada  Rose, place 1",
    "Ada  Novak  Lily, place 1",
    "Left out:",
    "========",
  )

  expect mistake_in(list, heading + line)
    == "3: expected a name, two spaces and a place, as in \"Ada  Rose, place 3\""
}

test "other mistakes in an old plan" {
  expect mistake_in(list, each("", "Bo  Rose, place 1")) == "no door list"
  expect mistake_in(list, heading + "Cy  Rose, place 1\nCY  Rose, place 2")
    == "4: CY is already listed, on line 3"
  expect mistake_in(list, heading + "Bo  Lily, place 1\nCy  lily, place 01")
    == "4: lily, place 1 is already taken, on line 3"
  expect mistake_in(list, concat([heading, [u8(0xe9)], "  Rose, place 1"]))
    == "3: this isn't UTF-8. Save the plan as UTF-8 text"
}

test "a printed plan reads back with everyone in their place, whatever their names" (seed: u32) {
  drawn = samples.random_luncheon(seed, 24)
  titles: List<Text> = ["Who sits where", "Left out", "Changes"]
  odd_names = titles + ["====", "Rose place 1", "# 1", "a: b", "李明", "علی\u{200c}رضا"]
  var guests = copy drawn.guests, tables = copy drawn.tables
  for at, name in odd_names { guests[at].name = name }
  tables[0].name = odd_names[seed % odd_names.size]

  plan = seat_everyone_or_explain(Luncheon(tables, guests)) catch _ { return }
  seats: List<OldSeat?> = plan.places.map(place => samples.seat_at(plan.luncheon, place))
  expect read_old_plan(report(plan), plan.luncheon) == OldPlan { seats }
}

// Each of these looks like nothing at all, or like the end of a page.
const gaps: List<Text> = ["\n", " \t\n", "\r\n", "\u{c}", "\u{c}\n", "\u{200b}\n", "\u{a0}\u{2028}"]

test "every line of a door list is used, or the first wrong one is named" {
  var rng = random.new(each(0..500))
  var text = "Who sits where\n", listed = List<Text>(), wrong_line: Int? = none
  var lines: List<Text> = if rng.chance(0.7) { ["====="] } else { [] }
  for number in 1..=rng.below(6) {
    name = samples.pick(edit rng, ["G{number}", "Left out {number}", "Changes {number}"])
    lines.push("{name}  Lily, place {number}")
    listed.push(name)
    if rng.chance(0.15) {
      lines.push(samples.pick(edit rng, [
        "Page 2", "=====", "Left out:", "Changes to come", "# Bo",
      ]))
    }
  }

  for at, line in lines {
    while rng.chance(0.4) { text.add(samples.pick(edit rng, gaps)) }
    if wrong_line is none and at > 0 and not line.contains(", place") {
      wrong_line = split_lines(text).size
    }

    text.add(line + "\n")
  }

  while rng.chance(0.4) { text.add(samples.pick(edit rng, gaps)) }
  if rng.chance(0.7) {
    title = samples.pick(edit rng, ["Left out", "LEFT OUT", " left  out ", "Changes", "cHANGES"])
    text.add("{title}\n=======\nZoe  Lily, place 9\nNone.\n")
  }

  if wrong_line is some(line_number) {
    expect mistake_in(list, text).starts_with("{line_number}: expected a name")
  } else {
    expect read_old_plan(text, sample()).not_coming.map(absentee => absentee.name) == listed
  }
}

// Each is a whole printed plan, or a door list that may be empty, cut short or wrong.
fn some_plan(edit rng: random.Rng) -> Text {
  title = samples.pick(edit rng, ["Who sits where", "WHO SITS WHERE", "\u{feff} who  sits where "])
  match rng.below(3) {
    0 => report(seat_everyone_or_explain(sample()) catch _ { panic("there's room") })
    1 => "{title}\nBo  Rose, place {1 + rng.below(2)}\n"
    else => title + samples.pick(edit rng, ["\n", "\r\n=\r\n", "\nBo  Ro\n", "\u{c}Changes\n"])
  }
}

test "one plan is never chosen from several, whatever they hold and whatever is between them" {
  var rng = random.new(each(0..300))
  plans = List.filled_by(2 + rng.below(2), _ => some_plan(edit rng))
  between = samples.pick(edit rng, gaps + ["", "Thursday\n"])
  above = plans[0] + between + plans[1].lower_ascii().cut_text("sits where").0
  mistake = mistake_in(list, plans.join(between))
  expect mistake.starts_with("{split_lines(above).size}: \"Who sits where\" is already on line")
}
