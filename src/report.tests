import random
import ./first_seating { seat_everyone_or_explain }
import ./read_luncheon { read_luncheon }
import ./read_old_plan { read_old_plan }
import ./samples

// Seats the guests at these places, which are counted from 1 through the whole room.
fn plan_for(list: Str, numbers: [Int]) -> Plan {
  luncheon = read_luncheon(list)
  places = luncheon.places()
  Plan.of(luncheon, numbers.map(number => places[number - 1])) else panic("a rule is broken")
}

test "a table shows its wheelchairs, noise, empty places, friends and who can talk" {
  list = """
    table: Rose
      shape: long
      places: 6
      wheelchair spaces: 1, 6
    table: Lily
      shape: round
      places: 4
    noise: Kitchen
      level: loud
      near: Rose places 3-4
    guest: Ben
      languages: English
    guest: Ada
      languages: English
      wheelchair: yes
      friends: Ben
    guest: Cy
      languages: English
    guest: Mei
      languages: Cantonese
    """
  tables = """
    Rose (long table for 6)
    =======================
                   +-----------+
             Mei 6 |           | 1 Ada [W]
         (empty) 5 |           | 2 Ben
      (empty) ~~ 4 |           | 3 Cy ~~
                   +-----------+

    Place  Guest  Can talk with
        1  Ada    Ben*
        2  Ben    Ada*, Cy
        3  Cy     Ben
        6  Mei    nobody

    Lily (round table for 4)
    ========================
    Nobody sits here.
    """
  expect report(plan_for(list, [2, 1, 3, 6])).contains(tables)
}

test "each guest who is left out is named, with the reason" {
  list = """
    table: Rose
      shape: round
      places: 6
    table: Lily
      shape: round
      places: 2
    noise: Fan
      level: mild
      near: Rose place 2
    guest: Ada
      languages: English
    guest: Ben
      languages: English
      hearing: poor
    guest: Mei
      languages: Cantonese, Hakka
    guest: Ivan
      languages: Russian
    guest: Olga
      languages: Russian, Polish
    guest: Pia
      languages: Polish
    """
  expect left_out_list(plan_for(list, [1, 2, 3, 4, 7, 8])).lines()[2..] == [
    "Ada (Rose, place 1): can hear Ben, but can't be heard in return.",
    "Ben (Rose, place 2): from this noisy place, can't hear anyone who speaks English.",
    "Ivan (Rose, place 4): nobody else at this table speaks Russian.",
    "Mei (Rose, place 3): no other guest speaks Cantonese or Hakka.",
  ]
}

// A first seating leaves many guests out, unlike the plans that the search returns.
test "any plan is printed with each guest in their place, and just the silent ones named" (
  seed: u32,
) {
  plan = seat_everyone_or_explain(samples.random_luncheon(seed, 24)) catch _ { return }
  words = report(plan).words().list().join(" ") + " "
  (tables, some(lists)) = words.cut_text("Who sits where") else panic("there's no door list")
  (door, some(left_out)) = lists.cut_text("Left out") else panic("there's no left-out list")

  for at, guest in plan.luncheon.guests {
    (name, index, number) = (guest.name, plan.places[at].table_index, plan.places[at].number)
    expect door.count(" {name} ") == 1 and door.contains(" {name} T{index}, place {number} ")
    expect left_out.count(" {name} (") == Int(plan.companions(at).is_empty())

    section = tables.cut_text(" T{index} (").1 else panic("the table isn't shown")
    drawing = section.cut_text("Place Guest").0
    marked = ["[W]", "~~", "~"]
    labels = " " + drawing.words().filter(word => not marked.has(word)).join(" ") + " "
    expect labels.count(" {name} ") == 1
    expect labels.contains(" {number} {name} ") or labels.contains(" {name} {number} |")
    expect drawing.contains(" {name} [W]") == guest.uses_wheelchair
  }
}

test "the lists of names are in alphabetical order, whatever the accents" {
  names = "Ángel Azar Émile Eva Łucja Lucy María Mario Øyvind Zoe".words().list()
  list = "table: Rose\nshape: round\nplaces: 10\n"
    + names.reversed().map(name => "guest: {name}\nlanguages: {name}\n").join("")
  plan = plan_for(list, List.filled_by(10, at => at + 1))
  printed = each(door_list(plan), left_out_list(plan))
  expect printed.lines()[2..].map(line => line.cut(' ').0) == names
}

fn keeping(door_lines: Str, plan: Plan) -> Plan {
  var luncheon = copy plan.luncheon
  luncheon.old_plan = read_old_plan("Who sits where\n{door_lines}", luncheon)
  Plan.of(luncheon, plan.places) else panic("the old plan has no say in the rules")
}

test "changes come last, in alphabetical order, and spelled as in today's list if they can be" {
  list = "table: Rose\nshape: round\nplaces: 6\n"
    + ["Zoe", "Eva", "Émile", "Bo", "Ada"].map(name => "guest: {name}\nlanguages: a\n").join("")
  plan = plan_for(list, [1, 2, 3, 4, 5])
  door_lines = """
    ZOE  rose, place 9
    éric  ROSE, place 2
    émile  lily, place 3
    Bo  Rose, place 4
    cy  lily, place 1
    Ada  Rose, place 1
    """
  changes = """

    Changes
    =======
    Ada: moves from Rose, place 1 to Rose, place 5
    cy: not coming, was at lily, place 1
    Émile: moves from lily, place 3 to Rose, place 3
    éric: not coming, was at Rose, place 2
    Eva: new, at Rose, place 2
    Zoe: moves from Rose, place 9 to Rose, place 1

    """
  expect report(keeping(door_lines, plan)) == report(plan) + changes

  as_it_was = door_list(plan).lines()[2..].join("\n")
  expect report(keeping(as_it_was, plan)) == report(plan) + "\nChanges\n=======\nNone.\n"
}

test "the changes are just the differences between the two door lists" (seed: u32) {
  var rng = random.new(seed)
  plan = seat_everyone_or_explain(samples.random_luncheon(seed, 24)) catch _ { return }
  var door_lines = "", expected = List<Text>()
  for at, place in plan.places {
    now = "T{place.table_index}, place {place.number}"
    was = samples.pick(edit rng, [
      "T{place.table_index}, place {at + 11}",
      "X{at}, place {place.number}",
    ])
    match rng.below(4) {
      0 => door_lines.add("G{at}  {now}\n")
      1 => {
        door_lines.add("G{at}  {was}\n")
        expected.push("G{at}: moves from {was} to {now}")
      }
      else => {
        door_lines.add("H{at}  {now}\n")
        expected.push("G{at}: new, at {now}")
        expected.push("H{at}: not coming, was at {now}")
      }
    }
  }

  printed = report(keeping(door_lines, plan)).cut_text("\nChanges\n=======\n").1 else ""
  expect printed.lines().map(line => Text(line))
    == expected.sorted_by(line => Text(line.cut(':').0))
}
