// These tests run the real main on a simulated machine.
import server/scenarios { CommandResult, read_file, run_command, write_file }
import ./lists { door_list, guest, pair, round_table }

fn with_tool(scene: fn()) {
  scenarios.run(main, autostart: false, files: [("pair", pair)], scene)
}

const french_warning = "luncheon: warning: line 9: only Émile lists the language \"French\"\n"

fn refusal(message: Str, warnings: Str = "") -> CommandResult {
  CommandResult { exit_code: 1, stderr: "{warnings}luncheon: {message}\n" }
}

test "prints the plan for a file, or for standard input" with scenarios {
  stdout = """
    [W] wheelchair: take the chair away   ~ noisy   ~~ noisier   * friend

    Rose (round table for 2)
    ========================
          1 Émile
         .-------.
        /         \\
        \\         /
         '-------'
         2 Fay [W]

    Place  Guest  Can talk with
        1  Émile  Fay
        2  Fay    Émile

    Who sits where
    ==============
    Émile  Rose, place 1
    Fay    Rose, place 2

    Left out
    ========
    Nobody. Every guest has someone to talk with.

    """
  with_tool(() => {
    expect run_command("pair") == CommandResult { stdout, stderr: french_warning }
    expect run_command("-", input: pair) == CommandResult { stdout, stderr: french_warning }
  })
}

test "a plan with someone left out is still a plan" with scenarios {
  with_tool(() => {
    result = run_command("-", input: pair.replace("French, English", "French"))
    expect result.exit_code == 0
    expect result.stdout.lines().last_items(3) == [
      "========",
      "Émile (Rose, place 1): no other guest speaks French.",
      "Fay (Rose, place 2): no other guest speaks English.",
    ]
  })
}

test "a friend who isn't listed gets a warning" with scenarios {
  with_tool(() => {
    result = run_command("-", input: pair + "friends: Zoe")
    expect result.exit_code == 0 and result.stdout == run_command("pair").stdout
    expect result.stderr
      == french_warning + "luncheon: warning: line 10: the friend \"Zoe\" isn't on the guest list\n"
  })
}

test "a list with a mistake, or that can't be seated, gets no plan" with scenarios {
  with_tool(() => {
    expect run_command("-", input: "") == refusal("the list has no guests")
    expect run_command("-", input: "guest: Al") == refusal("line 1: Al needs a \"languages:\" line")
    expect run_command("-", input: pair + "guest: Al\nlanguages: Urdu") == refusal(
      "can't seat everyone: the list has 3 guests and 2 places",
      french_warning + "luncheon: warning: line 11: only Al lists the language \"Urdu\"\n",
    )
    expect run_command("-", input: pair + "wheelchair: yes") == refusal(
      "can't seat everyone: the list has 2 wheelchairs and 1 wheelchair space",
      french_warning,
    )

    spaces_apart = pair.replace("places: 2", "places: 4").replace("spaces: 2", "spaces: 2, 4")
    expect run_command("-", input: spaces_apart + "wheelchair: yes\nsits with: Fay") == refusal(
      "can't seat everyone: Fay and Émile need two wheelchair spaces side by side, and no table "
        + "has them",
      french_warning,
    )

    apart = "table: Lily\nshape: round\nplaces: 1\n" + pair.replace("2", "1") + "sits with: Fay"
    expect run_command("-", input: apart) == refusal(
      "can't seat everyone: there's no way to put every couple side by side, with any wheelchairs "
        + "in their spaces. Add places or wheelchair spaces, or remove a \"sits with\" request",
      french_warning.replace("line 9", "line 12"),
    )
  })
}

test "a misspelled language gets a warning and a plan, and a stray mark gets no plan"
    with scenarios {
  list = """
    table: Rose
      shape: round
      places: 2
      wheelchair spaces: 1
    guest: Ada
      languages: English, Espanol
      wheelchair: yes
    guest: Bo
      languages: English, Español
    """
  with_tool(() => {
    expect run_command("-", input: list) == CommandResult {
      stdout: run_command("-", input: list.replace("Espanol", "Español")).stdout,
      stderr: "luncheon: warning: line 6: only Ada lists the language \"Espanol\"\n"
        + "luncheon: warning: line 9: only Bo lists the language \"Español\"\n",
    }

    expect run_command("-", input: list.replace(", Espanol", " # mostly"))
      == refusal("line 6: a language can't hold \"#\", but found \"English # mostly\"")
    expect run_command("-", input: list.replace("Espanol\n", ""))
      == refusal("line 6: a language can't hold \":\", but found \"wheelchair: yes\"")
  })
}

test "an unclear noise gets no plan, and a clear one lands on its place" with scenarios {
  list = """
    table: 1
      shape: round
      places: 2
      wheelchair spaces: 1
    table: 3
      shape: round
      places: 2
    noise: Fan
      level: mild
      near: 3, 1 place 2
    guest: Ada
      languages: English
      wheelchair: yes
    guest: Bo
      languages: English
    """
  with_tool(() => {
    clear = run_command("-", input: list)
    expect clear.exit_code == 0 and clear.stderr == ""
    expect clear.stdout.contains(" 1 Ada [W]\n") and clear.stdout.contains(" 2 Bo ~\n")

    unclear = run_command("-", input: list.replace("3, 1 place 2", "1 places 2, 3"))
    expect unclear.exit_code == 1 and unclear.stdout == ""
    expect unclear.stderr.starts_with("luncheon: line 10: \"3\" is unclear")
    expect run_command("-", input: list.replace("3, 1 place 2", ","))
      == refusal("line 10: near needs at least one table or place")
  })
}

const abebe_and_mali =
  "guest: Abebe\nlanguages: Amharic\nwheelchair: yes\nguest: Mali\nlanguages: Thai"

test "guests give up some company so that no table is silent" with scenarios {
  list = """
    table: Rose
      shape: round
      places: 4
      wheelchair spaces: 4
    table: Lily
      shape: round
      places: 2
      wheelchair spaces: 2
    noise: Kitchen door
      level: loud
      near: Rose place 1
    guest: Ada
      languages: English
      hearing: poor
      friends: Bo
    guest: Bo
      languages: English
      listens: right only
    guest: Cy
      languages: English
      wheelchair: yes
    guest: Di
      languages: English
    {abebe_and_mali}
    """
  ending = """
    Abebe  Rose, place 4
    Ada    Rose, place 2
    Bo     Rose, place 3
    Cy     Lily, place 2
    Di     Lily, place 1
    Mali   Rose, place 1

    Left out
    ========
    Abebe (Rose, place 4): no other guest speaks Amharic.
    Mali (Rose, place 1): no other guest speaks Thai.

    """
  with_tool(() => {
    expect run_command("-", input: list).stdout.ends_with(ending)
  })
}

test "a table stays silent if the only other way is to leave someone out" with scenarios {
  list = """
    table: Rose
      shape: round
      places: 3
      wheelchair spaces: 1
    table: Lily
      shape: round
      places: 2
      wheelchair spaces: 2
    guest: Ada
      languages: English
      wheelchair: yes
      friends: Bo
    guest: Bo
      languages: English
      listens: left only
    guest: Cy
      languages: English
    {abebe_and_mali}
    """
  ending = """
    Abebe  Lily, place 2
    Ada    Rose, place 1
    Bo     Rose, place 3
    Cy     Rose, place 2
    Mali   Lily, place 1

    Left out
    ========
    Abebe (Lily, place 2): no other guest speaks Amharic.
    Mali (Lily, place 1): no other guest speaks Thai.

    """
  with_tool(() => {
    expect run_command("-", input: list).stdout.ends_with(ending)
  })
}

test "a promise is kept, even if that leaves the guest out" with scenarios {
  list = """
    table: Rose
      shape: long
      places: 6
      wheelchair spaces: 4
    noise: Kitchen door
      level: loud
      near: Rose place 3
    guest: Ada
      languages: English
      hearing: poor
      sits at: Rose place 3
    guest: Bo
      languages: English
      sits at: Rose place 1
    guest: Cy
      languages: English
      wheelchair: yes
    guest: Di
      languages: English
      hearing: poor
    guest: Eve
      languages: English
      sits with: Bo
    """
  ending = """
    Ada  Rose, place 3
    Bo   Rose, place 1
    Cy   Rose, place 4
    Di   Rose, place 5
    Eve  Rose, place 2

    Left out
    ========
    Ada (Rose, place 3): from this noisy place, can't hear anyone who speaks English.

    """
  with_tool(() => {
    expect run_command("-", input: list).stdout.ends_with(ending)
  })
}

test "a promise that can't be kept gets no plan" with scenarios {
  rose = "table: Rose\nshape: round\nplaces: 4\nwheelchair spaces: 1\n"
  ada = "guest: Ada\nlanguages: English\n"
  bo = "guest: Bo\nlanguages: English\n"
  couple = "guest: Cy\nlanguages: English\nguest: Di\nlanguages: English\nsits with: Cy\n"
  opposite = "{rose}{ada}sits at: Rose place 1\n{bo}sits at: Rose place 3\n"
  with_tool(() => {
    expect run_command("-", input: "{rose}{ada}{bo}wheelchair: yes\nsits at: Rose place 3")
      == refusal("line 10: Rose place 3 has no room for Bo's wheelchair")
    expect run_command("-", input: opposite + couple) == refusal(
      "can't seat everyone: the promised places leave no way to put every couple side by side, and "
        + "every wheelchair in a space. Change or remove a \"sits at\" line"
    )
    expect run_command("-", input: opposite + "sits with: Ada") == refusal(
      "can't seat everyone: Ada and Bo sit together, but their \"sits at\" places aren't side by side"
    )

    // A mistake comes without the warnings, as on any other line.
    expect run_command("-", input: pair + "sits at: Rose place 3")
      == refusal("line 10: Rose has no place 3. It has 1 to 2")
  })
}

test "a seed repeats its plan, and other seeds give others" with scenarios {
  // The first seating puts Fay alone at Lily, and there are many equally good ways to mend that.
  roomy = pair.replace("places: 2", "places: 12").replace("spaces: 2", "spaces: 1-12")
    + "hearing: poor\ntable: Lily\nshape: round\nplaces: 1\nwheelchair spaces: 1"
  with_tool(() => {
    first = run_command("-", input: roomy)
    expect first.stdout.ends_with("Every guest has someone to talk with.\n")
    expect run_command("- --seed 1", input: roomy) == first
    expect [2, 3, 4].any(seed => run_command("- --seed {seed}", input: roomy) != first)
    expect run_command("pair --effort 2") == run_command("pair")
    expect run_command("pair --effort 0").exit_code == 2
  })
}

test "a missing file, a missing argument and help" with scenarios {
  with_tool(() => {
    expect run_command("x")
      == CommandResult { exit_code: 2, stderr: "luncheon: \"x\": no such file or folder\n" }
    expect run_command("").exit_code == 2
    expect run_command("--help").stdout.contains("usage")
  })
}

const january: [u8] = embed "../samples/january.txt"

test "in the sample, only the one speaker of Amharic is left out" {
  plan = improve(seat_everyone_or_explain(read_luncheon(january)), 1, 500)
  expect plan.left_out().map(guest => plan.luncheon.guests[guest].name) == ["Selam Bekele"]
}

// Changes one byte of the sample, or cuts the sample off there.
test "a damaged list gets a plan or a message, and never a panic" (position: u32, new_byte: u8?) {
  var input = copy january
  index = Int(position) % input.size
  if new_byte is some(byte) { input[index] = byte } else { input.truncate(index) }
  start = seat_everyone_or_explain(read_luncheon(input)) catch _ { return }
  expect report(start).contains("Left out")
}

// Saves the list and the old plan, and keeps that plan, within any limit. It mustn't be written to.
fn keep(list: Str, old_plan: Str, max_moves: Str? = none) -> CommandResult {
  write_file("list", list)
  write_file("monday", old_plan)
  limit = if max_moves is some(typed) { " --max-moves {typed}" } else { "" }
  result = run_command("list --keep monday{limit}")
  expect read_file("monday") == old_plan
  result
}

// Returns the lines under the heading "Changes".
fn changes_of(result: CommandResult) -> List<Text> {
  expect result.exit_code == 0
  changes = result.stdout.cut_text("\n\nChanges\n=======\n").1 else panic("there are no changes")
  changes.lines().map(line => Text(line))
}

test "one guest cancels and another comes, and nobody else moves" with scenarios {
  list = round_table("Rose", 5, "1")
    + "noise: Kitchen door\nlevel: loud\nnear: Rose place 3\ntable: Lily\nshape: long\nplaces: 4\n"
    + guest("Ada", "hearing: poor")
    + guest("Bo")
    + guest("Cy", "wheelchair: yes")
    + guest("Di")
    + guest("Luz", languages: "Spanish")
    + guest("Paco", languages: "English, Spanish")
    + guest("Ines", "hearing: poor", "Spanish")
  monday = door_list([
    "Ada   Rose, place 5",
    "Bo    Rose, place 2",
    "Cy    Rose, place 1",
    "Di    Lily, place 3",
    "Eve   Rose, place 4",
    "Luz   Lily, place 1",
    "Paco  Lily, place 2",
  ])

  with_tool(() => {
    tuesday = keep(list, monday)
    expect changes_of(tuesday)
      == ["Eve: not coming, was at Rose, place 4", "Ines: new, at Lily, place 4"]

    // A plan that was printed with --keep can be kept in its turn.
    expect keep(list, tuesday.stdout).stdout
      == tuesday.stdout.cut_text("Changes").0 + "Changes\n=======\nNone.\n"
  })
}

test "a guest whose one companion cancels is moved to another" with scenarios {
  list = round_table("Rose", 4)
    + round_table("Lily", 4)
    + guest("Ada", "friends: Bo")
    + guest("Bo")
    + guest("Cy", "friends: Di")
    + guest("Luz", "hearing: poor\nlistens: right only", "Spanish")
    + guest("Paco", "hearing: poor", "English, Spanish")
    + guest("Di")
  monday = door_list([
    "Ada   Rose, place 1",
    "Bo    Rose, place 2",
    "Cy    Lily, place 1",
    "Di    Lily, place 2",
    "Ines  Lily, place 4",
    "Luz   Lily, place 3",
    "Paco  Rose, place 3",
  ])

  with_tool(() => {
    expect changes_of(keep(list, monday)) == [
      "Ines: not coming, was at Lily, place 4",
      "Luz: moves from Lily, place 3 to Rose, place 4",
    ]
  })
}

test "a couple who need a wheelchair space stay at their table, and not with their friends"
    with scenarios {
  list = round_table("Rose", 5, "4")
    + round_table("Lily", 4, "1")
    + guest("Ada", "wheelchair: yes\nfriends: Di")
    + guest("Bo", "friends: Eve\nsits with: Ada")
    + guest("Cy")
    + guest("Di")
    + guest("Eve")
  monday = door_list([
    "Ada  Rose, place 1",
    "Bo   Rose, place 2",
    "Cy   Rose, place 3",
    "Di   Lily, place 3",
    "Eve  Lily, place 4",
  ])

  with_tool(() => {
    expect changes_of(keep(list, monday + "\nChanges\n=======\nEve: new, at Lily, place 4\n")) == [
      "Ada: moves from Rose, place 1 to Rose, place 4",
      "Bo: moves from Rose, place 2 to Rose, place 5",
    ]
  })
}

test "nobody is moved just to join a friend, but a promise outranks the old plan" with scenarios {
  list = round_table("Rose", 4)
    + round_table("Lily", 2)
    + guest("Ada", "friends: Cy")
    + guest("Bo")
    + guest("Cy")
    + guest("Di")
  monday = door_list([
    "DI     lily, place 1",
    "ada  Rose, place 1",
    "Bo         ROSE, place 3",
    "Cy  Lily, place 2",
  ])

  with_tool(() => {
    expect changes_of(keep(list, monday)) == ["None."]
    expect changes_of(keep(list + "sits at: Lily place 2", monday)) == [
      "Cy: moves from Lily, place 2 to Lily, place 1",
      "Di: moves from Lily, place 1 to Lily, place 2",
    ]
  })
}

test "an old plan with a mistake gets no plan, and no warnings" with scenarios {
  with_tool(() => {
    expect keep(pair, door_list(["Fay  Rose, place 1", "Émile  Rose, place 1"]))
      == refusal("monday: line 4: Rose, place 1 is already taken, on line 3")
    expect keep(pair, "")
      == refusal("monday: expected a saved plan, with the heading \"Who sits where\"")
    expect run_command("pair --keep -", input: door_list(["Fay"])) == refusal(
      "standard input: line 3: expected a name, two spaces and a place, as in \"Ada  Rose, place 3\""
    )
  })
}

test "either file may be standard input, but not both, and the old plan has to be there"
    with scenarios {
  with_tool(() => {
    monday = run_command("pair").stdout
    kept = keep(pair, monday)
    expect kept
      == CommandResult { stdout: "{monday}\nChanges\n=======\nNone.\n", stderr: french_warning }
    expect run_command("pair --keep -", input: monday) == kept
    expect run_command("- --keep monday", input: pair) == kept

    both = run_command("- --keep -", input: pair)
    expect both.exit_code == 2 and both.stdout == "" and both.stderr.contains("standard input")
    expect run_command("pair --keep x")
      == CommandResult { exit_code: 2, stderr: "luncheon: \"x\": no such file or folder\n" }
  })
}

fn left_out_of(result: CommandResult) -> List<Text> {
  rest = result.stdout.cut_text("\n\nLeft out\n========\n").1 else panic("there's no such list")
  rest.cut_text("\n\n").0.lines().map(line => Text(line))
}

fn rose_and_lily(rose_size: Int, noisy_place: Int? = none) -> Text {
  tables = round_table("Rose", rose_size) + "table: Lily\nshape: long\nplaces: 3\n"
  place = noisy_place else return tables
  tables + "noise: Kitchen door\nlevel: loud\nnear: Rose place {place}\n"
}

test "each move that's allowed helps those it can, up to the plan that has no limit"
    with scenarios {
  list = rose_and_lily(4, noisy_place: 3)
    + guest("Ada", languages: "Czech, English")
    + guest("Bo", "hearing: poor", "English, Spanish")
    + guest("Cy", "hearing: poor", "Czech, English")
    + guest("Di", languages: "Czech, English")
    + guest("Eve")
    + guest("Flo", "hearing: poor", "Spanish")
  monday = door_list([
    "Ada  Rose, place 1",
    "Bo   Lily, place 3",
    "Cy   Rose, place 3",
    "Di   Rose, place 4",
    "Eve  Lily, place 1",
    "Flo  Rose, place 2",
  ])

  with_tool(() => {
    as_it_stands = keep(list, monday, max_moves: "0")
    expect as_it_stands.stdout.contains(monday) and changes_of(as_it_stands) == ["None."]
    expect left_out_of(as_it_stands) == [
      "Bo (Lily, place 3): from this place, can't hear anyone who speaks English or Spanish.",
      "Cy (Rose, place 3): from this noisy place, can't hear anyone who speaks Czech or English.",
      "Eve (Lily, place 1): can hear Bo, but can't be heard in return.",
      "Flo (Rose, place 2): nobody else at this table speaks Spanish.",
    ]

    one = keep(list, monday, max_moves: "1")
    expect changes_of(one) == ["Cy: moves from Rose, place 3 to Lily, place 2"]
    expect left_out_of(one) == ["Flo (Rose, place 2): nobody else at this table speaks Spanish."]

    // A later --keep can read it.
    expect keep(list, one.stdout, max_moves: "0").stdout
      == one.stdout.cut_text("Changes").0 + "Changes\n=======\nNone.\n"

    unlimited = keep(list, monday)
    expect changes_of(unlimited) == [
      "Bo: moves from Lily, place 3 to Lily, place 2",
      "Cy: moves from Rose, place 3 to Rose, place 2",
      "Flo: moves from Rose, place 2 to Lily, place 3",
    ]

    for limit in ["3", "50", "9".repeat(30)] {
      expect keep(list, monday, max_moves: limit) == unlimited
    }
  })
}

test "if one move does as much as two, one guest moves" with scenarios {
  list = rose_and_lily(5, noisy_place: 4)
    + guest("Ada", "hearing: poor", "Czech")
    + guest("Bo", "hearing: poor")
    + guest("Cy", "hearing: poor", "Spanish")
    + guest("Di", languages: "Czech, English")
    + guest("Eve", "hearing: fair", "Spanish")
    + guest("Flo", "hearing: fair", "Spanish")
  monday = door_list([
    "Ada  Rose, place 4",
    "Bo   Rose, place 2",
    "Cy   Lily, place 3",
    "Di   Rose, place 3",
    "Eve  Lily, place 1",
    "Flo  Rose, place 5",
  ])

  with_tool(() => {
    result = keep(list, monday, max_moves: "2")
    expect changes_of(result) == ["Flo: moves from Rose, place 5 to Lily, place 2"]
    expect left_out_of(result)
      == ["Ada (Rose, place 4): from this noisy place, can't hear anyone who speaks Czech."]
  })
}

test "guests who are new or aren't coming don't count toward the limit" with scenarios {
  list = rose_and_lily(5)
    + guest("Ada", "hearing: fair", "Czech")
    + guest("Bo", languages: "Czech")
    + guest("Cy", languages: "Czech")
    + guest("Di")
    + guest("Eve", languages: "Czech, English")
    + guest("Flo", "hearing: poor", "Czech, English")
  monday = door_list([
    "Ada  Lily, place 3",
    "Bo   Rose, place 1",
    "Cy   Rose, place 4",
    "Di   Lily, place 2",
    "Eve  Rose, place 5",
    "Hal  Rose, place 2",
  ])

  with_tool(() => {
    result = keep(list, monday, max_moves: "0")
    expect changes_of(result)
      == ["Flo: new, at Lily, place 1", "Hal: not coming, was at Rose, place 2"]
    expect left_out_of(result)
      == ["Ada (Lily, place 3): can hear Flo, but can't be heard in return."]
  })
}

test "a limit that the rules don't allow gets no plan, and the message names one that does"
    with scenarios {
  monday = door_list(["Ada  Rose, place 1", "Bo  Rose, place 2", "Cy  Rose, place 3"])
  list = round_table("Rose", 3, "1")
    + guest("Cy", each("wheelchair: yes", "sits at: Rose place 1"))
    + guest("Bo")
    + guest("Ada")
  with_tool(() => {
    for limit in ["0", "1"] {
      expect keep(list, monday, max_moves: limit) == refusal(
        "found no plan within --max-moves {limit}. Some guests have to move because a place is "
          + "gone, or for a wheelchair, a couple or a promise. The closest plan that was found "
          + "needs --max-moves 2, and moves Ada, Cy"
      )
    }

    expect changes_of(keep(list, monday, max_moves: "2")).size == 2

    // The limit isn't blamed if there's no way without it either.
    expect keep(list + guest("Di"), monday, max_moves: "0")
      == refusal("can't seat everyone: the list has 4 guests and 3 places")
  })
}

test "--max-moves needs --keep, and a whole number from 0 up" with scenarios {
  with_tool(() => {
    alone = run_command("pair --max-moves {each(0, 2)}")
    expect alone.exit_code == 2 and alone.stdout == "" and alone.stderr.contains("needs --keep")

    monday = run_command("pair").stdout
    for limit in ["-1", "1.5", "two", "1e3", ""] {
      wrong = keep(pair, monday, max_moves: limit)
      expect wrong.exit_code == 2 and wrong.stdout == ""
      expect wrong.stderr.lines()[0].contains("--max-moves")
    }
  })
}

test "a detail or a remark in a guest's name gets no plan" with scenarios {
  rose = round_table("Rose", 4, "3")
  ada = guest("Ada")
  with_tool(() => {
    expect run_command("-", input: rose + ada + guest("Bo wheelchair: yes"))
      == refusal("line 8: a guest's name can't hold \":\", but found \"Bo wheelchair: yes\"")
    expect run_command("-", input: rose + guest("Ada # not coming") + guest("Bo"))
      == refusal("line 5: a guest's name can't hold \"#\", but found \"Ada # not coming\"")

    for label in ["friends", "sits with"] {
      expect run_command("-", input: rose + ada + guest("Bo", "{label}: Ada # from the choir"))
        == refusal("line 10: a guest's name can't hold \"#\", but found \"Ada # from the choir\"")
    }

    // The line at fault is given, and not the next one, whose languages would be Ada's second.
    expect run_command(
      "-",
      input: rose + guest("Ada", "friends: Cy, Bo guest: Bo\nlanguages: Thai"),
    ) == refusal("line 7: a guest's name can't hold \":\", but found \"Bo guest: Bo\"")
  })
}

test "a table's name can't hold a colon, and a noise's can" with scenarios {
  with_tool(() => {
    expect run_command("-", input: pair.replace("Rose", "Rose places: 4"))
      == refusal("line 1: a table's name can't hold \":\", but found \"Rose places: 4\"")
    expect run_command("-", input: pair + "noise: Fan #2: old\nlevel: mild\nnear: Rose").exit_code
      == 0
  })
}

test "an old plan may have names that the list can't, and they match none of today's"
    with scenarios {
  list = round_table("Table #1", 3) + guest("Ada") + guest("Bo")
  monday = door_list([
    "Ada              Table #1, place 1",
    "Bo               Table #1, place 2",
    "Cy # not coming  Table #1, place 3",
  ])

  with_tool(() => {
    expect changes_of(keep(list, monday, max_moves: "0"))
      == ["Cy # not coming: not coming, was at Table #1, place 3"]
    expect changes_of(
      keep(list + guest("Cy"), monday + "Bo: late  Table #1: A, place 1", max_moves: "0")
    )
      == [
        "Bo: late: not coming, was at Table #1: A, place 1",
        "Cy: new, at Table #1, place 3",
        "Cy # not coming: not coming, was at Table #1, place 3",
      ]
  })
}

// In the order Ada, Bo, Cy, Di, two are left out, and a swap would mend that.
fn two_languages() -> Text {
  round_table("Rose", 4)
    + guest("Ada")
    + guest("Bo", languages: "Spanish")
    + guest("Cy", "hearing: poor")
    + guest("Di", languages: "Spanish")
}

const in_order: List<Text> = [
  "Ada  Rose, place 1", "Bo   Rose, place 2", "Cy   Rose, place 3", "Di   Rose, place 4",
]

test "the guests below a blank line or a page break in the door list stay too" with scenarios {
  monday = "Who sits where\n==============\n\nAda  Rose, place 1\nBo  Rose, place 2\n\n"
    + "Cy  Rose, place 3\n\u{c}Di  Rose, place 4\n\nCHANGES\n=======\nDi: new, at Rose, place 4\n"
  with_tool(() => {
    kept = keep(two_languages(), monday, max_moves: "0")
    expect kept.stdout.contains(door_list(in_order)) and changes_of(kept) == ["None."]
    expect left_out_of(kept) == [
      "Ada (Rose, place 1): can hear Cy, but can't be heard in return.",
      "Cy (Rose, place 3): from this place, can't hear anyone who speaks English.",
    ]
  })
}

test "a wrong line below a blank one in the door list gets no plan" with scenarios {
  monday = door_list([in_order[0], in_order[1], "", in_order[2], "Di Rose 4"])
  with_tool(() => {
    expect keep(two_languages(), monday, max_moves: "0") == refusal(
      "monday: line 7: expected a name, two spaces and a place, as in \"Ada  Rose, place 3\""
    )
  })
}

test "a file with two plans in it gets no plan, even if they agree" with scenarios {
  with_tool(() => {
    first = run_command("-", input: two_languages()).stdout
    second = each(first, keep(two_languages(), door_list(in_order), max_moves: "0").stdout)
    expect keep(two_languages(), first + second, max_moves: "0") == refusal(
      "monday: line 47: \"Who sits where\" is already on line 19. Save each plan in a file of its own"
    )
  })
}

test "Turkish and Greek names and languages match in capitals, and print as the list has them"
    with scenarios {
  list = round_table("Rose", 4)
    + guest("Ada", languages: "İngilizce, ΕΛΛΗΝΙΚΑ")
    + guest("Bo", languages: "ingilizce")
    + guest("Ayşe Yılmaz", "hearing: poor\nlistens: left only", "ingilizce")
    + guest("Μαρία", languages: "Ελληνικά")
  monday = door_list(in_order[..2] + ["Ayşe YILMAZ  Rose, place 3", "ΜΑΡΙΑ  Rose, place 4"])
  with_tool(() => {
    kept = keep(list, monday, max_moves: "0")
    expect changes_of(kept) == ["None."] and kept.stderr == ""
    expect kept.stdout.contains("    1  Ada          Bo, Μαρία\n")
    expect left_out_of(kept)
      == ["Ayşe Yılmaz (Rose, place 3): from this place, can't hear anyone who speaks ingilizce."]
  })
}

test "a guest who is listed again in capitals doesn't get a second chair" with scenarios {
  (name, again) = each(("Ayşe Yılmaz", "AYŞE YILMAZ"), ("Μαρία", "ΜΑΡΙΑ"), ("Sıla", "Sila"))
  with_tool(() => {
    expect run_command("-", input: round_table("Rose", 4) + guest(name) + guest(again))
      == refusal("line 8: {again} is already listed, on line 5")
  })
}
