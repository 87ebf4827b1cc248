// Runs of the command with --keep: who moves, and how the old plan is read.
import server/scenarios { CommandResult, run_command }
import ./command { changes_of, french_warning, keep, left_out_of, refusal, with_tool }
import ./lists { door_list, guest, pair, round_table }

test "one guest cancels and another comes, and nobody else moves" with scenarios {
  list = round_table("Rose", 5, "1")
    + "noise: Kitchen door\nlevel: loud\nnear: Rose place 3\ntable: Lily\nshape: long\nplaces: 4\n"
    + guest("Ada", "hearing: poor")
    + guest("Bo")
    + guest("Cy", "wheelchair: yes")
    + guest("Di")
    + guest("Luz", languages: "Spanish")
    + guest("Paco", languages: "English, Spanish")
    + guest("Ines", "hearing: poor", "Spanish")
  monday = door_list([
    "Ada   Rose, place 5",
    "Bo    Rose, place 2",
    "Cy    Rose, place 1",
    "Di    Lily, place 3",
    "Eve   Rose, place 4",
    "Luz   Lily, place 1",
    "Paco  Lily, place 2",
  ])

  with_tool(() => {
    tuesday = keep(list, monday)
    expect changes_of(tuesday)
      == ["Eve: not coming, was at Rose, place 4", "Ines: new, at Lily, place 4"]

    // A plan that was printed with --keep can be kept in its turn.
    expect keep(list, tuesday.stdout).stdout
      == tuesday.stdout.cut_text("Changes").0 + "Changes\n=======\nNone.\n"
  })
}

test "a guest whose one companion cancels is moved to another" with scenarios {
  list = round_table("Rose", 4)
    + round_table("Lily", 4)
    + guest("Ada", "friends: Bo")
    + guest("Bo")
    + guest("Cy", "friends: Di")
    + guest("Luz", "hearing: poor\nlistens: right only", "Spanish")
    + guest("Paco", "hearing: poor", "English, Spanish")
    + guest("Di")
  monday = door_list([
    "Ada   Rose, place 1",
    "Bo    Rose, place 2",
    "Cy    Lily, place 1",
    "Di    Lily, place 2",
    "Ines  Lily, place 4",
    "Luz   Lily, place 3",
    "Paco  Rose, place 3",
  ])

  with_tool(() => {
    expect changes_of(keep(list, monday)) == [
      "Ines: not coming, was at Lily, place 4",
      "Luz: moves from Lily, place 3 to Rose, place 4",
    ]
  })
}

test "a couple who need a wheelchair space stay at their table, and not with their friends"
    with scenarios {
  list = round_table("Rose", 5, "4")
    + round_table("Lily", 4, "1")
    + guest("Ada", "wheelchair: yes\nfriends: Di")
    + guest("Bo", "friends: Eve\nsits with: Ada")
    + guest("Cy")
    + guest("Di")
    + guest("Eve")
  monday = door_list([
    "Ada  Rose, place 1",
    "Bo   Rose, place 2",
    "Cy   Rose, place 3",
    "Di   Lily, place 3",
    "Eve  Lily, place 4",
  ])

  with_tool(() => {
    expect changes_of(keep(list, monday + "\nChanges\n=======\nEve: new, at Lily, place 4\n")) == [
      "Ada: moves from Rose, place 1 to Rose, place 4",
      "Bo: moves from Rose, place 2 to Rose, place 5",
    ]
  })
}

test "nobody is moved just to join a friend, but a promise outranks the old plan" with scenarios {
  list = round_table("Rose", 4)
    + round_table("Lily", 2)
    + guest("Ada", "friends: Cy")
    + guest("Bo")
    + guest("Cy")
    + guest("Di")
  monday = door_list([
    "DI     lily, place 1",
    "ada  Rose, place 1",
    "Bo         ROSE, place 3",
    "Cy  Lily, place 2",
  ])

  with_tool(() => {
    expect changes_of(keep(list, monday)) == ["None."]
    expect changes_of(keep(list + "sits at: Lily place 2", monday)) == [
      "Cy: moves from Lily, place 2 to Lily, place 1",
      "Di: moves from Lily, place 1 to Lily, place 2",
    ]
  })
}

test "guests whose table or place is gone are moved, and count toward a limit" with scenarios {
  list = round_table("Rose", 4, "4")
    + guest("Ada")
    + guest("Bo")
    + guest("Cy")
    + guest("Di", "wheelchair: yes")
  monday = door_list([
    "Ada  Rose, place 1",
    "Bo   Rose, place 2",
    "Cy   Lily, place 1",
    "Di   Rose, place 6",
    "Eve  Lily, place 2",
  ])

  with_tool(() => {
    expect changes_of(keep(list, monday)) == [
      "Cy: moves from Lily, place 1 to Rose, place 3",
      "Di: moves from Rose, place 6 to Rose, place 4",
      "Eve: not coming, was at Lily, place 2",
    ]

    refused = keep(list, monday, max_moves: "1")
    expect refused.exit_code == 1 and refused.stdout == ""
    expect refused.stderr.ends_with("needs --max-moves 2, and moves Cy, Di\n")
  })
}

test "either file may be standard input, but not both, and the old plan has to be there"
    with scenarios {
  with_tool(() => {
    monday = run_command("pair").stdout
    kept = keep(pair, monday)
    expect kept
      == CommandResult { stdout: "{monday}\nChanges\n=======\nNone.\n", stderr: french_warning }
    expect run_command("pair --keep -", input: monday) == kept
    expect run_command("- --keep monday", input: pair) == kept

    both = run_command("- --keep -", input: pair)
    expect both.exit_code == 2 and both.stdout == "" and both.stderr.contains("standard input")
    expect run_command("pair --keep x")
      == CommandResult { exit_code: 2, stderr: "luncheon: \"x\": no such file or folder\n" }
  })
}

test "an old plan with a mistake gets no plan, and no warnings" with scenarios {
  with_tool(() => {
    expect keep(pair, door_list(["Fay  Rose, place 1", "Émile  Rose, place 1"]))
      == refusal("monday: line 4: Rose, place 1 is already taken, on line 3")
    expect keep(pair, "")
      == refusal("monday: expected a saved plan, with the heading \"Who sits where\"")
    expect run_command("pair --keep -", input: door_list(["Fay"])) == refusal(
      "standard input: line 3: expected a name, two spaces and a place, as in \"Ada  Rose, place 3\""
    )
  })
}

test "an old plan may have names that the list can't, and they match none of today's"
    with scenarios {
  list = round_table("Table #1", 3) + guest("Ada") + guest("Bo")
  monday = door_list([
    "Ada              Table #1, place 1",
    "Bo               Table #1, place 2",
    "Cy # not coming  Table #1, place 3",
  ])

  with_tool(() => {
    expect changes_of(keep(list, monday, max_moves: "0"))
      == ["Cy # not coming: not coming, was at Table #1, place 3"]
    expect changes_of(
      keep(list + guest("Cy"), monday + "Bo: late  Table #1: A, place 1", max_moves: "0")
    )
      == [
        "Bo: late: not coming, was at Table #1: A, place 1",
        "Cy: new, at Table #1, place 3",
        "Cy # not coming: not coming, was at Table #1, place 3",
      ]
  })
}

// In the order Ada, Bo, Cy, Di, two are left out, and a swap would mend that.
fn two_languages() -> Text {
  round_table("Rose", 4)
    + guest("Ada")
    + guest("Bo", languages: "Spanish")
    + guest("Cy", "hearing: poor")
    + guest("Di", languages: "Spanish")
}

const in_order: List<Text> = [
  "Ada  Rose, place 1", "Bo   Rose, place 2", "Cy   Rose, place 3", "Di   Rose, place 4",
]

test "the guests below a blank line or a page break in the door list stay too" with scenarios {
  monday = "Who sits where\n==============\n\nAda  Rose, place 1\nBo  Rose, place 2\n\n"
    + "Cy  Rose, place 3\n\u{c}Di  Rose, place 4\n\nCHANGES\n=======\nDi: new, at Rose, place 4\n"
  with_tool(() => {
    kept = keep(two_languages(), monday, max_moves: "0")
    expect kept.stdout.contains(door_list(in_order)) and changes_of(kept) == ["None."]
    expect left_out_of(kept) == [
      "Ada (Rose, place 1): can hear Cy, but can't be heard in return.",
      "Cy (Rose, place 3): from this place, can't hear anyone who speaks English.",
    ]
  })
}

test "a wrong line below a blank one in the door list gets no plan" with scenarios {
  monday = door_list([in_order[0], in_order[1], "", in_order[2], "Di Rose 4"])
  with_tool(() => {
    expect keep(two_languages(), monday, max_moves: "0") == refusal(
      "monday: line 7: expected a name, two spaces and a place, as in \"Ada  Rose, place 3\""
    )
  })
}

test "a file with two plans in it gets no plan, even if they agree" with scenarios {
  with_tool(() => {
    first = run_command("-", input: two_languages()).stdout
    second = each(first, keep(two_languages(), door_list(in_order), max_moves: "0").stdout)
    expect keep(two_languages(), first + second, max_moves: "0") == refusal(
      "monday: line 47: \"Who sits where\" is already on line 19. Save each plan in a file of its own"
    )
  })
}

test "Turkish and Greek names and languages match in capitals, and print as the list has them"
    with scenarios {
  list = round_table("Rose", 4)
    + guest("Ada", languages: "İngilizce, ΕΛΛΗΝΙΚΑ")
    + guest("Bo", languages: "ingilizce")
    + guest("Ayşe Yılmaz", "hearing: poor\nlistens: left only", "ingilizce")
    + guest("Μαρία", languages: "Ελληνικά")
  monday = door_list(in_order[..2] + ["Ayşe YILMAZ  Rose, place 3", "ΜΑΡΙΑ  Rose, place 4"])
  with_tool(() => {
    kept = keep(list, monday, max_moves: "0")
    expect changes_of(kept) == ["None."] and kept.stderr == ""
    expect kept.stdout.contains("    1  Ada          Bo, Μαρία\n")
    expect left_out_of(kept)
      == ["Ayşe Yılmaz (Rose, place 3): from this place, can't hear anyone who speaks ingilizce."]
  })
}

test "a table with an iota under a letter matches the capitals that spell it out" with scenarios {
  list = round_table("Θρᾴκη", 2) + guest("Ada") + guest("Bo")
  with_tool(() => {
    kept = keep(list, door_list(["Ada  ΘΡΑΙΚΗ, place 2", "Bo   ΘΡΑΙΚΗ, place 1"]))
    expect kept.stdout.contains(door_list(["Ada  Θρᾴκη, place 2", "Bo   Θρᾴκη, place 1"]))
    expect changes_of(kept) == ["None."]
  })
}
