// Runs of the command with --max-moves.
import server/scenarios { run_command }
import ./command { changes_of, keep, left_out_of, refusal, with_tool }
import ./lists { door_list, guest, pair, round_table }

fn rose_and_lily(rose_size: Int, noisy_place: Int? = none) -> Text {
  tables = round_table("Rose", rose_size) + "table: Lily\nshape: long\nplaces: 3\n"
  place = noisy_place else return tables
  tables + "noise: Kitchen door\nlevel: loud\nnear: Rose place {place}\n"
}

test "each move that's allowed helps those it can, up to the plan that has no limit"
    with scenarios {
  list = rose_and_lily(4, noisy_place: 3)
    + guest("Ada", languages: "Czech, English")
    + guest("Bo", "hearing: poor", "English, Spanish")
    + guest("Cy", "hearing: poor", "Czech, English")
    + guest("Di", languages: "Czech, English")
    + guest("Eve")
    + guest("Flo", "hearing: poor", "Spanish")
  monday = door_list([
    "Ada  Rose, place 1",
    "Bo   Lily, place 3",
    "Cy   Rose, place 3",
    "Di   Rose, place 4",
    "Eve  Lily, place 1",
    "Flo  Rose, place 2",
  ])

  with_tool(() => {
    as_it_stands = keep(list, monday, max_moves: "0")
    expect as_it_stands.stdout.contains(monday) and changes_of(as_it_stands) == ["None."]
    expect left_out_of(as_it_stands) == [
      "Bo (Lily, place 3): from this place, can't hear anyone who speaks English or Spanish.",
      "Cy (Rose, place 3): from this noisy place, can't hear anyone who speaks Czech or English.",
      "Eve (Lily, place 1): can hear Bo, but can't be heard in return.",
      "Flo (Rose, place 2): nobody else at this table speaks Spanish.",
    ]

    one = keep(list, monday, max_moves: "1")
    expect changes_of(one) == ["Cy: moves from Rose, place 3 to Lily, place 2"]
    expect left_out_of(one) == ["Flo (Rose, place 2): nobody else at this table speaks Spanish."]

    // A later --keep can read it.
    expect keep(list, one.stdout, max_moves: "0").stdout
      == one.stdout.cut_text("Changes").0 + "Changes\n=======\nNone.\n"

    unlimited = keep(list, monday)
    expect changes_of(unlimited) == [
      "Bo: moves from Lily, place 3 to Lily, place 2",
      "Cy: moves from Rose, place 3 to Rose, place 2",
      "Flo: moves from Rose, place 2 to Lily, place 3",
    ]

    for limit in ["3", "50", "9".repeat(30)] {
      expect keep(list, monday, max_moves: limit) == unlimited
    }
  })
}

test "if one move does as much as two, one guest moves" with scenarios {
  list = rose_and_lily(5, noisy_place: 4)
    + guest("Ada", "hearing: poor", "Czech")
    + guest("Bo", "hearing: poor")
    + guest("Cy", "hearing: poor", "Spanish")
    + guest("Di", languages: "Czech, English")
    + guest("Eve", "hearing: fair", "Spanish")
    + guest("Flo", "hearing: fair", "Spanish")
  monday = door_list([
    "Ada  Rose, place 4",
    "Bo   Rose, place 2",
    "Cy   Lily, place 3",
    "Di   Rose, place 3",
    "Eve  Lily, place 1",
    "Flo  Rose, place 5",
  ])

  with_tool(() => {
    result = keep(list, monday, max_moves: "2")
    expect changes_of(result) == ["Flo: moves from Rose, place 5 to Lily, place 2"]
    expect left_out_of(result)
      == ["Ada (Rose, place 4): from this noisy place, can't hear anyone who speaks Czech."]
  })
}

test "guests who are new or aren't coming don't count toward the limit" with scenarios {
  list = rose_and_lily(5)
    + guest("Ada", "hearing: fair", "Czech")
    + guest("Bo", languages: "Czech")
    + guest("Cy", languages: "Czech")
    + guest("Di")
    + guest("Eve", languages: "Czech, English")
    + guest("Flo", "hearing: poor", "Czech, English")
  monday = door_list([
    "Ada  Lily, place 3",
    "Bo   Rose, place 1",
    "Cy   Rose, place 4",
    "Di   Lily, place 2",
    "Eve  Rose, place 5",
    "Hal  Rose, place 2",
  ])

  with_tool(() => {
    result = keep(list, monday, max_moves: "0")
    expect changes_of(result)
      == ["Flo: new, at Lily, place 1", "Hal: not coming, was at Rose, place 2"]
    expect left_out_of(result)
      == ["Ada (Lily, place 3): can hear Flo, but can't be heard in return."]
  })
}

test "a limit that the rules don't allow gets no plan, and the message names one that does"
    with scenarios {
  monday = door_list(["Ada  Rose, place 1", "Bo  Rose, place 2", "Cy  Rose, place 3"])
  list = round_table("Rose", 3, "1")
    + guest("Cy", each("wheelchair: yes", "sits at: Rose place 1"))
    + guest("Bo")
    + guest("Ada")
  with_tool(() => {
    for limit in ["0", "1"] {
      expect keep(list, monday, max_moves: limit) == refusal(
        "found no plan within --max-moves {limit}. Some guests have to move because a place is "
          + "gone, or for a wheelchair, a couple or a promise. The closest plan that was found "
          + "needs --max-moves 2, and moves Ada, Cy"
      )
    }

    expect changes_of(keep(list, monday, max_moves: "2")).size == 2

    // The limit isn't blamed if there's no way without it either.
    expect keep(list + guest("Di"), monday, max_moves: "0")
      == refusal("can't seat everyone: the list has 4 guests and 3 places")
  })
}

test "--max-moves needs --keep, and a whole number from 0 up" with scenarios {
  with_tool(() => {
    alone = run_command("pair --max-moves {each(0, 2)}")
    expect alone.exit_code == 2 and alone.stdout == "" and alone.stderr.contains("needs --keep")

    monday = run_command("pair").stdout
    for limit in ["-1", "1.5", "two", "1e3", ""] {
      wrong = keep(pair, monday, max_moves: limit)
      expect wrong.exit_code == 2 and wrong.stdout == ""
      expect wrong.stderr.lines()[0].contains("--max-moves")
    }
  })
}
