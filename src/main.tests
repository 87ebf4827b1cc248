// Runs of the command for a fresh plan. The main_*.tests files have its other jobs.
import server/scenarios { CommandResult, run_command }
import ./command { french_warning, with_tool }
import ./lists { guest, pair }

test "prints the plan for a file, or for standard input" with scenarios {
  stdout = """
    [W] wheelchair: take the chair away   ~ noisy   ~~ noisier   * friend

    Rose (round table for 2)
    ========================
          1 Émile
         .-------.
        /         \\
        \\         /
         '-------'
         2 Fay [W]

    Place  Guest  Can talk with
        1  Émile  Fay
        2  Fay    Émile

    Who sits where
    ==============
    Émile  Rose, place 1
    Fay    Rose, place 2

    Left out
    ========
    Nobody. Every guest has someone to talk with.

    """
  with_tool(() => {
    expect run_command("pair") == CommandResult { stdout, stderr: french_warning }
    expect run_command("-", input: pair) == CommandResult { stdout, stderr: french_warning }
  })
}

test "a missing file, a missing argument and help" with scenarios {
  with_tool(() => {
    expect run_command("x")
      == CommandResult { exit_code: 2, stderr: "luncheon: \"x\": no such file or folder\n" }
    expect run_command("").exit_code == 2
    expect run_command("--help").stdout.contains("usage")
  })
}

test "a seed repeats its plan, and other seeds give others" with scenarios {
  // The first seating puts Fay alone at Lily, and there are many equally good ways to mend that.
  roomy = pair.replace("places: 2", "places: 12").replace("spaces: 2", "spaces: 1-12")
    + "hearing: poor\ntable: Lily\nshape: round\nplaces: 1\nwheelchair spaces: 1"
  with_tool(() => {
    first = run_command("-", input: roomy)
    expect first.stdout.ends_with("Every guest has someone to talk with.\n")
    expect run_command("- --seed 1", input: roomy) == first
    expect [2, 3, 4].any(seed => run_command("- --seed {seed}", input: roomy) != first)
    expect run_command("pair --effort 2") == run_command("pair")
    expect run_command("pair --effort 0").exit_code == 2
  })
}

test "a plan with someone left out is still a plan" with scenarios {
  with_tool(() => {
    result = run_command("-", input: pair.replace("French, English", "French"))
    expect result.exit_code == 0
    expect result.stdout.lines().last_items(3) == [
      "========",
      "Émile (Rose, place 1): no other guest speaks French.",
      "Fay (Rose, place 2): no other guest speaks English.",
    ]
  })
}

const abebe_and_mali =
  "guest: Abebe\nlanguages: Amharic\nwheelchair: yes\nguest: Mali\nlanguages: Thai"

test "guests give up some company so that no table is silent" with scenarios {
  list = """
    table: Rose
      shape: round
      places: 4
      wheelchair spaces: 4
    table: Lily
      shape: round
      places: 2
      wheelchair spaces: 2
    noise: Kitchen door
      level: loud
      near: Rose place 1
    guest: Ada
      languages: English
      hearing: poor
      friends: Bo
    guest: Bo
      languages: English
      listens: right only
    guest: Cy
      languages: English
      wheelchair: yes
    guest: Di
      languages: English
    {abebe_and_mali}
    """
  ending = """
    Abebe  Rose, place 4
    Ada    Rose, place 2
    Bo     Rose, place 3
    Cy     Lily, place 2
    Di     Lily, place 1
    Mali   Rose, place 1

    Left out
    ========
    Abebe (Rose, place 4): no other guest speaks Amharic.
    Mali (Rose, place 1): no other guest speaks Thai.

    """
  with_tool(() => {
    expect run_command("-", input: list).stdout.ends_with(ending)
  })
}

test "a table stays silent if the only other way is to leave someone out" with scenarios {
  list = """
    table: Rose
      shape: round
      places: 3
      wheelchair spaces: 1
    table: Lily
      shape: round
      places: 2
      wheelchair spaces: 2
    guest: Ada
      languages: English
      wheelchair: yes
      friends: Bo
    guest: Bo
      languages: English
      listens: left only
    guest: Cy
      languages: English
    {abebe_and_mali}
    """
  ending = """
    Abebe  Lily, place 2
    Ada    Rose, place 1
    Bo     Rose, place 3
    Cy     Rose, place 2
    Mali   Lily, place 1

    Left out
    ========
    Abebe (Lily, place 2): no other guest speaks Amharic.
    Mali (Lily, place 1): no other guest speaks Thai.

    """
  with_tool(() => {
    expect run_command("-", input: list).stdout.ends_with(ending)
  })
}

test "a promise is kept, even if that leaves the guest out" with scenarios {
  list = """
    table: Rose
      shape: long
      places: 6
      wheelchair spaces: 4
    noise: Kitchen door
      level: loud
      near: Rose place 3
    guest: Ada
      languages: English
      hearing: poor
      sits at: Rose place 3
    guest: Bo
      languages: English
      sits at: Rose place 1
    guest: Cy
      languages: English
      wheelchair: yes
    guest: Di
      languages: English
      hearing: poor
    guest: Eve
      languages: English
      sits with: Bo
    """
  ending = """
    Ada  Rose, place 3
    Bo   Rose, place 1
    Cy   Rose, place 4
    Di   Rose, place 5
    Eve  Rose, place 2

    Left out
    ========
    Ada (Rose, place 3): from this noisy place, can't hear anyone who speaks English.

    """
  with_tool(() => {
    expect run_command("-", input: list).stdout.ends_with(ending)
  })
}

test "two noises add up at a promised place, at a long table with an odd number of places"
    with scenarios {
  list = "table: Window\nshape: long\nplaces: 5\nwheelchair spaces: 1\n"
    + "noise: Door\nlevel: loud\nnear: Window place 3\n"
    + "noise: Fan\nlevel: mild\nnear: Window place 3\n"
    + guest("Ada", "hearing: poor\nwheelchair: yes\nfriends: Zoe")
    + guest("Bo", "sits with: Ada")
    + guest("Cy", "hearing: fair\nsits at: Window place 4")
    + guest("Di", "hearing: poor")
    + guest("Eve", "sits at: Window place 3")
  stdout = """
    [W] wheelchair: take the chair away   ~ noisy   ~~ noisier   * friend

    Window (long table for 5)
    =========================
           +-----------+
           |           | 1 Ada [W]
      Di 5 |           | 2 Bo
      Cy 4 |           | 3 Eve ~~~
           +-----------+

    Place  Guest  Can talk with
        1  Ada    Bo
        2  Bo     Ada, Cy, Di
        3  Eve    nobody
        4  Cy     Bo, Di
        5  Di     Bo, Cy

    Who sits where
    ==============
    Ada  Window, place 1
    Bo   Window, place 2
    Cy   Window, place 4
    Di   Window, place 5
    Eve  Window, place 3

    Left out
    ========
    Eve (Window, place 3): from this noisy place, can't hear anyone who speaks English.

    """
  stderr = "luncheon: warning: line 15: the friend \"Zoe\" isn't on the guest list\n"
  with_tool(() => {
    expect run_command("-", input: list) == CommandResult { stdout, stderr }
  })
}

const january: [u8] = embed "../samples/january.txt"

test "in the sample, only the one speaker of Amharic is left out" {
  plan = improve(seat_everyone_or_explain(read_luncheon(january)), 1, 500)
  expect plan.left_out().map(guest => plan.luncheon.guests[guest].name) == ["Selam Bekele"]
}

// Changes one byte of the sample, or cuts the sample off there.
test "a damaged list gets a plan or a message, and never a panic" (position: u32, new_byte: u8?) {
  var input = copy january
  index = Int(position) % input.size
  if new_byte is some(byte) { input[index] = byte } else { input.truncate(index) }
  start = seat_everyone_or_explain(read_luncheon(input)) catch _ { return }
  expect report(start).contains("Left out")
}
