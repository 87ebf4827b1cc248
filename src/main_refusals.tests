// Runs of the command on lists that have a mistake, get a warning or can't be seated.
import server/scenarios { CommandResult, run_command }
import ./command { french_warning, refusal, with_tool }
import ./lists { guest, pair, round_table }

test "a list with a mistake, or that can't be seated, gets no plan" with scenarios {
  with_tool(() => {
    expect run_command("-", input: "") == refusal("the list has no guests")
    expect run_command("-", input: "guest: Al") == refusal("line 1: Al needs a \"languages:\" line")
    expect run_command("-", input: pair + "guest: Al\nlanguages: Urdu") == refusal(
      "can't seat everyone: the list has 3 guests and 2 places",
      french_warning + "luncheon: warning: line 11: only Al lists the language \"Urdu\"\n",
    )
    expect run_command("-", input: pair + "wheelchair: yes") == refusal(
      "can't seat everyone: the list has 2 wheelchairs and 1 wheelchair space",
      french_warning,
    )

    spaces_apart = pair.replace("places: 2", "places: 4").replace("spaces: 2", "spaces: 2, 4")
    expect run_command("-", input: spaces_apart + "wheelchair: yes\nsits with: Fay") == refusal(
      "can't seat everyone: Fay and Émile need two wheelchair spaces side by side, and no table "
        + "has them",
      french_warning,
    )

    apart = "table: Lily\nshape: round\nplaces: 1\n" + pair.replace("2", "1") + "sits with: Fay"
    expect run_command("-", input: apart) == refusal(
      "can't seat everyone: there's no way to put every couple side by side, with any wheelchairs "
        + "in their spaces. Add places or wheelchair spaces, or remove a \"sits with\" request",
      french_warning.replace("line 9", "line 12"),
    )
  })
}

test "two wheelchair spaces across a long table aren't side by side" with scenarios {
  list = "table: Rose\nshape: long\nplaces: 4\nwheelchair spaces: 2, 3\n"
    + guest("Ada", "wheelchair: yes")
    + guest("Bo", "wheelchair: yes\nsits with: Ada")
  with_tool(() => {
    expect run_command("-", input: list) == refusal(
      "can't seat everyone: Ada and Bo need two wheelchair spaces side by side, and no table has them"
    )
  })
}

test "a promise that can't be kept gets no plan" with scenarios {
  rose = "table: Rose\nshape: round\nplaces: 4\nwheelchair spaces: 1\n"
  ada = "guest: Ada\nlanguages: English\n"
  bo = "guest: Bo\nlanguages: English\n"
  couple = "guest: Cy\nlanguages: English\nguest: Di\nlanguages: English\nsits with: Cy\n"
  opposite = "{rose}{ada}sits at: Rose place 1\n{bo}sits at: Rose place 3\n"
  with_tool(() => {
    expect run_command("-", input: "{rose}{ada}{bo}wheelchair: yes\nsits at: Rose place 3")
      == refusal("line 10: Rose place 3 has no room for Bo's wheelchair")
    expect run_command("-", input: opposite + couple) == refusal(
      "can't seat everyone: the promised places leave no way to put every couple side by side, and "
        + "every wheelchair in a space. Change or remove a \"sits at\" line"
    )
    expect run_command("-", input: opposite + "sits with: Ada") == refusal(
      "can't seat everyone: Ada and Bo sit together, but their \"sits at\" places aren't side by side"
    )

    // A mistake comes without the warnings, as on any other line.
    expect run_command("-", input: pair + "sits at: Rose place 3")
      == refusal("line 10: Rose has no place 3. It has 1 to 2")
  })
}

test "a friend who isn't listed gets a warning" with scenarios {
  with_tool(() => {
    result = run_command("-", input: pair + "friends: Zoe")
    expect result.exit_code == 0 and result.stdout == run_command("pair").stdout
    expect result.stderr
      == french_warning + "luncheon: warning: line 10: the friend \"Zoe\" isn't on the guest list\n"
  })
}

test "a misspelled language gets a warning and a plan, and a stray mark gets no plan"
    with scenarios {
  list = """
    table: Rose
      shape: round
      places: 2
      wheelchair spaces: 1
    guest: Ada
      languages: English, Espanol
      wheelchair: yes
    guest: Bo
      languages: English, Español
    """
  with_tool(() => {
    expect run_command("-", input: list) == CommandResult {
      stdout: run_command("-", input: list.replace("Espanol", "Español")).stdout,
      stderr: "luncheon: warning: line 6: only Ada lists the language \"Espanol\"\n"
        + "luncheon: warning: line 9: only Bo lists the language \"Español\"\n",
    }

    expect run_command("-", input: list.replace(", Espanol", " # mostly"))
      == refusal("line 6: a language can't hold \"#\", but found \"English # mostly\"")
    expect run_command("-", input: list.replace("Espanol\n", ""))
      == refusal("line 6: a language can't hold \":\", but found \"wheelchair: yes\"")
  })
}

test "an unclear noise gets no plan, and a clear one lands on its place" with scenarios {
  list = """
    table: 1
      shape: round
      places: 2
      wheelchair spaces: 1
    table: 3
      shape: round
      places: 2
    noise: Fan
      level: mild
      near: 3, 1 place 2
    guest: Ada
      languages: English
      wheelchair: yes
    guest: Bo
      languages: English
    """
  with_tool(() => {
    clear = run_command("-", input: list)
    expect clear.exit_code == 0 and clear.stderr == ""
    expect clear.stdout.contains(" 1 Ada [W]\n") and clear.stdout.contains(" 2 Bo ~\n")

    unclear = run_command("-", input: list.replace("3, 1 place 2", "1 places 2, 3"))
    expect unclear.exit_code == 1 and unclear.stdout == ""
    expect unclear.stderr.starts_with("luncheon: line 10: \"3\" is unclear")
    expect run_command("-", input: list.replace("3, 1 place 2", ","))
      == refusal("line 10: near needs at least one table or place")
  })
}

test "a detail or a remark in a guest's name gets no plan" with scenarios {
  rose = round_table("Rose", 4, "3")
  ada = guest("Ada")
  with_tool(() => {
    expect run_command("-", input: rose + ada + guest("Bo wheelchair: yes"))
      == refusal("line 8: a guest's name can't hold \":\", but found \"Bo wheelchair: yes\"")
    expect run_command("-", input: rose + guest("Ada # not coming") + guest("Bo"))
      == refusal("line 5: a guest's name can't hold \"#\", but found \"Ada # not coming\"")

    for label in ["friends", "sits with"] {
      expect run_command("-", input: rose + ada + guest("Bo", "{label}: Ada # from the choir"))
        == refusal("line 10: a guest's name can't hold \"#\", but found \"Ada # from the choir\"")
    }

    // The line at fault is given, and not the next one, whose languages would be Ada's second.
    expect run_command(
      "-",
      input: rose + guest("Ada", "friends: Cy, Bo guest: Bo\nlanguages: Thai"),
    ) == refusal("line 7: a guest's name can't hold \":\", but found \"Bo guest: Bo\"")
  })
}

test "a table's name can't hold a colon, and a noise's can" with scenarios {
  with_tool(() => {
    expect run_command("-", input: pair.replace("Rose", "Rose places: 4"))
      == refusal("line 1: a table's name can't hold \":\", but found \"Rose places: 4\"")
    expect run_command("-", input: pair + "noise: Fan #2: old\nlevel: mild\nnear: Rose").exit_code
      == 0
  })
}

test "a guest who is listed again in capitals doesn't get a second chair" with scenarios {
  (name, again) = each(("Ayşe Yılmaz", "AYŞE YILMAZ"), ("Μαρία", "ΜΑΡΙΑ"), ("Sıla", "Sila"))
  with_tool(() => {
    expect run_command("-", input: round_table("Rose", 4) + guest(name) + guest(again))
      == refusal("line 8: {again} is already listed, on line 5")
  })
}
