// Setting a rating by hand.
import server/scenarios { CommandResult, run_command }
import ../main {
  auk_rerated, first_ratings, on_new_machine, output, refused, second_sheet, three_boats,
  uneven_sheet, with_club,
}

const first_week = """
  Week 1: fleet time 1:04:00
  Boat  Elapsed  Corrected    Ratio     Mean   Before  Change    After
  Tern  0:55:00    1:00:30  1057851  1057851  1100000  +20000  1120000
  Auk   1:15:00    1:07:30   948148   948148   900000  -20000   880000

  """

test "a rerated boat goes on from its new rating, without its earlier ratios" with scenarios {
  on_new_machine(() => {
    expect output("init --cap 20000 --window 2 --trim 0") == "cap 20000, window 2, trim 0\n"
    expect output("add Auk 900000") == "Added Auk, rated 900000.\n"
    expect output("add Tern 1100000") == "Added Tern, rated 1100000.\n"
    expect output("race 'Week 1'", uneven_sheet) == first_week
    expect output("rerate auk 950000") == "Rerated Auk from 880000 to 950000.\n"
    expect run_command("rerate Gull 950000") == refused(`there's no boat called "Gull"`)
    expect output("race 'Week 2'", second_sheet) == """
      Week 2: fleet time 0:57:37
      Boat  Elapsed  Corrected    Ratio     Mean   Before  Change    After
      Auk   1:00:00    0:57:00  1010877  1010877   950000  +10333   960333
      Tern  0:52:00    0:58:14   989354  1014158  1120000  +15857  1135857

      """
    expect output("history Auk") == """
      Auk: first rated 900000
      Race       Elapsed  Corrected    Ratio     Mean  Before  Change   After
      Week 1     1:15:00    1:07:30   948148   948148  900000  -20000  880000
      (rerated)        -          -        -        -  880000  +70000  950000
      Week 2     1:00:00    0:57:00  1010877  1010877  950000  +10333  960333

      """
    expect output("results 'Week 1'") == first_week
    expect output("races").lines()[1..].map(line => line[..6]) == ["Week 1", "Week 2"]
  })
}

test "a boat with no races can be rerated, even to the same rating, and then removed"
    with scenarios {
  with_club(three_boats, () => {
    expect output("rerate Auk 900000") == "Rerated Auk from 900000 to 900000.\n"
    _ = output("race Match", "Tern,1:00:00")
    _ = output("rerate Auk 1")
    expect output("history Auk") == """
      Auk: first rated 900000
      Race       Elapsed  Corrected  Ratio  Mean  Before   Change   After
      (rerated)        -          -      -     -  900000        0  900000
      (rerated)        -          -      -     -  900000  -899999       1

      """
    _ = output("remove Auk")
    _ = output("add Auk 900000")
    expect output("ratings") == first_ratings and not output("history Auk").contains("rerated")
  })
}

test "rerate refuses a name or a rating just as add does" with scenarios {
  with_club(three_boats, () => {
    for operands in ["Auk 0", "Auk -5", "Auk 0.95", "Auk 9223372036854775808", "Auk", "' ' 1"] {
      added = run_command("add {operands}")
      expect run_command("rerate {operands}")
        == CommandResult { ..added, stderr: added.stderr.replace(" add", " rerate") }
    }

    expect output("ratings") == first_ratings
  })
}

test "a correction before a rerating changes what the boat was rerated from, and not to"
    with scenarios {
  with_club(auk_rerated, () => {
    _ = output("race 'Week 2'", second_sheet)
    _ = output("amend 'Week 1'", "Auk,1:05:00")
    expect output("history Auk").lines()[3]
      == "(rerated)        -          -        -        -  915385  +34615  950000"
    expect output("strike 'Week 1'").contains("Later races scored again: 1\n")
    expect output("history Auk") == """
      Auk: first rated 900000
      Race       Elapsed  Corrected    Ratio     Mean  Before  Change   After
      (rerated)        -          -        -        -  900000  +50000  950000
      Week 2     1:00:00    0:57:00  1001754  1001754  950000   +1666  951666

      """
  })
}
