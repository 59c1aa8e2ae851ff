// Entering a race, and the reports that show it.
import server/scenarios { run_command, write_file }
import ../main { first_ratings, output, race_weeks, refused, three_boats, week_sheet, with_club }

test "ratings move from a boat's third ratio" with scenarios {
  with_club(three_boats, () => {
    expect output("race 'Week 1'", week_sheet) == """
      Week 1: fleet time 0:59:30
      Boat     Elapsed  Corrected    Ratio  Mean   Before  Change    After
      Auk      1:05:00    0:58:30  1017094     -   900000       0   900000
      Tern     0:55:00    1:00:30   983471     -  1100000       0  1100000
      Sea Mew      DNF          -        -     -  1000000       0  1000000

      """

    write_file("sheet.csv", week_sheet)
    _ = output("race 'Week 2' sheet.csv")
    expect output("ratings") == first_ratings
    expect output("race 'Week 3' --start 18:30:00", "tern,19:25:00\nauk,19:35:00") == """
      Week 3: fleet time 0:59:30
      Boat  Elapsed  Corrected    Ratio     Mean   Before  Change    After
      Auk   1:05:00    0:58:30  1017094  1017094   900000  +15385   915385
      Tern  0:55:00    1:00:30   983471   983471  1100000  -18182  1081818

      """
  })
}

test "results go by corrected time, with ties in the sheet's order and non-finishers last"
    with scenarios {
  with_club(three_boats, () => {
    _ = output("add Gull 950000")
    _ = output("add Skua 800000")
    printed =
      output("race one", "Skua,DNF\nSea Mew,0:55:00\nAuk,1:02:00\nTern,0:50:00\nGull,0:57:00")
    expect printed.lines()[2..].map(line => line[..3]) == ["Gul", "Sea", "Ter", "Auk", "Sku"]
  })
}

test "a sheet with a mistake is refused whole" with scenarios {
  with_club(three_boats, () => {
    expect run_command("race one", input: "Auk,1:00:00\nGull,DNF")
      == refused(`there's no boat called "Gull"`)
    expect run_command("race one", input: "Auk,1:00:00\nauk,DNF")
      == refused(`"auk" is on the sheet twice`)
    expect run_command("race one", input: "Auk,1:00:00\nTern,55")
      == refused("line 2: expected a time as H:MM:SS, or DNF")
    expect run_command("race one", input: "Auk,9999999999999:00:00")
      == refused("a time or a rating is too large to work with")
    expect run_command("race one", input: [0xff]) == refused("the sheet isn't UTF-8")
    expect run_command("race one lost.csv") == refused(`"lost.csv": no such file or folder`)
    expect run_command("race one --start noon", input: week_sheet).exit_code == 2

    _ = output("race one", week_sheet)
    expect run_command("race One", input: week_sheet)
      == refused(`the race "One" has already been entered`)
    expect run_command("remove Auk") == refused(`"Auk" has raced, so it stays in the record`)
  })
}

test "a boat's history shows each of its races" with scenarios {
  with_club(three_boats, () => {
    race_weeks(3)
    _ = output("race Gale", "Auk,DNF\nTern,0:50:00")
    _ = output("race Match", "Sea Mew,1:00:00\nTern,1:00:00")
    expect output("history auk") == """
      Auk: first rated 900000
      Race    Elapsed  Corrected    Ratio     Mean  Before  Change   After
      Week 1  1:05:00    0:58:30  1017094        -  900000       0  900000
      Week 2  1:05:00    0:58:30  1017094        -  900000       0  900000
      Week 3  1:05:00    0:58:30  1017094  1017094  900000  +15385  915385
      Gale        DNF          -        -        -  915385       0  915385

      """
    expect run_command("history Gull") == refused(`there's no boat called "Gull"`)
  })
}

test "races are listed, and their results stay as they were when the settings change"
    with scenarios {
  with_club(three_boats, () => {
    race_weeks(2)
    printed = output("race Cup", week_sheet)
    _ = output("settings --cap 1 --trim 0")
    expect output("results cup") == printed
    expect output("races") == """
      Race    Boats  Finished  Fleet time
      Week 1      3         2     0:59:30
      Week 2      3         2     0:59:30
      Cup         3         2     0:59:30

      """
  })
}
