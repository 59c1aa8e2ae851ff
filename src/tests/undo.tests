// Taking back the latest race.
import server/scenarios { run_command }
import ../main {
  Setup, auk_rerated, first_ratings, output, race_weeks, refused, remarks, second_sheet,
  three_boats, uneven_sheet, warning, week_sheet, with_club,
}

test "an undone race leaves no mark on the ratings, or on later races" with scenarios {
  with_club(three_boats, () => {
    race_weeks(2)
    history = output("history Auk")
    printed = output("race Cup", week_sheet)
    expect output("undo Cup") == "Undid Cup.\n{first_ratings}"
    expect run_command("undo Cup") == refused(`there's no race called "Cup"`)

    expect remarks("race Cup", "Auk,9:00:00\nTern,0:01:00") == warning("Tern", "Auk")
    _ = output("undo Cup")
    expect output("history Auk") == history
    expect output("race Cup", week_sheet) == printed
  })
}

test "only the latest race can be undone" with scenarios {
  with_club(three_boats, () => {
    race_weeks(2)
    expect run_command("undo 'Week 1'") == refused(
      `later races were scored after "Week 1", up to "Week 2": use amend to mend its times, or `
        + "strike to remove it for good"
    )
  })
}

test "a race that a rerating follows can't be undone, but can be struck" with scenarios {
  with_club(auk_rerated, () => {
    _ = output("race 'Week 2'", second_sheet)
    expect output("undo 'Week 2'") == "Undid Week 2.\nBoat   Rating\nAuk    950000\nTern  1120000\n"
    expect run_command("undo 'week 1'") == refused(
      `"Auk" was rerated after "Week 1": use amend to mend its times, or strike to remove it for `
        + "good. A race that's entered again comes after the rerating"
    )

    _ = output("strike 'Week 1'")
    expect output("ratings") == "Boat   Rating\nAuk    950000\nTern  1100000\n"
  })
}

test "undo's advice after a rerating mends a time, and leaves the rerating standing"
    with scenarios {
  with_club(Setup { settings: "--trim 0" }, () => {
    _ = output("race W1", "Auk,1:51:00\nTern,0:55:00\n")
    _ = output("rerate Auk 1050000")
    expect run_command("undo W1").exit_code == 1
    _ = output("amend W1", uneven_sheet)
    expect output("ratings") == "Boat   Rating\nAuk   1050000\nTern  1120000\n"
  })
}
