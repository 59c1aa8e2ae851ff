// Starting a club, and its settings and boats.
import server/scenarios { CommandResult, run_command }
import ../main { first_ratings, on_new_machine, output, refused, three_boats, with_club }

test "a club is started once, in its own folder" with scenarios {
  on_new_machine(() => {
    expect output("--data dinghies init --cap 5000") == "cap 5000, window 5, trim 1\n"
    expect run_command("--data dinghies init") == refused("there's already a club in that folder")
    expect run_command(each("ratings", "add Auk 900000")) == refused(
      "there's no club in that folder: start one with init, or name its folder with --data"
    )
  })
}

test "starting a club prints nothing on standard error" with scenarios {
  on_new_machine(() => {
    expect run_command(each("init", "--data new/club init"))
      == CommandResult { stdout: "cap 20000, window 5, trim 1\n" }
  })
}

test "settings change one at a time, and have to leave something to average" with scenarios {
  with_club(three_boats, () => {
    expect output("settings --window 8") == "cap 20000, window 8, trim 1\n"
    expect output("settings --trim 2") == "cap 20000, window 8, trim 2\n"
    expect run_command("settings --trim 4")
      == refused("trimming 4 from each end leaves nothing of a window of 8")
    expect output("settings") == "cap 20000, window 8, trim 2\n"
  })
}

test "boats are added, listed by name and removed" with scenarios {
  with_club(three_boats, () => {
    expect output("add Gull 950") == "Added Gull, rated 950.\n"
    expect run_command("add gull 950000") == refused(`there's already a boat called "Gull"`)
    expect output("remove Gull") == "Removed Gull.\n"
    expect run_command("remove Gull") == refused(`there's no boat called "Gull"`)
    expect run_command("add ' ' 1") == refused("a name can't be blank, or hold control characters")
    expect output("ratings") == first_ratings
  })
}

test "a number that's out of range is a mistake in the command line" with scenarios {
  with_club(three_boats, () => {
    for command in ["add Gull 0", "add Gull 0.95", "settings --cap -1", "settings --trim -1"] {
      expect run_command(command).exit_code == 2
    }
  })
}
