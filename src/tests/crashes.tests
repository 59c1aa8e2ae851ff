// Kills, power losses, failing disks and lost output.
import server/scenarios {
  check_all_or_nothing, power_loss, run_command, set_disk_fault, start_command, write_file,
}
import ../main {
  both_weeks, on_new_machine, output, race_night, two_weeks, whole_record, with_club,
}

table Write | arguments: Str {
  race      | "race second sheet.csv"
  undo      | "undo first"
  add       | "add Skua 1000000"
  remove    | "remove Gull"
  settings  | "settings --cap 100"
}

test "through a kill, a power loss or a failing disk, a change is saved whole or not at all"
    with scenarios {
  set_time_limit(120s)
  write = each(Write.all)
  with_club(race_night, () => check_all_or_nothing(write.arguments, reads: whole_record))
}

test "through a kill, a power loss or a failing disk, a correction is saved whole or not at all"
    with scenarios {
  set_time_limit(120s)
  command = each("amend 'Week 1' fix.csv", "strike 'Week 1'")
  with_club(two_weeks, () => {
    write_file("fix.csv", "Auk,1:05:00")
    check_all_or_nothing(command, reads: both_weeks)
  })
}

test "through a kill, a power loss or a failing disk, a rerating is saved whole or not at all"
    with scenarios {
  set_time_limit(120s)
  with_club(race_night, () => check_all_or_nothing("rerate Auk 950000", reads: whole_record))
}

test "a crash while a club is started leaves it started or not" with scenarios {
  on_new_machine(() => check_all_or_nothing("init --cap 100", reads: ["settings"]))
}

test "every race that was reported survives a power loss" with scenarios {
  with_club(race_night, () => {
    earlier = output("ratings")
    printed = output("race second sheet.csv")
    ratings = output("ratings")
    expect ratings != earlier
    power_loss()
    expect output("results second") == printed and output("ratings") == ratings
  })
}

test "a full disk is reported, and the race can be entered once there's room" with scenarios {
  with_club(race_night, () => {
    ratings = output("ratings")
    set_disk_fault(:full)
    failed = run_command("race second sheet.csv")
    expect failed.exit_code == 3 and failed.stderr.starts_with("handicap: nothing was saved: ")
    expect output("ratings") == ratings

    set_disk_fault(:ok)
    _ = output("race second sheet.csv")
  })
}

test "a race whose own sync fails is reported as in doubt, and counts once if it's repeated"
    with scenarios {
  var last_complaint = "", was_saved = false, good_syncs = 0
  while not was_saved {
    with_club(race_night, () => {
      set_disk_fault(:error_after(good_syncs), optional: true)
      entered = run_command("race second sheet.csv")
      set_disk_fault(:ok)
      was_saved = entered.exit_code == 0
      if not was_saved {
        expect entered.exit_code == 3
        last_complaint = entered.stderr
        _ = output("race second sheet.csv")
      }

      power_loss()
      expect output("races").count("second") == 1
    })

    good_syncs += 1
  }

  // The last sync that a save needs is the one for the race's record.
  expect last_complaint.starts_with("handicap: this may not have been saved")
}

test "a race whose output is lost is still saved, and the exit code says so" with scenarios {
  with_club(race_night, () => {
    process = start_command("race second sheet.csv")
    process.close_output()
    expect process.wait_for_exit(1m) == 4
    expect output("races").contains("second")
  })
}
