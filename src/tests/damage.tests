// A log that has lost its end, or one of its files.
import server/scenarios {
  CommandResult, check_all_or_nothing, check_concurrent, read_file_bytes, remove_file, run_command,
  write_file,
}
import storage/logbook { files_by_size }
import ../main { Setup, output, race_night, remarks, uneven_sheet, with_club }

fn size_on_machine(file: Text) -> Size {
  read_file_bytes(file)?.size else panic("the log has both files")
}

fn cut_log(size: Size) {
  (_, file) = files_by_size("data", size_on_machine)
  contents = read_file_bytes(file) else panic("that's the log")
  write_file(file, contents[..size])
}

test "a log that has lost its last race is reported, and isn't shown or added to" with scenarios {
  with_club(race_night, () => {
    earlier = read_file_bytes("data/club.0") else panic("that's the log")
    _ = output("race second sheet.csv")
    write_file("data/club.0", earlier)
    expect run_command(each("ratings", "race third sheet.csv")).exit_code == 3
  })
}

// By the 17th race, the log has moved to its other file.
test "removing the count goes on with the races that are whole in a log that was cut"
    with scenarios {
  with_club(Setup {}, () => {
    var whole = ""
    for week in 1..=each(16, 17) {
      _ = output("race W{week}", uneven_sheet)
      if week == 15 { whole = output("races") }
    }

    cut_log(2000)
    for command in ["races", "add Gull 950000"] {
      refusal = run_command(command)
      expect refusal.exit_code == 3 and refusal.stdout == ""
      expect refusal.stderr.contains("remove data/club.count to go on with what the log has")
    }

    remove_file("data/club.count")
    shown = run_command("races")
    expect shown.exit_code == 0 and shown.stdout == whole
    _ = output("race W16", uneven_sheet)
    expect output("races").lines().size == 17
  })
}

// The log has moved, and has then been cut in W2. Its count is gone.
fn after_a_cut(scene: fn()) {
  with_club(Setup {}, () => {
    write_file("sheet.csv", uneven_sheet)
    for week in 1..=17 { _ = output("race W{week} sheet.csv") }
    cut_log(350)
    remove_file("data/club.count")
    scene()
  })
}

test "salvaging a cut log says how much was kept, and nothing else" with scenarios {
  after_a_cut(() => {
    expect remarks("races")
      == "handicap: the log had lost its end. Changes that were whole, and kept: 4\n"
  })
}

test "through a kill, a power loss or a failing disk, a race after a cut is saved whole or not at all"
    with scenarios {
  set_time_limit(120s)
  after_a_cut(() => check_all_or_nothing("race W2 sheet.csv", reads: ["races"]))
}

test "commands that both have to salvage a cut log take turns" with scenarios {
  set_time_limit(120s)
  other = each("races", "race W3 sheet.csv")
  after_a_cut(() => check_concurrent("race W2 sheet.csv", other, reads: ["races"]))
}

test "a report reads a club that has lost only its smaller file" with scenarios {
  with_club(race_night, () => {
    ratings = output("ratings")
    (smaller, _) = files_by_size("data", size_on_machine)
    remove_file(smaller)
    expect run_command("ratings") == CommandResult { stdout: ratings }
  })
}
