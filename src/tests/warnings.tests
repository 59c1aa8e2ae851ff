// The warning for a wild time.
import server/scenarios { CommandResult, run_command, start_command, write_file }
import ../main {
  Setup, on_new_machine, output, quick_to_move, refused, remarks, warning, with_club,
}

test "a clock time without --start, or minutes typed as hours, is saved with a warning"
    with scenarios {
  with_club(quick_to_move, () => {
    expect run_command("race W1 --start 18:30:00", input: "Auk,19:35:00\nTern,19:25:00\n")
      == CommandResult {
        stdout: """
          W1: fleet time 0:59:30
          Boat  Elapsed  Corrected    Ratio     Mean   Before  Change    After
          Auk   1:05:00    0:58:30  1017094  1017094   900000  +15385   915385
          Tern  0:55:00    1:00:30   983471   983471  1100000  -18182  1081818

          """,
      }

    amended = """
      W1: fleet time 9:18:33
      Boat   Elapsed  Corrected    Ratio     Mean   Before  Change    After
      Tern   0:55:00    1:00:30  9232231  9232231  1100000  +20000  1120000
      Auk   19:34:00   17:36:36   528630   528630   900000  -20000   880000
      Later races scored again: 0
      Boat      Was  Change      Now
      Auk    915385  -35385   880000
      Tern  1081818  +38182  1120000

      """
    expect run_command("amend W1 --preview", input: "Auk,19:34:00\n")
      == CommandResult { stdout: "{amended}Nothing was saved.\n", stderr: warning("Tern", "Auk") }
    expect run_command("amend W1", input: "Auk,19:34:00\n")
      == CommandResult { stdout: amended, stderr: warning("Tern", "Auk") }

    expect output("rerate Auk 1050000") == "Rerated Auk from 880000 to 1050000.\n"
    entered = """
      W2: fleet time 31:19:30
      Boat   Elapsed  Corrected     Ratio      Mean   Before  Change    After
      Auk    1:00:00    1:03:00  29833333  29833333  1050000  +20000  1070000
      Tern  55:00:00   61:36:00    508523   4787947  1120000  +20000  1140000

      """
    expect run_command("race W2", input: "Auk,1:00:00\nTern,55:00:00\n")
      == CommandResult { stdout: entered, stderr: warning("Auk", "Tern") }
  })
}

test "exactly three times gets no warning, and a microsecond more does" with scenarios {
  with_club(Setup { boats: ["a 1000000", "b 3000000", "c 3000001"] }, () => {
    expect remarks("race one", "a,0:00:01\nb,0:00:01") == ""
    expect remarks("race two", "a,0:00:01\nc,0:00:01") == warning("a", "c")

    // Three times these wouldn't fit in 64 bits.
    expect remarks("race three", "b,800000000:00:00\nc,800000000:00:00") == ""
  })
}

test "a warning names the first and last finishers in the results, and only judges its own race"
    with scenarios {
  on_new_machine(() => {
    _ = output("init")
    for boat in ["A", "B", "C", "D", "E"] { _ = output("add {boat} 1000000") }
    expect remarks("race one", "a,19:35:00\nb,19:25:00\nc,DNF") == ""
    expect remarks("race two", "d,9:00:00\nb,1:00:00\nc,9:00:00\na,1:00:00\ne,DNF")
      == warning("B", "C")
    expect remarks("amend two", "e,2:00:00") == warning("B", "C")
    for command in ["amend one", "strike one --preview", "strike one", "results two"] {
      expect remarks(command, "a,19:34:00") == ""
    }

    expect run_command("race two", input: "a,1:00:00\nb,9:00:00")
      == refused(`the race "two" has already been entered`)
    expect remarks("amend two", "c,OFF\nd,DNF") == ""
  })
}

test "a warning is still given if the output is lost, and leaves that exit code alone"
    with scenarios {
  with_club(Setup {}, () => {
    write_file("sheet.csv", "Auk,1:00:00\nTern,55:00:00\n")
    process = start_command("race W1 sheet.csv")
    process.close_output()
    expect process.wait_for_exit(1m) == 4
    expect process.stderr().ends_with(warning("Auk", "Tern"))
  })
}
