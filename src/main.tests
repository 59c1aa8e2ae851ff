// These tests run the real main on a simulated machine.
import server/scenarios { CommandResult, read_file_bytes, run_command, start_command, write_file }

pub fn on_new_machine(scene: fn()) { scenarios.run(main, autostart: false, scene) }

// Runs a command that has to succeed with nothing to remark on, and returns what it printed.
pub fn output(arguments: Str, input: Str = "") -> Text {
  result = run_command(arguments, input: input)
  expect result.exit_code == 0 and result.stderr == ""
  result.stdout
}

// Returns what the command printed on standard error. It has to succeed.
pub fn remarks(arguments: Str, input: Str = "") -> Text {
  result = run_command(arguments, input: input)
  expect result.exit_code == 0
  result.stderr
}

fn refused(message: Str) -> CommandResult {
  CommandResult { exit_code: 1, stderr: "handicap: {message}\n" }
}

// What's printed on standard error for a wild time.
pub fn warning(first: Str, last: Str) -> Text {
  "handicap: warning: the corrected time of \"{last}\" is more than three times that of \"{first}\": "
    + "check the times and --start\n"
}

// A club for a test to start from.
pub data Setup {
  settings: Text = "",
  boats: List<Text> = ["Auk 900000", "Tern 1100000"],
  files: List<(Text, Text)> = [],  // Each one's name and contents.
  then: List<(Text, Text)> = [],   // Each later command's arguments and input.
}

pub fn with_club(setup: Setup, scene: fn()) {
  on_new_machine(() => {
    for (file, contents) in setup.files { write_file(file, contents) }
    _ = output("init {setup.settings}")
    for boat in setup.boats { _ = output("add {boat}") }
    for (arguments, input) in setup.then { _ = output(arguments, input) }
    scene()
  })
}

pub const uneven_sheet = "Auk,1:15:00\nTern,0:55:00\n"

// Ratings move from the first race.
const quick_to_move: Setup = Setup { settings: "--cap 20000 --window 2 --trim 0" }

// Week 1 had a cap of 20000, and Week 2 of 5000.
pub const two_weeks: Setup = Setup {
  ..quick_to_move,
  then: [
    ("race 'Week 1'", uneven_sheet),
    ("settings --cap 5000", ""),
    ("race 'Week 2'", "Auk,1:03:00\nTern,0:54:30\n"),
  ],
}

// Week 1 left Auk at 880000 and Tern at 1120000. Auk was then rerated to 950000.
const auk_rerated: Setup = Setup {
  ..quick_to_move,
  then: [("race 'Week 1'", uneven_sheet), ("rerate auk 950000", "")],
}

// Halfway through race night: one race has moved the ratings, and sheet.csv will move them again.
pub const race_night: Setup = Setup {
  settings: "--trim 0",
  boats: ["Auk 900000", "Tern 1100000", "Gull 950000"],
  files: [("sheet.csv", "Auk,1:02:00\nTern,0:56:00\n")],
  then: [("race first", "Auk,1:05:00\nTern,0:55:00\n")],
}

// The reports that show what a change did to `race_night`, and to `two_weeks`.
pub const whole_record: List<Text> = ["settings", "ratings", "history Auk"]
pub const both_weeks: List<Text> = ["ratings", "races", "history Auk"]

const three_boats: Setup = Setup { boats: ["Tern 1100000", "Auk 900000", "'Sea Mew' 1000000"] }

// What `ratings` prints for those three, until a rating moves.
const first_ratings = """
  Boat      Rating
  Auk       900000
  Sea Mew  1000000
  Tern     1100000

  """

test "a club's first race is entered, previewed with changes, listed and undone" with scenarios {
  on_new_machine(() => {
    expect output("init --cap 15000 --trim 0") == "cap 15000, window 5, trim 0\n"
    expect output("add Tern 1100000") == "Added Tern, rated 1100000.\n"
    expect output("add Auk 900000") == "Added Auk, rated 900000.\n"
    expect output("race 'Spring Cup'", "Auk,1:07:00\nTern,0:54:00\n") == """
      Spring Cup: fleet time 0:59:51
      Boat  Elapsed  Corrected    Ratio     Mean   Before  Change    After
      Tern  0:54:00    0:59:24  1007576  1007576  1100000   +8334  1108334
      Auk   1:07:00    1:00:18   992537   992537   900000   -6717   893283

      """
    expect output("amend 'spring cup' --preview", "auk,off\nTern,DNF\n") == """
      Spring Cup: fleet time -
      Boat  Elapsed  Corrected  Ratio  Mean   Before  Change    After
      Tern      DNF          -      -     -  1100000       0  1100000
      Later races scored again: 0
      Boat      Was  Change      Now
      Auk    893283   +6717   900000
      Tern  1108334   -8334  1100000
      Nothing was saved.

      """
    expect output("races") == """
      Race        Boats  Finished  Fleet time
      Spring Cup      2         2     0:59:51

      """
    expect output("undo 'Spring Cup'")
      == "Undid Spring Cup.\nBoat   Rating\nAuk    900000\nTern  1100000\n"
    expect output("remove Auk") == "Removed Auk.\n"
  })
}

test "a club is started once, in its own folder" with scenarios {
  on_new_machine(() => {
    expect output("--data dinghies init --cap 5000") == "cap 5000, window 5, trim 1\n"
    expect run_command("--data dinghies init") == refused("there's already a club in that folder")
    expect run_command(each("ratings", "add Auk 900000")) == refused(
      "there's no club in that folder: start one with init, or name its folder with --data"
    )
  })
}

test "starting a club prints nothing on standard error" with scenarios {
  on_new_machine(() => {
    expect run_command(each("init", "--data new/club init"))
      == CommandResult { stdout: "cap 20000, window 5, trim 1\n" }
  })
}

test "settings change one at a time, and have to leave something to average" with scenarios {
  with_club(three_boats, () => {
    expect output("settings --window 8") == "cap 20000, window 8, trim 1\n"
    expect output("settings --trim 2") == "cap 20000, window 8, trim 2\n"
    expect run_command("settings --trim 4")
      == refused("trimming 4 from each end leaves nothing of a window of 8")
    expect output("settings") == "cap 20000, window 8, trim 2\n"
  })
}

test "boats are added, listed by name and removed" with scenarios {
  with_club(three_boats, () => {
    expect output("add Gull 950") == "Added Gull, rated 950.\n"
    expect run_command("add gull 950000") == refused(`there's already a boat called "Gull"`)
    expect output("remove Gull") == "Removed Gull.\n"
    expect run_command("remove Gull") == refused(`there's no boat called "Gull"`)
    expect run_command("add ' ' 1") == refused("a name can't be blank, or hold control characters")
    expect output("ratings") == first_ratings
  })
}

test "a number that's out of range is a mistake in the command line" with scenarios {
  with_club(three_boats, () => {
    for command in ["add Gull 0", "add Gull 0.95", "settings --cap -1", "settings --trim -1"] {
      expect run_command(command).exit_code == 2
    }
  })
}

const week_sheet = "Tern,0:55:00\nSea Mew,DNF\nAuk,1:05:00\n"

test "ratings move from a boat's third ratio" with scenarios {
  with_club(three_boats, () => {
    expect output("race 'Week 1'", week_sheet) == """
      Week 1: fleet time 0:59:30
      Boat     Elapsed  Corrected    Ratio  Mean   Before  Change    After
      Auk      1:05:00    0:58:30  1017094     -   900000       0   900000
      Tern     0:55:00    1:00:30   983471     -  1100000       0  1100000
      Sea Mew      DNF          -        -     -  1000000       0  1000000

      """

    write_file("sheet.csv", week_sheet)
    _ = output("race 'Week 2' sheet.csv")
    expect output("ratings") == first_ratings
    expect output("race 'Week 3' --start 18:30:00", "tern,19:25:00\nauk,19:35:00") == """
      Week 3: fleet time 0:59:30
      Boat  Elapsed  Corrected    Ratio     Mean   Before  Change    After
      Auk   1:05:00    0:58:30  1017094  1017094   900000  +15385   915385
      Tern  0:55:00    1:00:30   983471   983471  1100000  -18182  1081818

      """
  })
}

test "results go by corrected time, with ties in the sheet's order and non-finishers last"
    with scenarios {
  with_club(three_boats, () => {
    _ = output("add Gull 950000")
    _ = output("add Skua 800000")
    printed =
      output("race one", "Skua,DNF\nSea Mew,0:55:00\nAuk,1:02:00\nTern,0:50:00\nGull,0:57:00")
    expect printed.lines()[2..].map(line => line[..3]) == ["Gul", "Sea", "Ter", "Auk", "Sku"]
  })
}

test "a sheet with a mistake is refused whole" with scenarios {
  with_club(three_boats, () => {
    expect run_command("race one", input: "Auk,1:00:00\nGull,DNF")
      == refused(`there's no boat called "Gull"`)
    expect run_command("race one", input: "Auk,1:00:00\nauk,DNF")
      == refused(`"auk" is on the sheet twice`)
    expect run_command("race one", input: "Auk,1:00:00\nTern,55")
      == refused("line 2: expected a time as H:MM:SS, or DNF")
    expect run_command("race one", input: "Auk,9999999999999:00:00")
      == refused("a time or a rating is too large to work with")
    expect run_command("race one", input: [0xff]) == refused("the sheet isn't UTF-8")
    expect run_command("race one lost.csv") == refused(`"lost.csv": no such file or folder`)
    expect run_command("race one --start noon", input: week_sheet).exit_code == 2

    _ = output("race one", week_sheet)
    expect run_command("race One", input: week_sheet)
      == refused(`the race "One" has already been entered`)
    expect run_command("remove Auk") == refused(`"Auk" has raced, so it stays in the record`)
  })
}

// Enters "Week 1" and so on. The third is the first to move a rating.
fn race_weeks(count: Int) {
  for week in 1..=count { _ = output("race 'Week {week}'", week_sheet) }
}

test "a boat's history shows each of its races" with scenarios {
  with_club(three_boats, () => {
    race_weeks(3)
    _ = output("race Gale", "Auk,DNF\nTern,0:50:00")
    _ = output("race Match", "Sea Mew,1:00:00\nTern,1:00:00")
    expect output("history auk") == """
      Auk: first rated 900000
      Race    Elapsed  Corrected    Ratio     Mean  Before  Change   After
      Week 1  1:05:00    0:58:30  1017094        -  900000       0  900000
      Week 2  1:05:00    0:58:30  1017094        -  900000       0  900000
      Week 3  1:05:00    0:58:30  1017094  1017094  900000  +15385  915385
      Gale        DNF          -        -        -  915385       0  915385

      """
    expect run_command("history Gull") == refused(`there's no boat called "Gull"`)
  })
}

test "races are listed, and their results stay as they were when the settings change"
    with scenarios {
  with_club(three_boats, () => {
    race_weeks(2)
    printed = output("race Cup", week_sheet)
    _ = output("settings --cap 1 --trim 0")
    expect output("results cup") == printed
    expect output("races") == """
      Race    Boats  Finished  Fleet time
      Week 1      3         2     0:59:30
      Week 2      3         2     0:59:30
      Cup         3         2     0:59:30

      """
  })
}

test "an undone race leaves no mark on the ratings, or on later races" with scenarios {
  with_club(three_boats, () => {
    race_weeks(2)
    history = output("history Auk")
    printed = output("race Cup", week_sheet)
    expect output("undo Cup") == "Undid Cup.\n{first_ratings}"
    expect run_command("undo Cup") == refused(`there's no race called "Cup"`)

    expect remarks("race Cup", "Auk,9:00:00\nTern,0:01:00") == warning("Tern", "Auk")
    _ = output("undo Cup")
    expect output("history Auk") == history
    expect output("race Cup", week_sheet) == printed
  })
}

test "only the latest race can be undone" with scenarios {
  with_club(three_boats, () => {
    race_weeks(2)
    expect run_command("undo 'Week 1'") == refused(
      `later races were scored after "Week 1", up to "Week 2": use amend to mend its times, or `
        + "strike to remove it for good"
    )
  })
}

test "the races after a struck one are scored again under their own settings" with scenarios {
  with_club(two_weeks, () => {
    _ = output("settings --cap 7 --window 9 --trim 4")
    expect output("strike 'WEEK 1'") == """
      Struck Week 1.
      Later races scored again: 1
      Boat      Was  Change      Now
      Auk    885000  +20000   905000
      Tern  1116130  -21130  1095000

      """
    expect output("settings") == "cap 7, window 9, trim 4\n"
    expect run_command("strike 'Week 1'") == refused(`there's no race called "Week 1"`)
    expect output("undo 'Week 2'") == "Undid Week 2.\nBoat   Rating\nAuk    900000\nTern  1100000\n"
  })
}

test "striking a race frees its name, and a boat that had no other" with scenarios {
  with_club(three_boats, () => {
    race_weeks(1)
    _ = output("race Match", "Auk,1:00:00\nTern,1:00:00")
    expect output("strike 'Week 1'")
      == "Struck Week 1.\nLater races scored again: 1\nNo current rating changed.\n"
    _ = output("remove 'Sea Mew'")
    expect run_command("remove Auk") == refused(`"Auk" has raced, so it stays in the record`)
    _ = output("race 'Week 1'", "Auk,DNF")
    expect output("races").lines()[1..].map(line => line[..5]) == ["Match", "Week "]
  })
}

test "only the boats whose current rating changed are listed" with scenarios {
  with_club(three_boats, () => {
    race_weeks(3)
    expect output("strike 'Week 3'") == """
      Struck Week 3.
      Later races scored again: 0
      Boat      Was  Change      Now
      Auk    915385  -15385   900000
      Tern  1081818  +18182  1100000

      """
  })
}

test "an amended race and those after it are scored again, and can then be struck" with scenarios {
  with_club(two_weeks, () => {
    write_file("fix.csv", "auk,19:35:00\n")
    results = """
      Week 1: fleet time 0:59:30
      Boat  Elapsed  Corrected    Ratio     Mean   Before  Change    After
      Auk   1:05:00    0:58:30  1017094  1017094   900000  +15385   915385
      Tern  0:55:00    1:00:30   983471   983471  1100000  -18182  1081818

      """
    expect output("amend 'week 1' fix.csv --start 18:30:00") == results + """
      Later races scored again: 1
      Boat      Was  Change      Now
      Auk    885000  +35385   920385
      Tern  1116130  -39312  1076818

      """
    expect output("results 'Week 1'") == results
    expect output("amend 'week 1' fix.csv --start 18:30:00")
      == "{results}Later races scored again: 1\nNo current rating changed.\n"
    expect output("strike 'WEEK 1'") == """
      Struck Week 1.
      Later races scored again: 1
      Boat      Was  Change      Now
      Auk    920385  -15385   905000
      Tern  1076818  +18182  1095000

      """
  })
}

test "an amended boat keeps its place in a tie, and one that joins comes last" with scenarios {
  on_new_machine(() => {
    _ = output("init")
    for boat in ["a", "b", "c", "d", "e"] { _ = output("add {boat} 1000000") }
    _ = output("race one", "d,1:00:00\nc,DNF\nb,1:00:00\na,1:00:00")
    for boat in ["f", "g"] { _ = output("add {boat} 1000000") }

    printed = output("amend one", "f,1:00:00\nd,OFF\ng,off\ne,1:00:00\nc,1:00:00")
    expect printed.lines()[2..7].map(line => line[..1]) == ["c", "b", "a", "f", "e"]
    for boat in ["d", "g"] { _ = output("remove {boat}") }
    expect run_command("remove f") == refused(`"f" has raced, so it stays in the record`)
  })
}

// The last column is what the program says, after "handicap: ".
table Mistake  | race: Str | sheet: Str                 | message: Str {
  unknown_race | "Cup"     | "Auk,DNF"                  | `there's no race called "Cup"`
  empty        | "one"     | ""                         | "there are no results on the sheet"
  bad_line     | "one"     | "Auk,DNF\nTern,OF"         | "line 2: expected a time as H:MM:SS, DNF or OFF"
  stranger     | "one"     | "Gull,DNF"                 | `there's no boat called "Gull"`
  stranger_off | "one"     | "Gull,OFF"                 | `there's no boat called "Gull"`
  twice        | "one"     | "Auk,1:00:00\nauk,DNF"     | `"auk" is on the sheet twice`
  twice_off    | "one"     | "Sea Mew,OFF\nSea Mew,OFF" | `"Sea Mew" is on the sheet twice`
  off_and_on   | "one"     | "Auk,OFF\nAuk,1:00:00"     | `"Auk" is on the sheet twice`
  nobody_left  | "ONE"     | "Auk,OFF\nTern,OFF"        | `that would leave "one" with no boats: use strike to remove the race`
  too_large    | "one"     | "Auk,9999999999999:00:00"  | "a time or a rating is too large to work with"
}

test "an amendment with a mistake is refused whole" with scenarios {
  with_club(three_boats, () => {
    printed = output("race one", "Auk,1:05:00\nTern,0:55:00")
    for mistake in Mistake.all {
      for command in ["amend {mistake.race}", "amend {mistake.race} --preview"] {
        expect run_command(command, input: mistake.sheet) == refused(mistake.message)
      }
    }

    expect run_command("amend one --start noon", input: "Auk,DNF").exit_code == 2
    expect output("results one") == printed

    // A race may lose all its boats, if it gains another.
    _ = output("amend one", "Auk,OFF\nTern,OFF\nSea Mew,DNF")
  })
}

test "a correction is refused if a later race's numbers would grow too large" with scenarios {
  with_club(two_weeks, () => {
    // This time fits at Auk's 885000, but not at the 900000 or more that the corrections lead to.
    _ = output("race Passage", "Auk,2880000000:00:00")
    earlier = output("history Auk")
    command = "{each("strike", "amend")} 'Week 1' {each("", "--preview")}"
    expect run_command(command, input: "Auk,1:05:00")
      == refused("a time or a rating is too large to work with")
    expect output("history Auk") == earlier
  })
}

fn club_files() -> List<List<u8>?> {
  ["club.0", "club.1", "club.count"].map(file => read_file_bytes("data/{file}"))
}

test "a preview prints what the command would, and changes no file" with scenarios {
  with_club(two_weeks, () => {
    write_file("fix.csv", "auk,19:35:00\n")
    command = each("strike 'Week 1'", "amend 'Week 1' fix.csv --start 18:30:00")
    earlier = club_files()
    previewed = output("{command} --preview")
    expect run_command("strike Cup --preview") == refused(`there's no race called "Cup"`)
    expect club_files() == earlier
    expect previewed == "{output(command)}Nothing was saved.\n"
    expect club_files() != earlier
  })
}

const first_week = """
  Week 1: fleet time 1:04:00
  Boat  Elapsed  Corrected    Ratio     Mean   Before  Change    After
  Tern  0:55:00    1:00:30  1057851  1057851  1100000  +20000  1120000
  Auk   1:15:00    1:07:30   948148   948148   900000  -20000   880000

  """

const second_sheet = "Auk,1:00:00\nTern,0:52:00\n"

test "a rerated boat goes on from its new rating, without its earlier ratios" with scenarios {
  on_new_machine(() => {
    expect output("init --cap 20000 --window 2 --trim 0") == "cap 20000, window 2, trim 0\n"
    expect output("add Auk 900000") == "Added Auk, rated 900000.\n"
    expect output("add Tern 1100000") == "Added Tern, rated 1100000.\n"
    expect output("race 'Week 1'", uneven_sheet) == first_week
    expect output("rerate auk 950000") == "Rerated Auk from 880000 to 950000.\n"
    expect run_command("rerate Gull 950000") == refused(`there's no boat called "Gull"`)
    expect output("race 'Week 2'", second_sheet) == """
      Week 2: fleet time 0:57:37
      Boat  Elapsed  Corrected    Ratio     Mean   Before  Change    After
      Auk   1:00:00    0:57:00  1010877  1010877   950000  +10333   960333
      Tern  0:52:00    0:58:14   989354  1014158  1120000  +15857  1135857

      """
    expect output("history Auk") == """
      Auk: first rated 900000
      Race       Elapsed  Corrected    Ratio     Mean  Before  Change   After
      Week 1     1:15:00    1:07:30   948148   948148  900000  -20000  880000
      (rerated)        -          -        -        -  880000  +70000  950000
      Week 2     1:00:00    0:57:00  1010877  1010877  950000  +10333  960333

      """
    expect output("results 'Week 1'") == first_week
    expect output("races").lines()[1..].map(line => line[..6]) == ["Week 1", "Week 2"]
  })
}

test "a boat with no races can be rerated, even to the same rating, and then removed"
    with scenarios {
  with_club(three_boats, () => {
    expect output("rerate Auk 900000") == "Rerated Auk from 900000 to 900000.\n"
    _ = output("race Match", "Tern,1:00:00")
    _ = output("rerate Auk 1")
    expect output("history Auk") == """
      Auk: first rated 900000
      Race       Elapsed  Corrected  Ratio  Mean  Before   Change   After
      (rerated)        -          -      -     -  900000        0  900000
      (rerated)        -          -      -     -  900000  -899999       1

      """
    _ = output("remove Auk")
    _ = output("add Auk 900000")
    expect output("ratings") == first_ratings and not output("history Auk").contains("rerated")
  })
}

test "rerate refuses a name or a rating just as add does" with scenarios {
  with_club(three_boats, () => {
    for operands in ["Auk 0", "Auk -5", "Auk 0.95", "Auk 9223372036854775808", "Auk", "' ' 1"] {
      added = run_command("add {operands}")
      expect run_command("rerate {operands}")
        == CommandResult { ..added, stderr: added.stderr.replace(" add", " rerate") }
    }

    expect output("ratings") == first_ratings
  })
}

test "a correction before a rerating changes what the boat was rerated from, and not to"
    with scenarios {
  with_club(auk_rerated, () => {
    _ = output("race 'Week 2'", second_sheet)
    _ = output("amend 'Week 1'", "Auk,1:05:00")
    expect output("history Auk").lines()[3]
      == "(rerated)        -          -        -        -  915385  +34615  950000"
    expect output("strike 'Week 1'").contains("Later races scored again: 1\n")
    expect output("history Auk") == """
      Auk: first rated 900000
      Race       Elapsed  Corrected    Ratio     Mean  Before  Change   After
      (rerated)        -          -        -        -  900000  +50000  950000
      Week 2     1:00:00    0:57:00  1001754  1001754  950000   +1666  951666

      """
  })
}

test "a race that a rerating follows can't be undone, but can be struck" with scenarios {
  with_club(auk_rerated, () => {
    _ = output("race 'Week 2'", second_sheet)
    expect output("undo 'Week 2'") == "Undid Week 2.\nBoat   Rating\nAuk    950000\nTern  1120000\n"
    expect run_command("undo 'week 1'") == refused(
      `"Auk" was rerated after "Week 1": use amend to mend its times, or strike to remove it for `
        + "good. A race that's entered again comes after the rerating"
    )

    _ = output("strike 'Week 1'")
    expect output("ratings") == "Boat   Rating\nAuk    950000\nTern  1100000\n"
  })
}

test "undo's advice after a rerating mends a time, and leaves the rerating standing"
    with scenarios {
  with_club(Setup { settings: "--trim 0" }, () => {
    _ = output("race W1", "Auk,1:51:00\nTern,0:55:00\n")
    _ = output("rerate Auk 1050000")
    expect run_command("undo W1") == refused(
      `"Auk" was rerated after "W1": use amend to mend its times, or strike to remove it for good. `
        + "A race that's entered again comes after the rerating"
    )

    _ = output("amend W1", uneven_sheet)
    expect output("ratings") == "Boat   Rating\nAuk   1050000\nTern  1120000\n"
  })
}

test "a clock time without --start, or minutes typed as hours, is saved with a warning"
    with scenarios {
  with_club(quick_to_move, () => {
    expect run_command("race W1 --start 18:30:00", input: "Auk,19:35:00\nTern,19:25:00\n")
      == CommandResult {
        stdout: """
          W1: fleet time 0:59:30
          Boat  Elapsed  Corrected    Ratio     Mean   Before  Change    After
          Auk   1:05:00    0:58:30  1017094  1017094   900000  +15385   915385
          Tern  0:55:00    1:00:30   983471   983471  1100000  -18182  1081818

          """,
      }

    amended = """
      W1: fleet time 9:18:33
      Boat   Elapsed  Corrected    Ratio     Mean   Before  Change    After
      Tern   0:55:00    1:00:30  9232231  9232231  1100000  +20000  1120000
      Auk   19:34:00   17:36:36   528630   528630   900000  -20000   880000
      Later races scored again: 0
      Boat      Was  Change      Now
      Auk    915385  -35385   880000
      Tern  1081818  +38182  1120000

      """
    expect run_command("amend W1 --preview", input: "Auk,19:34:00\n")
      == CommandResult { stdout: "{amended}Nothing was saved.\n", stderr: warning("Tern", "Auk") }
    expect run_command("amend W1", input: "Auk,19:34:00\n")
      == CommandResult { stdout: amended, stderr: warning("Tern", "Auk") }

    expect output("rerate Auk 1050000") == "Rerated Auk from 880000 to 1050000.\n"
    entered = """
      W2: fleet time 31:19:30
      Boat   Elapsed  Corrected     Ratio      Mean   Before  Change    After
      Auk    1:00:00    1:03:00  29833333  29833333  1050000  +20000  1070000
      Tern  55:00:00   61:36:00    508523   4787947  1120000  +20000  1140000

      """
    expect run_command("race W2", input: "Auk,1:00:00\nTern,55:00:00\n")
      == CommandResult { stdout: entered, stderr: warning("Auk", "Tern") }
  })
}

test "exactly three times gets no warning, and a microsecond more does" with scenarios {
  with_club(Setup { boats: ["a 1000000", "b 3000000", "c 3000001"] }, () => {
    expect remarks("race one", "a,0:00:01\nb,0:00:01") == ""
    expect remarks("race two", "a,0:00:01\nc,0:00:01") == warning("a", "c")

    // Three times these wouldn't fit in 64 bits.
    expect remarks("race three", "b,800000000:00:00\nc,800000000:00:00") == ""
  })
}

test "a warning names the first and last finishers in the results, and only judges its own race"
    with scenarios {
  on_new_machine(() => {
    _ = output("init")
    for boat in ["A", "B", "C", "D", "E"] { _ = output("add {boat} 1000000") }
    expect remarks("race one", "a,19:35:00\nb,19:25:00\nc,DNF") == ""
    expect remarks("race two", "d,9:00:00\nb,1:00:00\nc,9:00:00\na,1:00:00\ne,DNF")
      == warning("B", "C")
    expect remarks("amend two", "e,2:00:00") == warning("B", "C")
    for command in ["amend one", "strike one --preview", "strike one", "results two"] {
      expect remarks(command, "a,19:34:00") == ""
    }

    expect run_command("race two", input: "a,1:00:00\nb,9:00:00")
      == refused(`the race "two" has already been entered`)
    expect remarks("amend two", "c,OFF\nd,DNF") == ""
  })
}

test "a warning is still given if the output is lost, and leaves that exit code alone"
    with scenarios {
  with_club(Setup {}, () => {
    write_file("sheet.csv", "Auk,1:00:00\nTern,55:00:00\n")
    process = start_command("race W1 sheet.csv")
    process.close_output()
    expect process.wait_for_exit(1m) == 4
    expect process.stderr().ends_with(warning("Auk", "Tern"))
  })
}
