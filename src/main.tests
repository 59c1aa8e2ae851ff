// Runs the real main on a simulated machine. The tests in src/tests share these helpers and clubs,
// and have a file for each subject.
import server/scenarios { CommandResult, run_command, write_file }

pub fn on_new_machine(scene: fn()) { scenarios.run(main, autostart: false, scene) }

// Runs a command that has to succeed with nothing to remark on, and returns what it printed.
pub fn output(arguments: Str, input: Str = "") -> Text {
  result = run_command(arguments, input: input)
  expect result.exit_code == 0 and result.stderr == ""
  result.stdout
}

// Returns what the command printed on standard error. It has to succeed.
pub fn remarks(arguments: Str, input: Str = "") -> Text {
  result = run_command(arguments, input: input)
  expect result.exit_code == 0
  result.stderr
}

pub fn refused(message: Str) -> CommandResult {
  CommandResult { exit_code: 1, stderr: "handicap: {message}\n" }
}

// What's printed on standard error for a wild time.
pub fn warning(first: Str, last: Str) -> Text {
  "handicap: warning: the corrected time of \"{last}\" is more than three times that of \"{first}\": "
    + "check the times and --start\n"
}

// A club for a test to start from.
pub data Setup {
  settings: Text = "",
  boats: List<Text> = ["Auk 900000", "Tern 1100000"],
  files: List<(Text, Text)> = [],  // Each one's name and contents.
  then: List<(Text, Text)> = [],   // Each later command's arguments and input.
}

pub fn with_club(setup: Setup, scene: fn()) {
  on_new_machine(() => {
    for (file, contents) in setup.files { write_file(file, contents) }
    _ = output("init {setup.settings}")
    for boat in setup.boats { _ = output("add {boat}") }
    for (arguments, input) in setup.then { _ = output(arguments, input) }
    scene()
  })
}

pub const uneven_sheet = "Auk,1:15:00\nTern,0:55:00\n"

// Ratings move from the first race.
pub const quick_to_move: Setup = Setup { settings: "--cap 20000 --window 2 --trim 0" }

// Week 1 had a cap of 20000, and Week 2 of 5000.
pub const two_weeks: Setup = Setup {
  ..quick_to_move,
  then: [
    ("race 'Week 1'", uneven_sheet),
    ("settings --cap 5000", ""),
    ("race 'Week 2'", "Auk,1:03:00\nTern,0:54:30\n"),
  ],
}

// Week 1 left Auk at 880000 and Tern at 1120000. Auk was then rerated to 950000.
pub const auk_rerated: Setup = Setup {
  ..quick_to_move,
  then: [("race 'Week 1'", uneven_sheet), ("rerate auk 950000", "")],
}

// Week 2's sheet, for that club.
pub const second_sheet = "Auk,1:00:00\nTern,0:52:00\n"

// Halfway through race night: one race has moved the ratings, and sheet.csv will move them again.
pub const race_night: Setup = Setup {
  settings: "--trim 0",
  boats: ["Auk 900000", "Tern 1100000", "Gull 950000"],
  files: [("sheet.csv", "Auk,1:02:00\nTern,0:56:00\n")],
  then: [("race first", "Auk,1:05:00\nTern,0:55:00\n")],
}

// The reports that show what a change did to `race_night`, and to `two_weeks`.
pub const whole_record: List<Text> = ["settings", "ratings", "history Auk"]
pub const both_weeks: List<Text> = ["ratings", "races", "history Auk"]

pub const three_boats: Setup = Setup { boats: ["Tern 1100000", "Auk 900000", "'Sea Mew' 1000000"] }

// What `ratings` prints for those three, until a rating moves.
pub const first_ratings = """
  Boat      Rating
  Auk       900000
  Sea Mew  1000000
  Tern     1100000

  """

pub const week_sheet = "Tern,0:55:00\nSea Mew,DNF\nAuk,1:05:00\n"

// Enters "Week 1" and so on. The third is the first to move a rating.
pub fn race_weeks(count: Int) {
  for week in 1..=count { _ = output("race 'Week {week}'", week_sheet) }
}

test "a club's first race is entered, previewed with changes, listed and undone" with scenarios {
  on_new_machine(() => {
    expect output("init --cap 15000 --trim 0") == "cap 15000, window 5, trim 0\n"
    expect output("add Tern 1100000") == "Added Tern, rated 1100000.\n"
    expect output("add Auk 900000") == "Added Auk, rated 900000.\n"
    expect output("race 'Spring Cup'", "Auk,1:07:00\nTern,0:54:00\n") == """
      Spring Cup: fleet time 0:59:51
      Boat  Elapsed  Corrected    Ratio     Mean   Before  Change    After
      Tern  0:54:00    0:59:24  1007576  1007576  1100000   +8334  1108334
      Auk   1:07:00    1:00:18   992537   992537   900000   -6717   893283

      """
    expect output("amend 'spring cup' --preview", "auk,off\nTern,DNF\n") == """
      Spring Cup: fleet time -
      Boat  Elapsed  Corrected  Ratio  Mean   Before  Change    After
      Tern      DNF          -      -     -  1100000       0  1100000
      Later races scored again: 0
      Boat      Was  Change      Now
      Auk    893283   +6717   900000
      Tern  1108334   -8334  1100000
      Nothing was saved.

      """
    expect output("races") == """
      Race        Boats  Finished  Fleet time
      Spring Cup      2         2     0:59:51

      """
    expect output("undo 'Spring Cup'")
      == "Undid Spring Cup.\nBoat   Rating\nAuk    900000\nTern  1100000\n"
    expect output("remove Auk") == "Removed Auk.\n"
  })
}
