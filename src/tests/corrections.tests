// Amending or striking a race, and previewing that.
import server/scenarios { read_file_bytes, run_command, write_file }
import ../main { on_new_machine, output, race_weeks, refused, three_boats, two_weeks, with_club }

test "the races after a struck one are scored again under their own settings" with scenarios {
  with_club(two_weeks, () => {
    _ = output("settings --cap 7 --window 9 --trim 4")
    expect output("strike 'WEEK 1'") == """
      Struck Week 1.
      Later races scored again: 1
      Boat      Was  Change      Now
      Auk    885000  +20000   905000
      Tern  1116130  -21130  1095000

      """
    expect output("settings") == "cap 7, window 9, trim 4\n"
    expect run_command("strike 'Week 1'") == refused(`there's no race called "Week 1"`)
    expect output("undo 'Week 2'") == "Undid Week 2.\nBoat   Rating\nAuk    900000\nTern  1100000\n"
  })
}

test "striking a race frees its name, and a boat that had no other" with scenarios {
  with_club(three_boats, () => {
    race_weeks(1)
    _ = output("race Match", "Auk,1:00:00\nTern,1:00:00")
    expect output("strike 'Week 1'")
      == "Struck Week 1.\nLater races scored again: 1\nNo current rating changed.\n"
    _ = output("remove 'Sea Mew'")
    expect run_command("remove Auk") == refused(`"Auk" has raced, so it stays in the record`)
    _ = output("race 'Week 1'", "Auk,DNF")
    expect output("races").lines()[1..].map(line => line[..5]) == ["Match", "Week "]
  })
}

test "only the boats whose current rating changed are listed" with scenarios {
  with_club(three_boats, () => {
    race_weeks(3)
    expect output("strike 'Week 3'") == """
      Struck Week 3.
      Later races scored again: 0
      Boat      Was  Change      Now
      Auk    915385  -15385   900000
      Tern  1081818  +18182  1100000

      """
  })
}

test "an amended race and those after it are scored again, and can then be struck" with scenarios {
  with_club(two_weeks, () => {
    write_file("fix.csv", "auk,19:35:00\n")
    results = """
      Week 1: fleet time 0:59:30
      Boat  Elapsed  Corrected    Ratio     Mean   Before  Change    After
      Auk   1:05:00    0:58:30  1017094  1017094   900000  +15385   915385
      Tern  0:55:00    1:00:30   983471   983471  1100000  -18182  1081818

      """
    expect output("amend 'week 1' fix.csv --start 18:30:00") == results + """
      Later races scored again: 1
      Boat      Was  Change      Now
      Auk    885000  +35385   920385
      Tern  1116130  -39312  1076818

      """
    expect output("results 'Week 1'") == results
    expect output("amend 'week 1' fix.csv --start 18:30:00")
      == "{results}Later races scored again: 1\nNo current rating changed.\n"
    expect output("strike 'WEEK 1'") == """
      Struck Week 1.
      Later races scored again: 1
      Boat      Was  Change      Now
      Auk    920385  -15385   905000
      Tern  1076818  +18182  1095000

      """
  })
}

test "an amended boat keeps its place in a tie, and one that joins comes last" with scenarios {
  on_new_machine(() => {
    _ = output("init")
    for boat in ["a", "b", "c", "d", "e"] { _ = output("add {boat} 1000000") }
    _ = output("race one", "d,1:00:00\nc,DNF\nb,1:00:00\na,1:00:00")
    for boat in ["f", "g"] { _ = output("add {boat} 1000000") }

    printed = output("amend one", "f,1:00:00\nd,OFF\ng,off\ne,1:00:00\nc,1:00:00")
    expect printed.lines()[2..7].map(line => line[..1]) == ["c", "b", "a", "f", "e"]
    for boat in ["d", "g"] { _ = output("remove {boat}") }
    expect run_command("remove f") == refused(`"f" has raced, so it stays in the record`)
  })
}

// The last column is what the program says, after "handicap: ".
table Mistake  | race: Str | sheet: Str                 | message: Str {
  unknown_race | "Cup"     | "Auk,DNF"                  | `there's no race called "Cup"`
  empty        | "one"     | ""                         | "there are no results on the sheet"
  bad_line     | "one"     | "Auk,DNF\nTern,OF"         | "line 2: expected a time as H:MM:SS, DNF or OFF"
  stranger     | "one"     | "Gull,DNF"                 | `there's no boat called "Gull"`
  stranger_off | "one"     | "Gull,OFF"                 | `there's no boat called "Gull"`
  twice        | "one"     | "Auk,1:00:00\nauk,DNF"     | `"auk" is on the sheet twice`
  twice_off    | "one"     | "Sea Mew,OFF\nSea Mew,OFF" | `"Sea Mew" is on the sheet twice`
  off_and_on   | "one"     | "Auk,OFF\nAuk,1:00:00"     | `"Auk" is on the sheet twice`
  nobody_left  | "ONE"     | "Auk,OFF\nTern,OFF"        | `that would leave "one" with no boats: use strike to remove the race`
  too_large    | "one"     | "Auk,9999999999999:00:00"  | "a time or a rating is too large to work with"
}

test "an amendment with a mistake is refused whole" with scenarios {
  with_club(three_boats, () => {
    printed = output("race one", "Auk,1:05:00\nTern,0:55:00")
    for mistake in Mistake.all {
      for command in ["amend {mistake.race}", "amend {mistake.race} --preview"] {
        expect run_command(command, input: mistake.sheet) == refused(mistake.message)
      }
    }

    expect run_command("amend one --start noon", input: "Auk,DNF").exit_code == 2
    expect output("results one") == printed

    // A race may lose all its boats, if it gains another.
    _ = output("amend one", "Auk,OFF\nTern,OFF\nSea Mew,DNF")
  })
}

test "a correction is refused if a later race's numbers would grow too large" with scenarios {
  with_club(two_weeks, () => {
    // This time fits at Auk's 885000, but not at the 900000 or more that the corrections lead to.
    _ = output("race Passage", "Auk,2880000000:00:00")
    earlier = output("history Auk")
    command = "{each("strike", "amend")} 'Week 1' {each("", "--preview")}"
    expect run_command(command, input: "Auk,1:05:00")
      == refused("a time or a rating is too large to work with")
    expect output("history Auk") == earlier
  })
}

fn club_files() -> List<List<u8>?> {
  ["club.0", "club.1", "club.count"].map(file => read_file_bytes("data/{file}"))
}

test "a preview prints what the command would, and changes no file" with scenarios {
  with_club(two_weeks, () => {
    write_file("fix.csv", "auk,19:35:00\n")
    command = each("strike 'Week 1'", "amend 'Week 1' fix.csv --start 18:30:00")
    earlier = club_files()
    previewed = output("{command} --preview")
    expect run_command("strike Cup --preview") == refused(`there's no race called "Cup"`)
    expect club_files() == earlier
    expect previewed == "{output(command)}Nothing was saved.\n"
    expect club_files() != earlier
  })
}
