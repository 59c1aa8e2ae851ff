// Runs one command against the club's folder.
pub module

import cli
import io
import system
import rating/arithmetic { Count, Overflow, Rating }
import rating/club { Club, Refusal }
import rating/corrections { Request }
import rating/record { Boat, Name, default_settings }
import rating/scoring { ListedTwice }
import storage/logbook
import storage/problems { Problem }
import ./complaints
import ./options { AmendOptions, Command, Options, RaceOptions, SettingOptions }
import ./reports
import ./sheet { BadSheet }
import ./times

// What a command has to say, on standard output and on standard error.
type Answer { output: Text, warning: Text? }

fn Answer.new(take output: Text, take warning: Text? = none) -> Answer {
  Answer { output, warning }
}

data BadName {}
data BadStart {}

// Returns the exit code.
pub fn run() -> u8 {
  // The exit code never says that a command was carried out if it failed.
  claim if result == 0 or result == 4 { perform never failed }

  given = cli.read<Options>("handicap") catch e { return cli.report(e) }
  folder: Path = if given.data is some(named) { named.path() } else { "data" }
  answer = perform(given.command, folder) catch e {
    return match e {
      BadName(_) => complain(1, complaints.bad_name)
      BadStart(_) => complain(2, complaints.bad_start)
      BadSheet(bad) => complain(1, complaints.of_sheet(bad))
      ListedTwice(twice) => complain(1, complaints.of_repeat(twice))
      Overflow(_) => complain(1, complaints.too_large)
      Refusal(refusal) => complain(1, complaints.of_refusal(refusal))
      Problem(problem) => complain(complaints.exit_code(problem), complaints.of_log(problem))
    }
  }

  exit_code = print(answer.output)

  // It comes last, so that a long table can't push it off the screen.
  if answer.warning is some(warning) { io.print_error("handicap: warning: {warning}") }
  exit_code
}

// Returns the exit code.
fn print(output: Str) -> u8 {
  io.write_stdout(output) catch e { return complain(4, complaints.of_lost_output(e)) }
  0
}

fn perform(command: Command, folder: Path) -> Answer {
  // No command that changes the club reports success unless the log took a change.
  claim if succeeds and is_change(command) {
    logbook.update_with_note returned _ or logbook.create returned _
  }

  // A preview never adds to the log.
  claim if is_preview(command) { logbook.append never called }

  match command {
    :init(chosen) => Answer(reports.settings(logbook.create(folder, chosen.over(default_settings))))
    :settings(chosen) => show_or_change_settings(folder, chosen)
    :add(boat, rating) => add_boat(folder, Boat { name: read_name(boat), first_rating: rating })
    :remove(boat) => remove_boat(folder, read_name(boat))
    :rerate(boat, rating) => rerate_boat(folder, read_name(boat), rating)
    :race(name, file, chosen) => enter_race(folder, read_name(name), file?.path(), chosen)
    :undo(race) => undo_race(folder, read_name(race))
    :amend(race, file, chosen) => amend_race(folder, read_name(race), file?.path(), chosen)
    :strike(race, chosen) => correct_race(folder, read_name(race), :strike, chosen.preview)
    :ratings => Answer(reports.ratings(logbook.load(folder)))
    :history(boat) => Answer(reports.history(logbook.load(folder), read_name(boat)))
    :races => Answer(reports.races(logbook.load(folder)))
    :results(race) => Answer(reports.results(logbook.load(folder), read_name(race)))
  }
}

spec fn is_change(command: Command) -> Bool {
  match command {
    :settings(chosen) =>
      chosen.cap is not none or chosen.window is not none or chosen.trim is not none
    :ratings | :history(_) | :races | :results(_) => false
    else => not is_preview(command)
  }
}

spec fn is_preview(command: Command) -> Bool {
  match command {
    :amend(_, _, chosen) => chosen.preview
    :strike(_, chosen) => chosen.preview
    else => false
  }
}

fn show_or_change_settings(folder: Path, chosen: SettingOptions) -> Answer {
  state = if chosen is SettingOptions { cap: none, window: none, trim: none } {
    logbook.load(folder)
  } else {
    logbook.update(folder, found => :configure(chosen.over(found.settings)))
  }

  Answer(reports.settings(state))
}

fn add_boat(folder: Path, boat: Boat) -> Answer {
  _ = logbook.update(folder, _ => :add_boat(boat))
  Answer("Added {boat.name.text}, rated {boat.first_rating}.\n")
}

fn remove_boat(folder: Path, boat: Name) -> Answer {
  _ = logbook.update(folder, _ => :remove_boat(boat))
  Answer("Removed {boat.text}.\n")
}

fn rerate_boat(folder: Path, boat: Name, rating: Rating) -> Answer {
  // What's logged is the rerating that was asked for.
  claim before logbook.append(_, change) { change == :rerate(boat, rating) }

  (_, report) = logbook.update_with_note(folder, found => {
    (:rerate(boat, rating), reports.rerating(found, boat, rating))
  })

  Answer(report)
}

fn enter_race(folder: Path, name: Name, file: Path?, chosen: RaceOptions) -> Answer {
  // The whole sheet is scored, under the name that was given.
  claim before scoring.score(_, scored_as, scored) {
    scored_as == name and last sheet.parse returned lines and scored == lines
  }

  start = read_start(chosen.start)

  // The sheet is read before the club is locked, since someone may be typing it.
  lines = sheet.parse(sheet.read_text(file), start)
  state = logbook.update(folder, found => :add_race(scoring.score(found.standing(), name, lines)))
  Answer(reports.results(state, name), warning: reports.wild_time_warning(state, name))
}

// The race has to be named, so that repeating the command after a crash can't undo a second one.
fn undo_race(folder: Path, race: Name) -> Answer {
  state = logbook.update(folder, _ => :undo_race(race))
  Answer("Undid {race.text}.\n{reports.ratings(state)}")
}

fn amend_race(folder: Path, race: Name, file: Path?, chosen: AmendOptions) -> Answer {
  // The named race is amended by every line that was read.
  claim before corrections.work_out(_, corrected, request) {
    corrected == race
      and last sheet.parse_amendments returned lines
      and request is :amend(given)
      and given == lines
  }

  start = read_start(chosen.start)
  amendments = sheet.parse_amendments(sheet.read_text(file), start)
  correct_race(folder, race, :amend(amendments), chosen.preview)
}

fn correct_race(folder: Path, race: Name, request: Request, preview: Bool) -> Answer {
  // Even a preview is refused if the correction can't be worked out.
  claim if succeeds { corrections.work_out returned _ }

  if preview {
    found = logbook.load(folder)
    var corrected = copy found
    corrected.apply(:correct(corrections.work_out(found, race, request)))
    answer = correction_answer(found, corrected, race, request)
    return Answer { ..answer, output: "{answer.output}Nothing was saved.\n" }
  }

  (state, earlier) = logbook.update_with_note(folder, found => {
    (:correct(corrections.work_out(found, race, request)), copy found)
  })

  correction_answer(earlier, state, race, request)
}

fn correction_answer(earlier: Club, state: Club, race: Name, request: Request) -> Answer {
  warning = if request is :amend(_) { reports.wild_time_warning(state, race) } else { none }
  Answer(reports.correction(earlier, state, race, request), warning)
}

fn read_start(given: Text?) -> Count {
  typed = given else return 0
  times.parse(typed) else fail BadStart {}
}

fn read_name(typed: Str) -> Name { Name.of(typed) else fail BadName {} }

fn complain(exit_code: u8, message: Str) -> u8 {
  io.report(exit_code, "handicap: {system.unquoted_line(message)}")
}
