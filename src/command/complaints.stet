// The wording of failures.
import io
import rating/club { Refusal }
import rating/record { Name }
import rating/scoring { ListedTwice }
import storage/problems { Problem }
import ./sheet { BadSheet, Mistake }

internal const bad_name = "a name can't be blank, or hold control characters"
internal const bad_start = "--start has to be a time as H:MM:SS"
internal const too_large = "a time or a rating is too large to work with"

internal fn of_sheet(bad: BadSheet) -> Text {
  match bad {
    :unreadable(failure) => "{failure}"
    :not_utf8 => "the sheet isn't UTF-8"
    :not_csv(reason) => reason
    :bad_line(number, mistake) => "line {number}: {of_line(mistake)}"
    :empty => "there are no results on the sheet"
  }
}

table of_line(mistake: Mistake) -> Str {
  :wrong_cells  => "expected a boat, a comma and a time"
  :bad_name     => bad_name
  :bad_time     => "expected a time as H:MM:SS, or DNF"
  :bad_change   => "expected a time as H:MM:SS, DNF or OFF"
  :before_start => "the finish has to be after the start"
}

internal fn of_repeat(twice: ListedTwice) -> Text { "{quoted(twice.boat)} is on the sheet twice" }

const instead_of_undo = "use amend to mend its times, or strike to remove it for good"

internal fn of_refusal(refusal: Refusal) -> Text {
  match refusal {
    :window_too_small(settings) =>
      "trimming {settings.trim} from each end leaves nothing of a window of {settings.window}"
    :boat_exists(boat) => "there's already a boat called {quoted(boat)}"
    :unknown_boat(boat) => "there's no boat called {quoted(boat)}"
    :boat_has_raced(boat) => "{quoted(boat)} has raced, so it stays in the record"
    :race_exists(race) => "the race {quoted(race)} has already been entered"
    :unknown_race(race) => "there's no race called {quoted(race)}"
    :not_latest_race(asked, latest) =>
      "later races were scored after {quoted(asked)}, up to {quoted(latest)}: {instead_of_undo}"
    :rerated_since(race, boat) =>
      "{quoted(boat)} was rerated after {quoted(race)}: {instead_of_undo}. "
        + "A race that's entered again comes after the rerating"
    :no_boats_left(race) =>
      "that would leave {quoted(race)} with no boats: use strike to remove the race"
    :breaks_the_rules(race) => "the adjustments in {quoted(race)} break the club's rules"
  }
}

internal fn of_log(problem: Problem) -> Text {
  match problem {
    :no_club =>
      "there's no club in that folder: start one with init, or name its folder with --data"
    :club_exists => "there's already a club in that folder"
    :unreadable(reason) => "can't open the club's record: {reason}"
    :not_saved(reason) => "nothing was saved: {reason}"
    :maybe_saved(reason) => "this may not have been saved, and it's safe to repeat: {reason}"
  }
}

internal fn exit_code(problem: Problem) -> u8 {
  match problem {
    :no_club | :club_exists => 1
    :unreadable(_) | :not_saved(_) | :maybe_saved(_) => 3
  }
}

internal fn of_lost_output(failure: io.Error) -> Text {
  "the command was carried out, but its output was lost: {failure}"
}

internal fn quoted(name: Name) -> Text { "\"{name.text}\"" }
