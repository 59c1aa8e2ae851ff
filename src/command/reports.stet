// What the commands print.
import unicode
import rating/arithmetic { Microseconds, Rating }
import rating/club { Club }
import rating/corrections { Request }
import rating/ranking
import rating/record { Entry, Name }
import rating/wild_times
import ./complaints { quoted }
import ./times

internal fn settings(state: Club) -> Text {
  chosen = state.settings
  "cap {chosen.cap}, window {chosen.window}, trim {chosen.trim}\n"
}

internal fn ratings(state: Club) -> Text {
  claim never panics

  var rows: List<List<Text>> = [["Boat", "Rating"]]
  for key in state.boats.keys().sorted() {
    rating = state.rating(key) else panic("every boat has a rating")
    rows.push([state.boats[key].name.text, "{rating}"])
  }

  columns(rows)
}

internal fn history(state: Club, name: Name) -> Text {
  claim never panics

  boat = state.boat(name)
  var rows: List<List<Text>> = [heading("Race")]
  var rating = boat.first_rating, waiting = state.reratings.of(name.key)
  for at in 0..=state.races.size {
    while waiting.first() is some(next) and next.races_before == at {
      rows.push(rerating_row(rating, next.rating))
      rating = next.rating
      waiting = waiting[1..]
    }

    if state.races.get(at) is some(race) and race.entries.get(name.key) is some(entry) {
      rows.push(entry_row(race.name.text, entry))
      rating = entry.after
    }
  }

  "{boat.name.text}: first rated {boat.first_rating}\n{columns(rows)}"
}

// Says what a rerating does to the club as it was.
internal fn rerating(earlier: Club, name: Name, rating: Rating) -> Text {
  claim never panics

  boat = earlier.boat(name)
  was = earlier.rating(name.key) else panic("every boat has a rating")
  "Rerated {boat.name.text} from {was} to {rating}.\n"
}

internal fn races(state: Club) -> Text {
  claim never panics

  var rows: List<List<Text>> = [["Race", "Boats", "Finished", "Fleet time"]]
  for race in state.races {
    finished = race.entries.count((_, entry) => entry.finish is :finished(_))
    rows.push([race.name.text, "{race.entries.size}", "{finished}", time_or_dash(race.fleet_time)])
  }

  columns(rows)
}

// Lists the finishers by corrected time, and then the others.
internal fn results(state: Club, name: Name) -> Text {
  claim never panics

  race = state.race(name)
  var rows: List<List<Text>> = [heading("Boat")]
  for item in ranking.of(race) {
    rows.push(entry_row(entrant(state, item.key).text, item.value))
  }

  "{race.name.text}: fleet time {time_or_dash(race.fleet_time)}\n{columns(rows)}"
}

// Returns none if the race's times are plausible.
internal fn wild_time_warning(state: Club, name: Name) -> Text? {
  claim never panics
  claim if succeeds {
    (result is not none) == wild_times.has_wild_time(state.race(name))
  }

  (first, last) = try wild_times.find(state.race(name))
  "the corrected time of {quoted(entrant(state, last))} is more than three times that of "
    + "{quoted(entrant(state, first))}: check the times and --start"
}

// Says what became of the race, and how the current ratings differ from those in `earlier`.
internal fn correction(earlier: Club, state: Club, name: Name, request: Request) -> Text {
  claim never panics

  at = earlier.position(name)
  outcome = match request {
    :amend(_) => results(state, name)
    :strike => "Struck {earlier.races[at].name.text}.\n"
  }

  later = earlier.races.size - at - 1
  "{outcome}Later races scored again: {later}\n{changed_ratings(earlier, state)}"
}

fn changed_ratings(earlier: Club, state: Club) -> Text {
  var rows: List<List<Text>> = [["Boat", "Was", "Change", "Now"]]
  for key in state.boats.keys().sorted() {
    now = state.rating(key) else panic("every boat has a rating")
    if earlier.rating(key) is some(was) and was != now {
      rows.push([state.boats[key].name.text, "{was}", signed(now - was), "{now}"])
    }
  }

  if rows.size == 1 { "No current rating changed.\n" } else { columns(rows) }
}

fn entrant(state: Club, key: Text) -> Name {
  state.boats.get(key)?.name else panic("a boat that has raced is never removed")
}

fn heading(first: Str) -> List<Text> {
  [first, "Elapsed", "Corrected", "Ratio", "Mean", "Before", "Change", "After"]
}

fn entry_row(label: Str, entry: Entry) -> List<Text> {
  [
    label,
    if entry.finish is :finished(elapsed) { times.format(elapsed) } else { "DNF" },
    time_or_dash(ranking.corrected_time(entry)),
    number_or_dash(entry.ratio),
    number_or_dash(entry.mean),
    "{entry.before}",
    signed(entry.after - entry.before),
    "{entry.after}",
  ]
}

fn rerating_row(before: Rating, after: Rating) -> List<Text> {
  ["(rerated)", "-", "-", "-", "-", "{before}", signed(after - before), "{after}"]
}

fn signed(change: Int) -> Text {
  if change > 0 { "+{change}" } else { "{change}" }
}

fn time_or_dash(time: Microseconds?) -> Text {
  if time is some(known) { times.format_to_nearest_second(known) } else { "-" }
}

fn number_or_dash(number: Int?) -> Text {
  if number is some(known) { "{known}" } else { "-" }
}

// Lines up a table that has names in its first column and figures in the others.
fn columns(rows: [List<Text>]) -> Text {
  require rows.size > 0

  unicode.format_table(rows, List.filled_by(rows[0].size, at => if at == 0 {
    :left
  } else {
    :right
  }))
}
