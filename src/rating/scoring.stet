// Works out what a race's results do to the ratings.
pub module
must only panic explicitly

import ./arithmetic { Microseconds, Overflow, Rating, Ratio }
import ./club { Club, Entry, Finish, Name, Race, Refusal }

// One line of the results sheet.
pub data Line { boat: Name, finish: Finish }

pub data ListedTwice { boat: Name }

// Returns the race with its adjustments. It takes effect when it's applied to the club.
pub fn score(club: Club, name: Name, sheet: [Line]) -> Race fails Refusal | ListedTwice | Overflow {
  claim if succeeds { club.allows(result) }
  claim if succeeds {
    every line in sheet { result.entries.get(line.boat.key)?.finish == line.finish }
  }

  fleet_time = arithmetic.fleet_time(corrected_times(club, sheet))
  var entries = Map<Text, Entry>()
  for line in sheet {
    if entries.has(line.boat.key) { fail ListedTwice { boat: line.boat } }
    entries[line.boat.key] = score_line(club, line, fleet_time)
  }

  Race { name, fleet_time, entries }
}

fn rating_of(club: Club, boat: Name) -> Rating {
  club.rating(boat.key) else fail Refusal.unknown_boat(boat)
}

fn corrected_times(club: Club, sheet: [Line]) -> List<Microseconds> {
  var times = List<Microseconds>()
  for line in sheet {
    if line.finish is :finished(elapsed) {
      times.push(arithmetic.corrected_time(elapsed, rating_of(club, line.boat)))
    }
  }

  times
}

fn score_line(club: Club, line: Line, fleet_time: Microseconds?) -> Entry {
  before = rating_of(club, line.boat)
  unchanged = Entry { finish: line.finish, ratio: none, mean: none, before, after: before }
  :finished(elapsed) = line.finish else return unchanged
  fleet = fleet_time else return unchanged

  ratio = arithmetic.ratio_to_fleet(fleet, arithmetic.corrected_time(elapsed, before))
  ratios = recent_ratios(club, line.boat, before, ratio)
  mean = arithmetic.trimmed_mean(ratios, club.settings.trim)
    else return Entry { ..unchanged, ratio }
  Entry { ..unchanged, ratio, mean, after: arithmetic.adjusted(before, mean, club.settings.cap) }
}

// Returns `newest` and as many of the boat's latest ratios as fill the window, all at `rating`.
fn recent_ratios(club: Club, boat: Name, rating: Rating, newest: Ratio) -> List<Ratio> {
  var ratios: List<Ratio> = [newest]
  for race in reverse club.races {
    if ratios.size == club.settings.window { break }
    if race.entries.get(boat.key) is some(entry) and entry.ratio is some(ratio) {
      ratios.push(arithmetic.restated(ratio, entry.before, rating))
    }
  }

  ratios
}
