// Works out what a race's results do to the ratings.
pub module
must only panic explicitly

import ./arithmetic { Microseconds, Overflow, Rating, Ratio, fits }
import ./club { Refusal }
import ./formula
import ./record { Entry, Finish, Name, Race }
import ./reratings { Rerating, is_in_order, none_is_passed_over }
import ./standing { Standing }

// One line of the results sheet.
pub data Line { boat: Name, finish: Finish }

pub data ListedTwice { boat: Name }

// Returns the race with its adjustments. It takes effect when it's applied to the club.
pub fn score(standing: Standing, name: Name, sheet: [Line]) -> Race
    fails Refusal | ListedTwice | Overflow {
  claim succeeds == formula.is_sound(standing, sheet)
  claim if succeeds { standing.allows(result) }
  claim if succeeds {
    every line in sheet { result.entries.get(line.boat.key)?.finish == line.finish }
  }

  // The race has just the sheet's boats, and keeps their order, which breaks ties.
  claim if succeeds {
    result.entries.size == sheet.size
      and every at, line in sheet { result.entries.key_at(at) == line.boat.key }
  }

  // Every figure is the formula's.
  claim if succeeds {
    result.name == name and result.fleet_time == formula.fleet_time(standing, sheet)
  }

  claim if succeeds {
    every line in sheet {
      result.entries.get(line.boat.key) is some(entry)
        and formula.gives(standing, line, result.fleet_time, entry)
    }
  }

  fleet_time = arithmetic.fleet_time(corrected_times(standing, sheet))
  prove fleet_time == formula.fleet_time(standing, sheet)
  var entries = Map<Text, Entry>()
  for at, line in sheet {
    invariant every done in sheet[..at] {
      entries.get(done.boat.key) is some(entry)
        and entry.finish == done.finish
        and formula.gives(standing, done, fleet_time, entry)
    }

    invariant every key, entry in entries { standing.allows_entry(key, entry) }
    invariant every key, _ in entries {
      any earlier in 0..at { sheet[earlier].boat.key == key }
    }

    invariant entries.size == at
      and every done in 0..at { entries.key_at(done) == sheet[done].boat.key }
    invariant formula.has_no_repeats(sheet[..at])
    invariant every done in sheet[..at] {
      standing.boats.has(done.boat.key) and formula.figures_fit(standing, done, fleet_time)
    }

    prove if entries.has(line.boat.key) { not formula.has_no_repeats(sheet) }
    if entries.has(line.boat.key) { fail ListedTwice { boat: line.boat } }
    entries[line.boat.key] = score_line(standing, line, fleet_time)
  }

  Race { name, fleet_time, entries }
}

fn rating_of(standing: Standing, boat: Name) -> Rating {
  standing.rating(boat.key) else fail Refusal.unknown_boat(boat)
}

fn corrected_times(standing: Standing, sheet: [Line]) -> List<Microseconds> {
  claim succeeds == every line in sheet {
    if formula.has_finished(line) {
      standing.boats.has(line.boat.key) and fits(formula.corrected(standing, line))
    }
  }

  claim if succeeds { result == formula.finishers_times(standing, sheet) }

  var times = List<Microseconds>()
  for line in sheet {
    if line.finish is :finished(elapsed) {
      times.push(arithmetic.corrected_time(elapsed, rating_of(standing, line.boat)))
    }
  }

  times
}

fn score_line(standing: Standing, line: Line, fleet_time: Microseconds?) -> Entry {
  proved require fits(formula.corrected(standing, line))
  claim succeeds
    == (standing.boats.has(line.boat.key) and formula.figures_fit(standing, line, fleet_time))
  claim if succeeds { formula.gives(standing, line, fleet_time, result) }
  claim if succeeds {
    result.finish == line.finish and standing.allows_entry(line.boat.key, result)
  }

  before = rating_of(standing, line.boat)
  unchanged = Entry { finish: line.finish, ratio: none, mean: none, before, after: before }
  :finished(elapsed) = line.finish else return unchanged
  fleet = fleet_time else return unchanged

  ratio = arithmetic.ratio_to_fleet(fleet, arithmetic.corrected_time(elapsed, before))
  ratios = recent_ratios(standing, line.boat, before, ratio)
  mean = arithmetic.trimmed_mean(ratios, standing.settings.trim)
    else return Entry { ..unchanged, ratio }
  Entry {
    ..unchanged,
    ratio,
    mean,
    after: arithmetic.adjusted(before, mean, standing.settings.cap),
  }
}

// Returns `newest` and as many of the boat's latest ratios as fill the window, all at `rating`.
fn recent_ratios(standing: Standing, boat: Name, rating: Rating, newest: Ratio) -> List<Ratio> {
  claim succeeds == formula.window(standing, boat.key, rating, newest).all(fits)
  claim if succeeds { result == formula.window(standing, boat.key, rating, newest) }

  var ratios: List<Ratio> = [newest]
  races = standing.races_since_rerating(boat.key)
  for at, race in reverse races {
    invariant ratios.size <= standing.settings.window
    invariant ratios + formula.past_ratios(races[..at], boat.key, rating)
      == [newest] + formula.past_ratios(races, boat.key, rating)

    if ratios.size == standing.settings.window { break }
    if race.entries.get(boat.key) is some(entry) and entry.ratio is some(ratio) {
      ratios.push(arithmetic.restated(ratio, entry.before, rating))
    }
  }

  ratios
}

// Put any other races in place of those before a boat's rerating. Against the same fleet time, its
// ratio, its mean and its new rating come out the same.
pub proof fn nothing_before_a_rerating_counts(
  standing: Standing,
  other: Standing,
  rerating: Rerating,
  line: Line,
  fleet_time: Microseconds?,
) {
  require is_in_order(standing.reratings.of(line.boat.key))
  require standing.reratings.of(line.boat.key).has(rerating)
  require identical(other, Standing { ..standing, races: other.races })
  require rerating.races_before <= standing.races.size, other.races.size == standing.races.size
  require identical(other.races[rerating.races_before..], standing.races[rerating.races_before..])
  claim every entry: Entry {
    formula.gives(standing, line, fleet_time, entry)
      == formula.gives(other, line, fleet_time, entry)
  }

  key = line.boat.key
  none_is_passed_over(standing.reratings.of(key), standing.races.size, rerating)
  prove identical(formula.races_that_count(standing, key), formula.races_that_count(other, key))
  prove formula.rating(standing, line) == formula.rating(other, line)
}
