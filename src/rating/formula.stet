// "How a rating moves" in README.md, in exact arithmetic. Only claims use it, and it calls none of
// the code that scores a race.
pub module

import ./arithmetic { capped, fits, median, nearest, trimmed }
import ./record { Entry, Race }
import ./reratings { last_given }
import ./scoring { Line }
import ./standing { Standing }

const million = 1_000_000

pub spec fn has_finished(line: Line) -> Bool { line.finish is :finished(_) }

// It's 0 for a boat that isn't in the club.
pub spec fn rating(standing: Standing, line: Line) -> Int { standing.rating(line.boat.key) else 0 }

pub spec fn corrected(standing: Standing, line: Line) -> Int {
  if line.finish is :finished(elapsed) { elapsed * rating(standing, line) } else { 0 }
}

pub spec fn finishers_times(standing: Standing, sheet: [Line]) -> [Int] {
  sheet.filter(has_finished).map(line => corrected(standing, line))
}

pub spec fn fleet_time(standing: Standing, sheet: [Line]) -> Int? {
  times = finishers_times(standing, sheet)
  if times.size < 2 { none } else { median(times) }
}

pub spec fn ratio(standing: Standing, line: Line, fleet: Int) -> Int {
  nearest(fleet * million, corrected(standing, line))
}

// All of a boat's ratios, newest first, each restated at `rating_now`.
pub spec fn past_ratios(races: [Race], key: Text, rating_now: Int) -> [Int] {
  race = races.last() else return []
  older = past_ratios(races[..races.size - 1], key, rating_now)
  entry = race.entries.get(key) else return older
  recorded = entry.ratio else return older
  [nearest(recorded * entry.before, rating_now)] + older
}

// The races that came after every rerating that the boat has had so far.
pub spec fn races_that_count(standing: Standing, key: Text) -> [Race] {
  rerating = last_given(standing.reratings.of(key), standing.races.size) else return standing.races
  standing.races[rerating.races_before..]
}

// The latest `window` ratios, counting the one from this race.
pub spec fn window(standing: Standing, key: Text, rating_now: Int, newest: Int) -> [Int] {
  ratios = [newest] + past_ratios(races_that_count(standing, key), key, rating_now)
  ratios[..min(ratios.size, standing.settings.window)]
}

// Says that `entry` is exactly what the formula gives for one line of a sheet.
pub spec fn gives(standing: Standing, line: Line, fleet: Int?, entry: Entry) -> Bool {
  opaque

  before = rating(standing, line)
  if entry.finish != line.finish or entry.before != before { return false }

  is_unmoved = entry.mean is none and entry.after == before
  if not has_finished(line) { return entry.ratio is none and is_unmoved }
  time = fleet else return entry.ratio is none and is_unmoved

  newest = ratio(standing, line, time)
  ratios = window(standing, line.boat.key, before, newest)
  if ratios.size <= 2 * standing.settings.trim { return entry.ratio == newest and is_unmoved }

  mean = trimmed(ratios, standing.settings.trim)
  entry.ratio == newest
    and entry.mean == mean
    and entry.after == capped(nearest(before * mean, million), before, standing.settings.cap)
}

// A sheet is sound if it lists the club's own boats, once each, and every number fits in 64 bits.
pub spec fn is_sound(standing: Standing, sheet: [Line]) -> Bool {
  has_no_repeats(sheet) and every line in sheet {
    standing.boats.has(line.boat.key)
      and fits(corrected(standing, line))
      and figures_fit(standing, line, fleet_time(standing, sheet))
  }
}

pub spec fn has_no_repeats(sheet: [Line]) -> Bool {
  every later in 0..sheet.size {
    every earlier in 0..later { sheet[earlier].boat.key != sheet[later].boat.key }
  }
}

// Says that the ratios in the boat's window fit, and so does its rating before it's capped.
pub spec fn figures_fit(standing: Standing, line: Line, fleet: Int?) -> Bool {
  opaque

  if not has_finished(line) { return true }
  time = fleet else return true
  before = rating(standing, line)
  ratios = window(standing, line.boat.key, before, ratio(standing, line, time))
  ratios.all(fits) and fits(nearest(before * trimmed(ratios, standing.settings.trim), million))
}
