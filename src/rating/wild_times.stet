// The three-times rule: a race whose longest corrected time is more than three times its shortest
// probably has a mistake on its sheet.
pub module
must only panic explicitly

import ./ranking { corrected_time }
import ./record { Race }

// Returns the keys of the first and last finishers, if their times are that far apart.
pub fn find(race: Race) -> (Text, Text)? {
  proved require every _, entry in race.entries { entry.corrected_time_fits() }
  claim never panics
  claim (result is not none) == has_wild_time(race)
  claim if result is some((first, last)) { race.entries.has(first) and race.entries.has(last) }

  places = ranking.of(race)
  prove every place in places {
    place.value.corrected_time_fits() and race.entries.has(place.key)
  }

  first = try places.first()
  last = try places.last_where(place => place.value.finish is :finished(_))
  shortest = try corrected_time(first.value)
  longest = try corrected_time(last.value)
  if i128(longest) > 3 * i128(shortest) { (first.key, last.key) } else { none }
}

pub spec fn has_wild_time(race: Race) -> Bool {
  any _, slow in race.entries {
    any _, fast in race.entries {
      slow.finish is :finished(long)
        and fast.finish is :finished(short)
        and long * slow.before > 3 * short * fast.before
    }
  }
}
