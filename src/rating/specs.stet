// The terms that claims use to speak of the club's record. None of this is built into the program.
//
// Some of these restate code in standing.stet or club.stet, which is proved to agree with them.
// Keep the two apart, or one slip would change both.
pub module

import ./arithmetic { Rating }
import ./club { Club }
import ./record { Boat, Correction, Race, Settings }
import ./reratings { Reratings, last_given }

pub spec fn has_race(races: [Race], key: Text) -> Bool {
  any race in races { race.name.key == key }
}

pub spec fn starts_with(races: [Race], earlier: [Race]) -> Bool {
  earlier.size <= races.size and identical(races[..earlier.size], earlier)
}

pub spec fn has_raced(races: [Race], key: Text) -> Bool {
  any race in races { race.entries.has(key) }
}

// A boat's rating after these races, and the reratings that came before the next.
pub spec fn rating(races: [Race], reratings: Reratings, key: Text, first_rating: Rating) -> Rating {
  rerating =
    last_given(reratings.of(key), races.size) else return rating_left_by(races, key, first_rating)
  rating_left_by(races[rerating.races_before..], key, rerating.rating)
}

// The rating that the boat's last race among these left it with, or `start` if it has none.
pub spec fn rating_left_by(races: [Race], key: Text, start: Rating) -> Rating {
  race = races.last() else return start
  race.entries.get(key)?.after else rating_left_by(races[..races.size - 1], key, start)
}

// Says that the race at `at` starts from the ratings before it, and obeys its own cap.
pub spec fn race_keeps_the_rules(
  races: [Race],
  at: Int,
  boats: Map<Text, Boat>,
  race_settings: Map<Text, Settings>,
  reratings: Reratings,
) -> Bool {
  race = races.get(at) else return false
  settings = race_settings.get(race.name.key) else return false
  every key, entry in race.entries {
    boats.get(key) is some(boat)
      and entry.before == rating(races[..at], reratings, key, boat.first_rating)
      and (entry.after - entry.before).abs() <= settings.cap
      and (entry.finish is :finished(_) or entry.after == entry.before)
      and entry.corrected_time_fits()
  }
}

// Says that a correction of the race at `at` drops no other race, and that each keeps the rules.
pub spec fn correction_keeps_the_rules(club: Club, at: Int, correction: Correction) -> Bool {
  if not (0 <= at < club.races.size) { return false }
  first_kept = if correction.is_struck { at + 1 } else { at }
  rescored = correction.rescored
  reratings = club.corrected_reratings(at, correction.is_struck)
  rescored.size == club.races.size - first_kept
    and (every place, race in rescored { race.name == club.races[first_kept + place].name })
    and every place in at..at + rescored.size {
      race_keeps_the_rules(
        club.races[..at] + rescored,
        place,
        club.boats,
        club.race_settings,
        reratings,
      )
    }
}
