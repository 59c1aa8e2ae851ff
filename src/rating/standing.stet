// The ratings that a race starts from, and the check that it keeps the club's rules.
pub module
must only panic explicitly

import ./arithmetic { Rating, outlasts_trim }
import ./record { Boat, Entry, Race, Settings }
import ./reratings { Reratings }
import ./specs

// A point in the club's record, which is all that a race entered there depends on.
pub data Standing {
  settings: Settings,
  boats: read Map<Text, Boat>,
  races: [Race],
  reratings: read Reratings,  // Those that came after a later race are ignored.
} where outlasts_trim(settings.window, settings.trim)

pub fn Standing.rating(self, key: Text) -> Rating? {
  claim result
    == @boats.get(key).map(boat => specs.rating(@races, @reratings, key, boat.first_rating))

  boat = try @boats.get(key)
  start = @reratings.latest(key, @races.size)?.rating else boat.first_rating
  rating_left_by(@races_since_rerating(key), key, start)
}

// The only races that bear on the boat's rating. That's all of them if it was never rerated.
pub fn Standing.races_since_rerating(self, key: Text) -> [Race] {
  @races[(@reratings.latest(key, @races.size)?.races_before else 0)..]
}

// Returns `start` if the boat is in none of the races.
fn rating_left_by(races: [Race], key: Text, start: Rating) -> Rating {
  claim result == specs.rating_left_by(races, key, start)

  for at, race in reverse races {
    invariant specs.rating_left_by(races, key, start)
      == specs.rating_left_by(races[..at], key, start)

    if race.entries.get(key) is some(entry) { return entry.after }
  }

  start
}

// The log holds adjustments that were worked out earlier, so they're checked and not trusted.
pub fn Standing.allows(self, race: Race) -> Bool {
  every key, entry in race.entries { @allows_entry(key, entry) }
}

pub fn Standing.allows_entry(self, key: Text, entry: Entry) -> Bool {
  @rating(key) == entry.before
    and (entry.after - entry.before).abs() <= @settings.cap
    and (entry.finish is :finished(_) or entry.after == entry.before)
    and entry.corrected_time_fits()
}
