// The types that are saved. The club's record is a list of changes, and every other type here is
// part of one, so run `stet accept` after you alter any of them.
pub module
must only panic explicitly

import bytes { Bytes }
import unicode
import ./arithmetic { Cap, Count, Microseconds, Rating, Ratio, Seconds }

// A name as it was typed, with the key that makes "Kestrel" and "kestrel" the same name.
pub data Name { text: Text, key: Text }

pub fn Name.of(typed: Str) -> Name? {
  text = unicode.trim(typed)
  if text.is_empty() or text.chars.any(letter => letter.is_unsafe_to_print()) { return none }
  Name { text, key: unicode.name_key(text) }
}

// The trimmed mean takes a boat's latest `window` ratios, and drops `trim` from each end.
pub data Settings { cap: Cap, window: Count, trim: Count }

pub const default_settings: Settings = Settings { cap: 20_000, window: 5, trim: 1 }

pub data Boat { name: Name, first_rating: Rating }

pub type Finish = finished(Seconds) | did_not_finish

// One boat's result in one race, and what that did to its rating.
pub data Entry {
  finish: Finish,
  ratio: Ratio?,  // None unless this boat and another finished.
  mean: Ratio?,   // None without a ratio, or with too few to trim.
  before: Rating,
  after: Rating,
}

// Says whether the corrected time, if there is one, fits in 64 bits.
pub fn Entry.corrected_time_fits(self) -> Bool {
  :finished(elapsed) = @finish else return true
  elapsed.checked_mul(@before) is not none
}

pub data Race {
  name: Name,
  fleet_time: Microseconds?,
  entries: Map<Text, Entry>,  // By the key of the boat's name.
}

// A race that's amended or struck, with every race that takes the place of it and those after it.
pub data Correction { race: Name, is_struck: Bool, rescored: List<Race> }

pub type Change =
  | configure(Settings)
  | add_boat(Boat)
  | remove_boat(Name)
  | add_race(Race)
  | undo_race(Name)
  | correct(Correction)
  | rerate(boat: Name, rating: Rating)

pub Change is Bytes { is_saved = true }
