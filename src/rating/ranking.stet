// Puts a race's results in order.
pub module
must only panic explicitly

import ./arithmetic { Microseconds }
import ./record { Entry, Race }

// The finishers go by corrected time, with ties in the sheet's order, and the others come last.
pub fn of(race: Race) -> List<MapEntry<Text, Entry>> {
  race.entries.entry_list().sorted_by(item => rank(item.value))
}

fn rank(entry: Entry) -> (Bool, Int) {
  if corrected_time(entry) is some(time) { (false, time) } else { (true, 0) }
}

// Returns none if the boat didn't finish.
pub fn corrected_time(entry: Entry) -> Microseconds? {
  :finished(elapsed) = entry.finish else return none
  arithmetic.corrected_time(elapsed, entry.before) catch _ { panic("it fitted when it was scored") }
}
