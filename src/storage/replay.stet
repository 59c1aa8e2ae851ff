// Rebuilds a club from the records in its log, one at a time.
pub module  // Only so that the claims in main.stet can name `Replay.finish`.

import bytes
import rating/club { Club }
import rating/record { Change }
import ./problems { Problem }

internal type Replay { state: Club = Club.new(), internal readonly changes: Size = 0 }

internal fn Replay.new() -> Replay { Replay {} }

internal fn Replay.add(edit self, record: [u8]) -> Bool {
  // A record is never skipped: it's applied as the change that was logged, or it stops the replay.
  claim result == (Club.apply returned _)
  claim if any change: Change { bytes.spells(record, change) } { Club.apply called }
  claim before Club.apply(_, applied) {
    every change: Change {
      if bytes.spells(record, change) { bytes.is_copy(applied, change) }
    }
  }

  // It's applied once, to the club so far, and the outcome is kept and counted.
  claim Club.apply.calls.size <= 1
  claim before Club.apply(state, _) { identical(state, old @state) }
  claim every Club.apply(state, _) returned _ { identical(state, @state) }
  claim @changes == old @changes + if result { 1 } else { 0 }

  change = bytes.try_decode<Change>(record) else return false
  @state.apply(change) catch _ { return false }
  @changes += 1
  true
}

// A log with no records is what's left if a crash interrupts `logbook.create`, and isn't a club
// yet.
internal fn Replay.finish(take self) -> Club {
  if @changes == 0 { fail Problem.no_club }
  @state
}
