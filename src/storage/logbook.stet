// Keeps a club in a folder, as a write-ahead log with one record for each change.
//
// A race's record holds its results and its adjustments together, so a crash can't separate them,
// and a replay works nothing out again. There are no checkpoints, since the history is the data.
// opening.stet says what happens to a log that a crash or damage has reached.
pub module

import bytes
import io
import rating/club { Club }
import rating/record { Change, Settings }
import server/wal
import ./count
import ./locks
import ./new_log { StartingALog }
import ./opening
import ./problems { Problem }
import ./replay { Replay }
import ./salvage

// Starts a club, and makes the folder if it's missing.
pub fn create(folder: Path, settings: Settings) -> Club {
  claim before append(_, change) { Club.apply(_, change) returned _ }
  claim if succeeds { append(_, :configure(settings)) returned _ }
  claim never uses wal.BlockingLog.append except [append, salvage.write_log]

  var state = Club.new()
  state.apply(:configure(settings))

  io.make_folders(folder) catch e { fail Problem.not_saved("{e}") }
  _lock = locks.lock(folder, shared: false)
  var replay = Replay.new()
  var log = opening.open(folder, edit replay)
  if replay.changes > 0 { fail Problem.club_exists }
  with Log = StartingALog {} { append(edit log, :configure(settings)) }
  count.write(folder, 1)
  state
}

// Saves the change that `decide` makes of the club as it stands, and returns the club after it.
// Other runs wait meanwhile.
pub fn update<E>(folder: Path, decide: fn(Club) -> Change fails E) -> Club {
  update_with_note(folder, found => (decide(found), ())).0
}

// The same, for a caller that has to know something of the club as it was. `decide` returns that
// as a note beside the change, and it comes back beside the club.
pub fn update_with_note<Note: Owned, E>(
  folder: Path,
  decide: fn(Club) -> (Change, Note) fails E,
) -> (Club, Note) {
  // Nothing is logged that the club refused, and nothing is reported that wasn't logged.
  claim before append(_, change) {
    Replay.finish returned _
      and after Replay.finish(_) returned _ { Club.apply(_, change) returned _ }
  }

  claim if succeeds { append returned _ }
  claim append.calls.size <= 1
  claim never uses wal.BlockingLog.append except [append, salvage.write_log]

  // The club that judges the change is the one that was just replayed.
  claim before Club.apply(judge, _) {
    every Replay.finish(_) returned replayed { identical(judge, replayed) }
  }

  _lock = locks.lock_existing(folder, shared: false)
  var replay = Replay.new()
  var log = opening.open(folder, edit replay)
  replayed = replay.changes
  var state = replay.finish()
  (change, note) = decide(state)
  state.apply(copy change)
  append(edit log, change)
  count.write(folder, replayed + 1)
  (state, note)
}

// Rebuilds the club. It only changes its files if it has to recover or salvage the log.
pub fn load(folder: Path) -> Club {
  claim never uses wal.BlockingLog.append except [salvage.write_log]

  opening.read_if_sound(folder) else read_after_recovery(folder)
}

// Opening the log for writing is what recovers or salvages it.
fn read_after_recovery(folder: Path) -> Club {
  _lock = locks.lock_existing(folder, shared: false)
  var replay = Replay.new()
  _ = opening.open(folder, edit replay) catch Problem.not_saved(reason) {
    fail Problem.unreadable(reason)
  }

  replay.finish()
}

fn append(edit log: wal.BlockingLog, change: Change) {
  claim before wal.BlockingLog.append(_, record) { bytes.spells(record, change) }
  claim succeeds == (wal.BlockingLog.append returned _)
  claim wal.BlockingLog.append.calls.size <= 1

  log.append(bytes.encode(change)) catch e {
    reason = e.operator_message()
    fail if e.had_no_effect() { Problem.not_saved(reason) } else { Problem.maybe_saved(reason) }
  }
}

pub proof fn a_change_reads_back(change: Change) {
  claim bytes.try_decode<Change>(bytes.encode(change)) == change
}
