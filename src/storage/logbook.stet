// Keeps a club in a folder, as a write-ahead log with one record for each change.
//
// A race's record holds its results and its adjustments together, so a crash can't separate them,
// and a replay works nothing out again. There are no checkpoints, since the history is the data.
pub module

import bytes
import error
import io
import rating/arithmetic { Count }
import rating/club { Change, Club, Settings }
import server/wal
import ./locks
import ./log_files { log_name }
import ./new_log { StartingALog }
import ./problems { Problem }
import ./replay { Replay }
import ./salvage
import ./count

// Starts a club, and makes the folder if it's missing.
pub fn create(folder: Path, settings: Settings) -> Club {
  claim before append(_, change) { Club.apply(_, change) returned _ }
  claim if succeeds { append(_, :configure(settings)) returned _ }
  claim never uses wal.BlockingLog.append except [append, salvage.write_log]

  var state = Club.new()
  state.apply(:configure(settings))

  io.make_folders(folder) catch e { fail Problem.not_saved("{e}") }
  _lock = locks.lock(folder, shared: false)
  var replay = Replay.new()
  var log = open(folder, edit replay)
  if replay.changes > 0 { fail Problem.club_exists }
  with Log = StartingALog {} { append(edit log, :configure(settings)) }
  count.write(folder, 1)
  state
}

// Saves the change that `decide` makes of the club as it stands, and returns the club after it.
// Other runs wait meanwhile.
pub fn update<E>(folder: Path, decide: fn(Club) -> Change fails E) -> Club {
  // Nothing is logged that the club refused, and nothing is reported that wasn't logged.
  claim before append(_, change) {
    Replay.finish returned _
      and after Replay.finish(_) returned _ { Club.apply(_, change) returned _ }
  }

  claim if succeeds { append returned _ }
  claim append.calls.size <= 1
  claim never uses wal.BlockingLog.append except [append, salvage.write_log]

  // The club that judges the change is the one that was just replayed.
  claim before Club.apply(judge, _) {
    every Replay.finish(_) returned replayed { identical(judge, replayed) }
  }

  _lock = locks.lock_existing(folder, shared: false)
  var replay = Replay.new()
  var log = open(folder, edit replay)
  replayed = replay.changes
  var state = replay.finish()
  change = decide(state)
  state.apply(copy change)
  append(edit log, change)
  count.write(folder, replayed + 1)
  state
}

// Rebuilds the club. It only changes its files if it has to recover them, as after a crash or a
// cut.
pub fn load(folder: Path) -> Club {
  claim never uses wal.BlockingLog.append except [salvage.write_log]

  read_if_all_counted(folder) else recover(folder)
}

// Returns none if the log has to be mended, or has a change that isn't counted, which a power loss
// might still take away. Syncing it wouldn't do, since a sync can succeed without saving what an
// earlier one dropped.
fn read_if_all_counted(folder: Path) -> Club? {
  claim never uses files except [files.read, locks.lock, io.File.sync, io.File.close]

  _lock = locks.lock_existing(folder, shared: true)
  var replay = Replay.new()
  wal.read(folder, log_name, record => replay.add(record)) catch e {
    if may_salvage(folder, e) or lacks_only_spare(folder, e) { return none }
    fail problems.of_log(folder, e)
  }

  if uncounted_changes(folder, replay) > 0 { return none }

  // A save that failed may have removed its record without a sync. Once missed, it mustn't return.
  for file in log_files.paths(folder) {
    sync_unless_read_only(file) catch e { fail problems.of_file(e) }
  }

  replay.finish()
}

// Read-only media, such as a CD, refuse a sync, and have nothing that's waiting for one.
fn sync_unless_read_only(path: Path) {
  file = io.open(path)
  file.sync() catch io.Error { reason: :invalid | :read_only, .. } {
    // Closing it fails in the same way, which would be logged if it were just dropped.
    file.close() catch _ {}
  }
}

// `wal.read` needs both files, but opening the log makes a new spare.
fn lacks_only_spare(folder: Path, failure: error.Error) -> Bool {
  if failure.cause is not :missing { return false }
  log_files.paths(folder).any(log_files.holds_log) catch e { fail problems.of_file(e) }
}

// Opening the log for writing is what makes all of it safe.
fn recover(folder: Path) -> Club {
  _lock = locks.lock_existing(folder, shared: false)
  var replay = Replay.new()
  _ = open(folder, edit replay) catch Problem.not_saved(reason) { fail Problem.unreadable(reason) }
  replay.finish()
}

// Returns how many more changes were replayed than the count has. Fewer means that some are lost.
fn uncounted_changes(folder: Path, replay: Replay) -> Count {
  found = count.read(folder) catch e { fail problems.of_file(e) }
  counted = found else fail problems.damaged_count(folder)
  Count.of(replay.changes - counted)
    else fail problems.lost_changes(folder, replay.changes, counted)
}

fn open(folder: Path, edit replay: Replay) -> wal.BlockingLog {
  log = wal.open_blocking(folder, log_name, record => replay.add(record)) catch e {
    if not may_salvage(folder, e) { fail problems.of_log(folder, e) }
    open_salvaged(folder, edit replay)
  }

  // Until it's ok, what was replayed might not last, so even a refusal could mislead.
  if not log.is_ok() { fail problems.no_room_to_recover() }

  if uncounted_changes(folder, replay) > 0 { count.write(folder, replay.changes) }
  log
}

// Removing the count is how the secretary agrees to go on without what the log has lost.
fn may_salvage(folder: Path, failure: error.Error) -> Bool {
  failure.cause is :damaged
    and not (io.exists(count.file(folder)) catch e { fail problems.of_file(e) })
}

fn open_salvaged(folder: Path, edit replay: Replay) -> wal.BlockingLog {
  var trial = Replay.new()
  is_mended = salvage.mend(folder, record => trial.add(record)) catch e {
    fail Problem.unreadable(match e {
      io.Error(failure) => "{failure}"
      error.Error(failure) => failure.operator_message()
    })
  }

  if not is_mended { fail problems.damaged_before_the_end() }

  Log.line("handicap: the log had lost its end. Changes that were whole, and kept: {trial.changes}")
  replay = Replay.new()
  wal.open_blocking(folder, log_name, record => replay.add(record)) catch e {
    fail Problem.unreadable(e.operator_message())
  }
}

fn append(edit log: wal.BlockingLog, change: Change) {
  claim before wal.BlockingLog.append(_, record) { bytes.spells(record, change) }
  claim succeeds == (wal.BlockingLog.append returned _)
  claim wal.BlockingLog.append.calls.size <= 1

  log.append(bytes.encode(change)) catch e {
    reason = e.operator_message()
    fail if e.had_no_effect() { Problem.not_saved(reason) } else { Problem.maybe_saved(reason) }
  }
}

pub proof fn a_change_reads_back(change: Change) {
  claim bytes.try_decode<Change>(bytes.encode(change)) == change
}
