// Keeps a club in a folder, as a write-ahead log with one record for each change.
//
// A race's record holds its results and its adjustments together, so a crash can't separate them,
// and a replay works nothing out again. There are no checkpoints, since the history is the data.
pub module

import bytes
import error
import io
import rating/arithmetic { Count }
import rating/club { Change, Club, Settings }
import server/wal
import ./log_files { log_name }
import ./salvage
import ./tally

pub type Problem = no_club | club_exists | unreadable(Text) | not_saved(Text) | maybe_saved(Text)

// Starts a club, and makes the folder if it's missing.
pub fn create(folder: Path, settings: Settings) -> Club {
  claim before append(_, change) { Club.apply(_, change) returned _ }
  claim if succeeds { append(_, :configure(settings)) returned _ }
  claim never uses wal.BlockingLog.append except [append, salvage.write_log]

  var state = Club.new()
  state.apply(:configure(settings))

  io.make_folders(folder) catch e { fail Problem.not_saved("{e}") }
  _lock = lock(folder, shared: false)
  var replay = Replay {}
  var log = open(folder, edit replay)
  if replay.changes > 0 { fail Problem.club_exists }
  with Log = log_files.StartingALog {} { append(edit log, :configure(settings)) }
  tally.write(folder, 1)
  state
}

// Saves the change that `decide` makes of the club as it stands, and returns the club after it.
// Other runs wait meanwhile.
pub fn update<E>(folder: Path, decide: fn(Club) -> Change fails E) -> Club {
  // Nothing is logged that the club refused, and nothing is reported that wasn't logged.
  claim before append(_, change) {
    Replay.finish returned _
      and after Replay.finish(_) returned _ { Club.apply(_, change) returned _ }
  }

  claim if succeeds { append returned _ }
  claim append.calls.size <= 1
  claim never uses wal.BlockingLog.append except [append, salvage.write_log]

  // The club that judges the change is the one that was just replayed.
  claim before Club.apply(judge, _) {
    every Replay.finish(_) returned replayed { identical(judge, replayed) }
  }

  _lock = lock_existing(folder, shared: false)
  var replay = Replay {}
  var log = open(folder, edit replay)
  replayed = replay.changes
  var state = replay.finish()
  change = decide(state)
  state.apply(copy change)
  append(edit log, change)
  tally.write(folder, replayed + 1)
  state
}

// Rebuilds the club. It only changes its files if it has to recover them, as after a crash or a
// cut.
pub fn load(folder: Path) -> Club {
  claim never uses wal.BlockingLog.append except [salvage.write_log]

  read_if_all_counted(folder) else recover(folder)
}

// Returns none if the log has to be mended, or has a change that isn't counted, which a power loss
// might still take away. Syncing it wouldn't do, since a sync can succeed without saving what an
// earlier one dropped.
fn read_if_all_counted(folder: Path) -> Club? {
  claim never uses files except [files.read, lock, io.File.sync, io.File.close]

  _lock = lock_existing(folder, shared: true)
  var replay = Replay {}
  wal.read(folder, log_name, record => replay.add(record)) catch e {
    if may_salvage(folder, e) or lacks_only_spare(folder, e) { return none }
    fail unreadable(folder, e)
  }

  if uncounted_changes(folder, replay) > 0 { return none }

  // A save that failed may have removed its record without a sync. Once missed, it mustn't return.
  for file in log_files.paths(folder) {
    sync_unless_read_only(file) catch e { fail Problem.unreadable("{e}") }
  }

  replay.finish()
}

// Read-only media, such as a CD, refuse a sync, and have nothing that's waiting for one.
fn sync_unless_read_only(path: Path) {
  file = io.open(path)
  file.sync() catch io.Error { reason: :invalid | :read_only, .. } {
    // Closing it fails in the same way, which would be logged if it were just dropped.
    file.close() catch _ {}
  }
}

// `wal.read` needs both files, but opening the log makes a new spare.
fn lacks_only_spare(folder: Path, failure: error.Error) -> Bool {
  if failure.cause is not :missing { return false }
  log_files.paths(folder).any(holds_log) catch e { fail Problem.unreadable("{e}") }
}

fn holds_log(file: Path) -> Bool { has_contents(file) and not log_files.is_spare(io.read(file)) }

// Opening the log for writing is what makes all of it safe.
fn recover(folder: Path) -> Club {
  _lock = lock_existing(folder, shared: false)
  var replay = Replay {}
  _ = open(folder, edit replay) catch Problem.not_saved(reason) { fail Problem.unreadable(reason) }
  replay.finish()
}

// A log with no records is what's left if a crash interrupts `create`, and isn't a club yet.
type Replay { state: Club = Club.new(), changes: Size = 0 }

fn Replay.add(edit self, record: [u8]) -> Bool {
  // A record is never skipped: it's applied as the change that was logged, or it stops the replay.
  claim result == (Club.apply returned _)
  claim if any change: Change { bytes.spells(record, change) } { Club.apply called }
  claim before Club.apply(_, applied) {
    every change: Change {
      if bytes.spells(record, change) { bytes.is_copy(applied, change) }
    }
  }

  // It's applied once, to the club so far, and the outcome is kept and counted.
  claim Club.apply.calls.size <= 1
  claim before Club.apply(state, _) { identical(state, old @state) }
  claim every Club.apply(state, _) returned _ { identical(state, @state) }
  claim @changes == old @changes + if result { 1 } else { 0 }

  change = bytes.try_decode<Change>(record) else return false
  @state.apply(change) catch _ { return false }
  @changes += 1
  true
}

fn Replay.finish(take self) -> Club {
  if @changes == 0 { fail Problem.no_club }
  @state
}

// Returns how many more changes were replayed than the tally has. Fewer means that some are lost.
fn uncounted_changes(folder: Path, replay: Replay) -> Count {
  found = tally.read(folder) catch e { fail Problem.unreadable("{e}") }
  counted = found else fail Problem.unreadable("its count of changes is damaged. {remedy(folder)}")
  Count.of(replay.changes - counted) else fail Problem.unreadable(
    "the log has only {replay.changes} of the {counted} changes that were saved. {remedy(folder)}"
  )
}

fn lock(folder: Path, shared: Bool) -> io.Lock {
  io.lock("{folder}/", shared: shared) catch e {
    fail if e.reason is :missing { Problem.no_club } else { Problem.unreadable("{e}") }
  }
}

// Opening a log creates it, which a mistyped folder's name mustn't lead to.
fn lock_existing(folder: Path, shared: Bool) -> io.Lock {
  held = lock(folder, shared)
  files = log_files.paths(folder) + [tally.file(folder)]
  has_log = files.any(has_contents) catch e { fail Problem.unreadable("{e}") }

  if not has_log { fail Problem.no_club }
  held
}

fn has_contents(file: Path) -> Bool { io.stat(file) is some(found) and found.size > 0 }

fn open(folder: Path, edit replay: Replay) -> wal.BlockingLog {
  log = wal.open_blocking(folder, log_name, record => replay.add(record)) catch e {
    if not may_salvage(folder, e) { fail unreadable(folder, e) }
    open_salvaged(folder, edit replay)
  }

  // Until it's ok, what was replayed might not last, so even a refusal could mislead.
  if not log.is_ok() {
    fail Problem.not_saved("there's no room to recover the log after a crash")
  }

  if uncounted_changes(folder, replay) > 0 { tally.write(folder, replay.changes) }
  log
}

// Removing the count is how the secretary agrees to go on without what the log has lost.
fn may_salvage(folder: Path, failure: error.Error) -> Bool {
  failure.cause is :damaged
    and not (io.exists(tally.file(folder)) catch e { fail Problem.unreadable("{e}") })
}

fn open_salvaged(folder: Path, edit replay: Replay) -> wal.BlockingLog {
  var trial = Replay {}
  is_mended = salvage.mend(folder, record => trial.add(record)) catch e {
    fail Problem.unreadable(match e {
      io.Error(failure) => "{failure}"
      error.Error(failure) => failure.operator_message()
    })
  }

  if not is_mended {
    fail Problem.unreadable("the journal is damaged, and not just at its end. Restore a backup")
  }

  Log.line("handicap: the log had lost its end. Changes that were whole, and kept: {trial.changes}")
  replay = Replay {}
  wal.open_blocking(folder, log_name, record => replay.add(record)) catch e {
    fail Problem.unreadable(e.operator_message())
  }
}

fn append(edit log: wal.BlockingLog, change: Change) {
  claim before wal.BlockingLog.append(_, record) { bytes.spells(record, change) }
  claim succeeds == (wal.BlockingLog.append returned _)
  claim wal.BlockingLog.append.calls.size <= 1

  log.append(bytes.encode(change)) catch e {
    reason = e.operator_message()
    fail if e.had_no_effect() { Problem.not_saved(reason) } else { Problem.maybe_saved(reason) }
  }
}

pub proof fn a_change_reads_back(change: Change) {
  claim bytes.try_decode<Change>(bytes.encode(change)) == change
}

fn unreadable(folder: Path, failure: error.Error) -> Problem {
  if failure.cause is not :damaged { return :unreadable(failure.operator_message()) }
  :unreadable("the journal is damaged. {remedy(folder)}, if it has only lost its end")
}

fn remedy(folder: Path) -> Text {
  "Restore a backup, or remove {tally.file(folder)} to go on with what the log has"
}
