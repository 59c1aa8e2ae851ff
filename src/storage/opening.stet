// Reads a club's log back, and decides what's done if it isn't sound. That's one of three things:
// - It's *recovered* if nothing is lost. It may have a change that isn't counted, as after a crash,
//   or lack its spare file. Opening it for writing makes all of it safe, and the count catches up.
// - It's *refused* if it's damaged, or has fewer changes than were counted.
// - It's *salvaged* if it's damaged and the secretary has removed the count. salvage.stet then
//   writes it afresh with the changes that are whole, so long as it has only lost its end.
import error
import io
import rating/arithmetic { Count }
import rating/club { Club }
import server/wal
import ./count
import ./locks
import ./log_files { log_name }
import ./problems { Problem }
import ./replay { Replay }
import ./salvage

// Opens the log for writing, and recovers or salvages it if need be. The caller holds the lock.
internal fn open(folder: Path, edit replay: Replay) -> wal.BlockingLog {
  {
    log = wal.open_blocking(folder, log_name, record => replay.add(record)) catch failure {
      if not salvage.is_allowed(folder, failure) { fail problems.of_log(folder, failure) }
      salvage.keep_whole_changes(folder)
      replay = Replay.new()
      wal.open_blocking(folder, log_name, record => replay.add(record)) catch e {
        fail Problem.unreadable(e.operator_message())
      }
    }

    // Until it's ok, what was replayed might not last, so even a refusal could mislead.
    if not log.is_ok() { fail problems.no_room_to_recover() }

    counted = read_count(folder)
    refuse_if_changes_are_lost(folder, replay, counted)
    if replay.changes > counted { count.write(folder, replay.changes) }
    log
  } catch io.Error(e) {
    fail problems.of_file(e)
  }
}

// Reads the club without writing. Returns none if the log has to be recovered or salvaged first.
internal fn read_if_sound(folder: Path) -> Club? {
  claim never uses files except [files.read, locks.lock, io.File.sync, io.File.close]

  _lock = locks.lock_existing(folder, shared: true)
  var replay = Replay.new()
  {
    wal.read(folder, log_name, record => replay.add(record)) catch failure {
      if salvage.is_allowed(folder, failure) or lacks_only_spare(folder, failure) { return none }
      fail problems.of_log(folder, failure)
    }

    counted = read_count(folder)
    refuse_if_changes_are_lost(folder, replay, counted)

    // A power loss might still take away a change that isn't counted. Syncing it wouldn't do, since
    // a sync can succeed without saving what an earlier one dropped.
    if replay.changes > counted { return none }

    // A failed save may have removed its record without a sync. Once missed, it mustn't return.
    for file in log_files.paths(folder) { sync_unless_read_only(file) }
  } catch io.Error(e) {
    fail problems.of_file(e)
  }

  replay.finish()
}

fn read_count(folder: Path) -> Count { count.read(folder) else fail problems.damaged_count(folder) }

fn refuse_if_changes_are_lost(folder: Path, replay: Replay, counted: Count) {
  if replay.changes < counted { fail problems.lost_changes(folder, replay.changes, counted) }
}

// `wal.read` needs both files, but opening the log makes a new spare.
fn lacks_only_spare(folder: Path, failure: error.Error) -> Bool {
  failure.cause is :missing and log_files.paths(folder).any(log_files.holds_log)
}

// Read-only media, such as a CD, refuse a sync, and have nothing that's waiting for one.
fn sync_unless_read_only(path: Path) {
  file = io.open(path)
  file.sync() catch io.Error { reason: :invalid | :read_only, .. } {
    // Closing it fails in the same way, which would be logged if it were just dropped.
    file.close() catch _ {}
  }
}
