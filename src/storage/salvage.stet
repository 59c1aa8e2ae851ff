// Makes a sound log of the records that are whole in one that has lost its end.
//
// server/wal does that itself, unless the cut reaches back before the log's latest move. Then it
// calls the log damaged. All the work here is done in a scratch folder, by server/wal, and the
// club's own files are only replaced at the end.
import error
import io
import server/wal
import ./count
import ./log_files { log_name }
import ./new_log { StartingALog }
import ./problems { Problem }
import ./replay { Replay }

// Says whether server/wal's failure is one to salvage the log from. Removing the count is how the
// secretary agrees to go on without what the log has lost.
internal fn is_allowed(folder: Path, failure: error.Error) -> Bool {
  failure.cause is :damaged and not io.exists(count.file(folder))
}

// Salvages the log and tells the secretary, or refuses it if it has lost more than its end.
internal fn keep_whole_changes(folder: Path) {
  var kept = Replay.new()
  is_rewritten = rewrite(folder, record => kept.add(record)) catch error.Error(e) {
    fail Problem.unreadable(e.operator_message())
  }

  if not is_rewritten { fail problems.damaged_before_the_end() }
  Log.line("handicap: the log had lost its end. Changes that were whole, and kept: {kept.changes}")
}

// Returns false, and leaves the log as it is, if it has other damage or `replay` refuses a record.
fn rewrite(folder: Path, replay: fn([u8]) -> Bool) -> Bool {
  // The club's files are only replaced once just the records that were found have been written.
  claim before write_log(_, written) { last whole_records returned found and found == written }
  claim before io.copy_file(_, _, _) { write_log returned _ }

  scratch: Path = "{folder}/{log_name}.mending"
  var is_rewritten = false
  if whole_records(folder, scratch) is some(records) and records.all(record => replay(record)) {
    write_log(scratch, records)

    // The new log goes in first, so wherever a crash comes, one of the files has every record.
    for name in log_files.names { io.copy_file("{scratch}/{name}", "{folder}/{name}") }
    is_rewritten = true
  }

  io.remove_tree(scratch)
  is_rewritten
}

// If a move or a salvage was interrupted, both files hold the log, and either may have more of it.
fn whole_records(folder: Path, scratch: Path) -> List<List<u8>>? {
  var longest = List<List<u8>>()
  for name in log_files.names {
    records = try records_in(io.read("{folder}/{name}"), name, scratch)
    if longest.first_items(records.size) != records.first_items(longest.size) { return none }
    if records.size > longest.size { longest = records }
  }

  longest
}

// Returns none if there's a whole line that can't be read, since a cut doesn't leave one.
fn records_in(contents: [u8], name: Str, scratch: Path) -> List<List<u8>>? {
  var records = List<List<u8>>()
  if log_files.is_spare(contents) { return records }

  // Unlike `wal.read`, opening a log replays the records that come before the damage.
  lay_out(scratch, name, contents)
  _ = wal.open_blocking(scratch, log_name, record => {
    records.push(record)
    true
  }) catch error.Error { cause: :damaged, .. } {
    if log_files.whole_lines(contents) > 1 + records.size { return none }
  }

  records
}

fn write_log(scratch: Path, records: [List<u8>]) {
  // It logs each of the records once, in order, and nothing else.
  claim before wal.BlockingLog.append(_, record) {
    records.get(wal.BlockingLog.append.calls.size) is some(next) and record == next
  }

  claim if succeeds {
    wal.BlockingLog.append.calls.size == records.size and wal.BlockingLog.append never failed
  }

  lay_out(scratch, log_files.names[0], [])
  var log = wal.open_blocking(scratch, log_name, _ => false)
  with Log = StartingALog {} {
    for record in records { log.append(record) }
  }
}

// Leaves just that one file in the scratch folder.
fn lay_out(scratch: Path, name: Str, contents: [u8]) {
  io.remove_tree(scratch, durable: false)
  io.make_folders(scratch, durable: false)
  io.save_private("{scratch}/{name}", contents)
}
