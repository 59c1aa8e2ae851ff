// Keeps, beside the log, a count of the changes that are known to be safe in it.
//
// A log that has lost its end looks just like a shorter one, so it takes another file to tell. The
// count is only written after the changes that it counts, so a crash can leave it low, but not
// high.
import io
import rating/arithmetic { Count }

internal fn file(folder: Path) -> Path { "{folder}/club.count" }

// Returns 0 if there's no count yet, or none if its file holds something else.
internal fn read(folder: Path) -> Count? {
  contents = io.read(file(folder)) catch io.Error { reason: :missing, .. } { return 0 }
  (try contents.strip_suffix("\n")).parse_digits(10)
}

// The changes are already safe, so a failure here mustn't be reported as a failure to save them.
internal fn write(folder: Path, changes: Count) {
  io.save(file(folder), "{changes}\n") catch e {
    Log.line("handicap: the record is saved, but its count couldn't be updated: {e}")
  }
}
