// What has to be known here about the two files that server/wal keeps a log in.
//
// One holds the log, as a heading and then a line for each record, and the other is a spare. Now
// and then the log moves: it's copied to the spare, and its old file becomes the spare.
import system

internal const log_name = "club"

// A new log begins in the first.
internal const names: List<Text> = ["{log_name}.0", "{log_name}.1"]

internal fn paths(folder: Path) -> List<Path> { names.map(name => "{folder}/{name}") }

// A spare has dashes for its heading. What follows them, if a move was interrupted, isn't the log.
internal fn is_spare(contents: [u8]) -> Bool { contents.starts_with("\n{"-".repeat(62)}\n") }

// Counts the heading too, but not a last line that was cut short.
internal fn whole_lines(contents: [u8]) -> Size {
  (lines, some(_)) = contents.cut_last('\n') else return 0
  lines.split('\n').filter(line => not line.is_empty()).size
}

// At a new log's first record, server/wal logs that the log wasn't there, "so a new empty one was
// created". That reads as an error, so this leaves it out where a new log is what's wanted.
internal data StartingALog {}

pub StartingALog is Log {
  forward line, is_enabled

  fn record(self, entry: system.LogRecord) {
    if not entry.message.contains("a new empty one was created") { Log.record(entry) }
  }
}
