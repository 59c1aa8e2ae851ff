// What has to be known here about the two files that server/wal keeps a log in.
//
// One holds the log, as a heading and then a line for each record, and the other is a spare. Now
// and then the log moves: it's copied to the spare, and its old file becomes the spare.
import io

internal const log_name = "club"

// A new log begins in the first.
internal const names: List<Text> = ["{log_name}.0", "{log_name}.1"]

internal fn paths(folder: Path) -> List<Path> { names.map(name => "{folder}/{name}") }

internal fn has_contents(file: Path) -> Bool { io.stat(file) is some(found) and found.size > 0 }

internal fn holds_log(file: Path) -> Bool { has_contents(file) and not is_spare(io.read(file)) }

// A spare has dashes for its heading. What follows them, if a move was interrupted, isn't the log.
internal fn is_spare(contents: [u8]) -> Bool { contents.starts_with("\n{"-".repeat(62)}\n") }

// Counts the heading too, but not a last line that was cut short.
internal fn whole_lines(contents: [u8]) -> Size {
  (lines, some(_)) = contents.cut_last('\n') else return 0
  lines.split('\n').filter(line => not line.is_empty()).size
}
