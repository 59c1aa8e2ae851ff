// Keeps server/wal quiet about a log that's meant to be new.
import system

// At a new log's first record, server/wal logs that the log wasn't there, "so a new empty one was
// created". That reads as an error, so this leaves it out where a new log is what's wanted.
internal data StartingALog {}

pub StartingALog is Log {
  forward line, is_enabled

  fn record(self, entry: system.LogRecord) {
    if not entry.message.contains("a new empty one was created") { Log.record(entry) }
  }
}
