// Why a club couldn't be read or saved. The command puts its own words in front of each reason.
pub module

import error
import io
import rating/arithmetic { Count }
import ./count

pub type Problem = no_club | club_exists | unreadable(Text) | not_saved(Text) | maybe_saved(Text)

internal fn of_file(failure: io.Error) -> Problem { :unreadable("{failure}") }

// Explains why server/wal couldn't read or open the log.
internal fn of_log(folder: Path, failure: error.Error) -> Problem {
  if failure.cause is not :damaged { return :unreadable(failure.operator_message()) }
  :unreadable("the journal is damaged. {remedy(folder)}, if it has only lost its end")
}

internal fn damaged_count(folder: Path) -> Problem {
  :unreadable("its count of changes is damaged. {remedy(folder)}")
}

internal fn lost_changes(folder: Path, found: Count, counted: Count) -> Problem {
  :unreadable("the log has only {found} of the {counted} changes that were saved. {remedy(folder)}")
}

internal fn damaged_before_the_end() -> Problem {
  :unreadable("the journal is damaged, and not just at its end. Restore a backup")
}

internal fn no_room_to_recover() -> Problem {
  :not_saved("there's no room to recover the log after a crash")
}

fn remedy(folder: Path) -> Text {
  "Restore a backup, or remove {count.file(folder)} to go on with what the log has"
}
