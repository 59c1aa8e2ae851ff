// Makes commands on the same club take turns. Those that only read can share the lock.
import io
import ./count
import ./log_files
import ./problems { Problem }

internal fn lock(folder: Path, shared: Bool) -> io.Lock {
  io.lock("{folder}/", shared: shared) catch e {
    fail if e.reason is :missing { Problem.no_club } else { problems.of_file(e) }
  }
}

// Opening a log creates it, which a mistyped folder's name mustn't lead to.
internal fn lock_existing(folder: Path, shared: Bool) -> io.Lock {
  held = lock(folder, shared)
  files = log_files.paths(folder) + [count.file(folder)]
  has_log = files.any(log_files.has_contents) catch e { fail problems.of_file(e) }
  if not has_log { fail Problem.no_club }
  held
}
