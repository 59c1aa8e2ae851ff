// The yacht handicap keeper. src/command reads the command line and words the answers, src/storage
// keeps the log, and src/rating works out the ratings.
must only panic explicitly

import command/commands
import rating/corrections
import rating/scoring
import storage/logbook
import storage/replay

// No command writes or syncs a file, except through the logbook.
claim never uses files except [files.read, logbook.create, logbook.update_with_note, logbook.load]

// Every race that's logged is one that was just scored.
claim before logbook.append(_, change) {
  if change is :add_race(race) {
    last scoring.score returned scored and identical(race, scored)
  }
}

// It's scored against the club that was just replayed from the log.
claim before logbook.append(_, change) {
  if change is :add_race(_) {
    last replay.Replay.finish returned replayed
      and last scoring.score(standing, _, _) returned _
      and identical(standing, replayed.standing())
  }
}

// The same goes for every correction that's logged.
claim before logbook.append(_, change) {
  if change is :correct(correction) {
    last corrections.work_out returned worked_out and identical(correction, worked_out)
  }
}

claim before corrections.work_out(club, _, _) {
  last replay.Replay.finish returned replayed and identical(club, replayed)
}

fn main() -> u8 { commands.run() }
