// Works out what correcting an earlier race does to it, and to the races after it.
pub module
must only panic explicitly

import ./arithmetic { Overflow }
import ./club { Club, Correction, Finish, Name, Race, Refusal, Standing }
import ./scoring { Line, ListedTwice }

// One line of an amendment's sheet. Without a finish, it takes the boat out of the race.
pub data Amendment { boat: Name, finish: Finish? }

pub type Request = amend(List<Amendment>) | strike

// Returns the correction with its adjustments. It takes effect when it's applied to the club.
pub fn work_out(club: Club, name: Name, request: Request) -> Correction
    fails Refusal | ListedTwice | Overflow {
  at = club.position(name)
  later = club.races[at + 1..].map(race => sheet_of(club, race))
  match request {
    :amend(amendments) => {
      sheet = amended(club, club.races[at], amendments)
      Correction { race: name, is_struck: false, rescored: score_again(club, at, [sheet] + later) }
    }
    :strike => Correction { race: name, is_struck: true, rescored: score_again(club, at, later) }
  }
}

// What's entered for a race.
data Sheet { race: Name, lines: List<Line> }

fn sheet_of(club: Club, race: Race) -> Sheet {
  claim result.race == race.name and result.lines.size == race.entries.size
  claim every at, line in result.lines {
    line.boat.key == race.entries.key_at(at) and line.finish == race.entries.value_at(at).finish
  }

  lines = race.entries.map((key, entry) => {
    boat = club.boats.get(key) else panic("a boat that has raced is never removed")
    Line { boat: boat.name, finish: entry.finish }
  })

  Sheet { race: race.name, lines }
}

// The boats that stay keep their places on the sheet, and those that join come after them.
fn amended(club: Club, race: Race, amendments: [Amendment]) -> Sheet {
  by_boat = index_by_boat(club, amendments)
  var lines = List<Line>()
  for line in sheet_of(club, race).lines {
    finish = if by_boat.get(line.boat.key) is some(listed) { listed.finish } else { line.finish }
    if finish is some(kept) { lines.push(Line { boat: line.boat, finish: kept }) }
  }

  for amendment in amendments {
    if amendment.finish is some(finish) and not race.entries.has(amendment.boat.key) {
      lines.push(Line { boat: amendment.boat, finish })
    }
  }

  if lines.is_empty() { fail Refusal.no_boats_left(race.name) }
  Sheet { race: race.name, lines }
}

// Scoring never sees a boat that's taken off, so strangers and repeats are refused here.
fn index_by_boat(club: Club, amendments: [Amendment]) -> Map<Text, Amendment> {
  var by_boat = Map<Text, Amendment>()
  for amendment in amendments {
    boat = amendment.boat
    if not club.boats.has(boat.key) { fail Refusal.unknown_boat(boat) }
    if by_boat.has(boat.key) { fail ListedTwice { boat } }
    by_boat[boat.key] = amendment
  }

  by_boat
}

// Scores the sheets in order, as if they had been entered after the club's first `kept` races.
fn score_again(club: Club, kept: Size, sheets: [Sheet]) -> List<Race> {
  proved require kept <= club.races.size
  claim if succeeds { result.size == sheets.size }
  claim if succeeds {
    every at, sheet in sheets {
      scoring.score(
        standing_for(club, sheet.race, club.races[..kept] + result[..at]),
        sheet.race,
        sheet.lines,
      ) returns scored and identical(result[at], scored)
    }
  }

  var races = copy club.races[..kept]
  for at, sheet in sheets {
    invariant races.size == kept + at and identical(races[..kept], club.races[..kept])
    invariant every done in 0..at {
      scoring.score(
        standing_for(club, sheets[done].race, races[..kept + done]),
        sheets[done].race,
        sheets[done].lines,
      ) returns scored and identical(races[kept + done], scored)
    }

    race = scoring.score(standing_for(club, sheet.race, races), sheet.race, sheet.lines)
    races.push(race)
  }

  races.split_off(kept)
}

// Where a race of the club's would be entered under its own settings, after `earlier`.
fn standing_for(club: Club, race: Name, earlier: [Race]) -> Standing {
  settings = club.race_settings.get(race.key) else panic("every race has its settings")
  Standing { settings, boats: club.boats, races: earlier }
}
