// Works out what correcting an earlier race does to it, and to the races after it.
pub module
must only panic explicitly

import ./arithmetic { Overflow }
import ./club { Club, Correction, Name, Race, Refusal, Standing }
import ./scoring { Line, ListedTwice }

pub type Request = strike

// Returns the correction with its adjustments. It takes effect when it's applied to the club.
pub fn work_out(club: Club, name: Name, request: Request) -> Correction
    fails Refusal | ListedTwice | Overflow {
  at = club.position(name)
  later = club.races[at + 1..].map(race => sheet_of(club, race))
  match request {
    :strike => Correction { race: name, is_struck: true, rescored: score_again(club, at, later) }
  }
}

// What's entered for a race.
data Sheet { race: Name, lines: List<Line> }

fn sheet_of(club: Club, race: Race) -> Sheet {
  lines = race.entries.map((key, entry) => {
    boat = club.boats.get(key) else panic("a boat that has raced is never removed")
    Line { boat: boat.name, finish: entry.finish }
  })

  Sheet { race: race.name, lines }
}

// Scores the sheets in order, as if they had been entered after the club's first `kept` races.
fn score_again(club: Club, kept: Size, sheets: [Sheet]) -> List<Race> {
  var races = copy club.races[..kept]
  for sheet in sheets {
    race = scoring.score(standing_for(club, sheet.race, races), sheet.race, sheet.lines)
    races.push(race)
  }

  races.split_off(kept)
}

// Where a race of the club's would be entered under its own settings, after `earlier`.
fn standing_for(club: Club, race: Name, earlier: [Race]) -> Standing {
  settings = club.race_settings.get(race.key) else panic("every race has its settings")
  Standing { settings, boats: club.boats, races: earlier }
}
