// Works out what correcting an earlier race does to it, and to the races after it.
pub module
must only panic explicitly

import ./arithmetic { Overflow }
import ./club { Club, Refusal }
import ./record { Correction, Finish, Name, Race }
import ./reratings { Reratings }
import ./scoring { Line, ListedTwice }
import ./specs
import ./standing { Standing }

// One line of an amendment's sheet. Without a finish, it takes the boat out of the race.
pub data Amendment { boat: Name, finish: Finish? }

pub type Request = amend(List<Amendment>) | strike

// Returns the correction with its adjustments. It takes effect when it's applied to the club.
pub fn work_out(club: Club, name: Name, request: Request) -> Correction
    fails Refusal | ListedTwice | Overflow {
  claim if succeeds {
    result.race == name and result.is_struck == (request is :strike)
  }

  // The club always accepts it.
  claim if succeeds {
    specs.correction_keeps_the_rules(club, club.position(name), result)
  }

  // Each race is just what entering its right sheet would give, after the corrected races before
  // it.
  claim if succeeds {
    spec first = club.position(name)
    spec reratings = club.corrected_reratings(first, request is :strike)
    every place, race in result.rescored {
      sheet = right_sheet(club, first, request, place)
      earlier = club.races[..first] + result.rescored[..place]
      standing = standing_for(club, sheet.race, earlier, reratings)
      identical(race, scoring.score(standing, sheet.race, sheet.lines))
    }
  }

  at = club.position(name)
  later = club.races[at + 1..].map(race => sheet_of(club, race))
  sheets = match request {
    :amend(amendments) => [amended(club, club.races[at], amendments)] + later
    :strike => later
  }

  is_struck = request is :strike
  rescored = score_again(club, at, sheets, club.corrected_reratings(at, is_struck))
  Correction { race: name, is_struck, rescored }
}

// The sheet that a correction of the race at `first` leaves `place` races further on.
spec fn right_sheet(club: Club, first: Int, request: Request, place: Int) -> Sheet
    fails Refusal | ListedTwice {
  require 0 <= first,
    0 <= place,
    first + place + (if request is :strike { 1 } else { 0 }) < club.races.size

  match request {
    :amend(amendments) if place == 0 => amended(club, club.races[first], amendments)
    :amend(_) => sheet_of(club, club.races[first + place])
    :strike => sheet_of(club, club.races[first + place + 1])
  }
}

// What's entered for a race.
data Sheet { race: Name, lines: List<Line> }

fn sheet_of(club: Club, race: Race) -> Sheet {
  claim result.race == race.name and result.lines.size == race.entries.size
  claim every at, line in result.lines {
    line.boat.key == race.entries.key_at(at) and line.finish == race.entries.value_at(at).finish
  }

  lines = race.entries.map((key, entry) => {
    boat = club.boats.get(key) else panic("a boat that has raced is never removed")
    Line { boat: boat.name, finish: entry.finish }
  })

  Sheet { race: race.name, lines }
}

// The boats that stay keep their places on the sheet, and those that join come after them.
fn amended(club: Club, race: Race, amendments: [Amendment]) -> Sheet {
  claim if succeeds { result.race == race.name and result.lines.size > 0 }

  // A listed boat has the result that it's given, unless it's OFF, and the others keep theirs.
  claim if succeeds {
    every amendment in amendments {
      if amendment.finish is some(finish) { has_line(result.lines, amendment.boat.key, finish) }
    }
  }

  claim if succeeds {
    every key, entry in race.entries {
      if not is_listed(amendments, key) { has_line(result.lines, key, entry.finish) }
    }
  }

  // There are no other lines.
  claim if succeeds {
    every line in result.lines { belongs(race, amendments, line) }
  }

  by_boat = index_by_boat(club, amendments)
  var lines = List<Line>()
  entered = sheet_of(club, race).lines
  for at, line in entered {
    invariant every added in lines { belongs(race, amendments, added) }
    invariant every done in entered[..at] {
      if by_boat.get(done.boat.key) is some(listed) {
        if listed.finish is some(given) { has_line(lines, done.boat.key, given) }
      } else {
        has_line(lines, done.boat.key, done.finish)
      }
    }

    finish = if by_boat.get(line.boat.key) is some(listed) { listed.finish } else { line.finish }
    if finish is some(kept) { lines.push(Line { boat: line.boat, finish: kept }) }
  }

  spec staying = lines
  prove every key, entry in race.entries { has_line(entered, key, entry.finish) }
  for at, amendment in amendments {
    invariant every added in lines { belongs(race, amendments, added) }
    invariant staying.is_prefix_of(lines)
    invariant every done in amendments[..at] {
      if done.finish is some(given) and not race.entries.has(done.boat.key) {
        has_line(lines, done.boat.key, given)
      }
    }

    if amendment.finish is some(finish) and not race.entries.has(amendment.boat.key) {
      lines.push(Line { boat: amendment.boat, finish })
    }
  }

  if lines.is_empty() { fail Refusal.no_boats_left(race.name) }
  Sheet { race: race.name, lines }
}

spec fn has_line(lines: [Line], key: Text, finish: Finish) -> Bool {
  any line in lines { line.boat.key == key and line.finish == finish }
}

spec fn is_listed(amendments: [Amendment], key: Text) -> Bool {
  any amendment in amendments { amendment.boat.key == key }
}

spec fn belongs(race: Race, amendments: [Amendment], line: Line) -> Bool {
  if is_listed(amendments, line.boat.key) {
    any amendment in amendments {
      amendment.boat.key == line.boat.key and amendment.finish == line.finish
    }
  } else {
    race.entries.get(line.boat.key)?.finish == line.finish
  }
}

// Scoring never sees a boat that's taken off, so strangers and repeats are refused here.
fn index_by_boat(club: Club, amendments: [Amendment]) -> Map<Text, Amendment> {
  claim if succeeds {
    every amendment in amendments {
      club.boats.has(amendment.boat.key) and result.get(amendment.boat.key) == amendment
    }
  }

  claim if succeeds {
    every key, amendment in result { amendment.boat.key == key and amendments.has(amendment) }
  }

  var by_boat = Map<Text, Amendment>()
  for at, amendment in amendments {
    invariant every done in amendments[..at] {
      club.boats.has(done.boat.key) and by_boat.get(done.boat.key) == done
    }

    invariant every key, done in by_boat { done.boat.key == key and amendments.has(done) }

    boat = amendment.boat
    if not club.boats.has(boat.key) { fail Refusal.unknown_boat(boat) }
    if by_boat.has(boat.key) { fail ListedTwice { boat } }
    by_boat[boat.key] = amendment
  }

  by_boat
}

// Scores the sheets in order, as if they had been entered after the club's first `kept` races.
fn score_again(club: Club, kept: Size, sheets: [Sheet], reratings: Reratings) -> List<Race> {
  proved require kept <= club.races.size
  claim if succeeds { result.size == sheets.size }
  claim if succeeds {
    every at, race in result {
      race.name == sheets[at].race
        and specs.race_keeps_the_rules(
          club.races[..kept] + result,
          kept + at,
          club.boats,
          club.race_settings,
          reratings,
        )
    }
  }

  claim if succeeds {
    every at, sheet in sheets {
      scoring.score(
        standing_for(club, sheet.race, club.races[..kept] + result[..at], reratings),
        sheet.race,
        sheet.lines,
      ) returns scored and identical(result[at], scored)
    }
  }

  var races = copy club.races[..kept]
  for at, sheet in sheets {
    invariant races.size == kept + at and identical(races[..kept], club.races[..kept])
    invariant every done in kept..kept + at {
      races[done].name == sheets[done - kept].race
        and specs.race_keeps_the_rules(races, done, club.boats, club.race_settings, reratings)
    }

    invariant every done in 0..at {
      scoring.score(
        standing_for(club, sheets[done].race, races[..kept + done], reratings),
        sheets[done].race,
        sheets[done].lines,
      ) returns scored and identical(races[kept + done], scored)
    }

    race = scoring.score(standing_for(club, sheet.race, races, reratings), sheet.race, sheet.lines)
    spec before = races
    races.push(race)
    prove every done in 0..=kept + at { identical(races[..done], before[..done]) }
    prove specs.race_keeps_the_rules(races, kept + at, club.boats, club.race_settings, reratings)
  }

  prove identical(club.races[..kept] + races[kept..], races)
  races.split_off(kept)
}

// Where a race of the club's would be entered under its own settings, after `earlier`.
fn standing_for(club: Club, race: Name, earlier: [Race], reratings: Reratings) -> Standing {
  claim club.race_settings.get(race.key) == result.settings
  claim identical(result.boats, club.boats) and identical(result.races, earlier)
  claim identical(result.reratings, reratings)

  settings = club.race_settings.get(race.key) else panic("every race has its settings")
  Standing { settings, boats: club.boats, races: earlier, reratings }
}
