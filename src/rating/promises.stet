// What `Club.apply` promises of each change. Only its claims use these.
//
// In each, `was` is the club before the change, and `now` is the club after it. A change that isn't
// accepted leaves the club as it was.
pub module

import ./arithmetic { Rating }
import ./club { Club }
import ./record { Boat, Change, Correction, Name, Race, Settings }
import ./reratings { Rerating, is_closed_up }
import ./specs

// New settings take effect, so long as they leave something to average.
pub spec fn configure(now: Club, chosen: Settings, is_accepted: Bool) -> Bool {
  is_accepted == (chosen.window > 2 * chosen.trim) and if is_accepted { now.settings == chosen }
}

// A new boat starts at the rating that it's given.
pub spec fn add_boat(was: Club, now: Club, boat: Boat, is_accepted: Bool) -> Bool {
  is_accepted == not was.boats.has(boat.name.key)
    and if is_accepted { now.rating(boat.name.key) == boat.first_rating }
}

// Only a boat that has no races can be removed.
pub spec fn remove_boat(was: Club, now: Club, name: Name, is_accepted: Bool) -> Bool {
  is_accepted == (was.boats.has(name.key) and not specs.has_raced(was.races, name.key))
    and if is_accepted { not now.boats.has(name.key) }
}

// A race that keeps the rules and has a new name is accepted, and its ratings take effect.
pub spec fn add_race(was: Club, now: Club, race: Race, is_accepted: Bool) -> Bool {
  is_accepted == (not specs.has_race(was.races, race.name.key) and was.standing().allows(race))
    and stays_within_the_cap(was, now)
    and only_moves_finishers(was, now, race)
    and if is_accepted {
      identical(now.races, was.races + [race])
        and every key, entry in race.entries { now.rating(key) == entry.after }
    }
}

// No race moves a rating by more than the cap.
pub spec fn stays_within_the_cap(was: Club, now: Club) -> Bool {
  every key: Text {
    if was.rating(key) is some(before) {
      now.rating(key) is some(after) and (after - before).abs() <= was.settings.cap
    }
  }
}

// A boat that didn't finish, or didn't race, keeps its rating.
pub spec fn only_moves_finishers(was: Club, now: Club, race: Race) -> Bool {
  every key: Text {
    if race.entries.get(key)?.finish is not some(:finished(_)) {
      now.rating(key) == was.rating(key)
    }
  }
}

// The latest race can be undone, unless a rerating stands in the way, and no other can.
pub spec fn undo_race(was: Club, now: Club, name: Name, is_accepted: Bool) -> Bool {
  is_accepted
      == (was.races.last()?.name.key == name.key
        and every key, _ in was.boats { not was.rerating_blocks_undo(key) })
    and if is_accepted {
      was.races.size > 0 and identical(now.races, was.races[..was.races.size - 1])
    }
}

// An undone race's boats get back the ratings that they went into it with, and others keep theirs.
pub spec fn gives_ratings_back(was: Club, now: Club, race: Race) -> Bool {
  every key: Text {
    now.rating(key)
      == if race.entries.get(key) is some(entry) { entry.before } else { was.rating(key) }
  }
}

// Every boat, rerated or not, is then at the rating that the record had for it before the race.
pub spec fn has_the_earlier_ratings(was: Club, now: Club) -> Bool {
  every key, boat in now.boats {
    now.rating(key) == specs.rating(now.races, was.reratings, key, boat.first_rating)
  }
}

// A correction takes effect whole: its races replace the one that it names and all after that.
pub spec fn correct(was: Club, now: Club, correction: Correction, is_accepted: Bool) -> Bool {
  every at, race in was.races {
    if race.name.key == correction.race.key {
      is_accepted == specs.correction_keeps_the_rules(was, at, correction)
        and if is_accepted { identical(now.races, was.races[..at] + correction.rescored) }
    }
  }
}

// Any boat in the club can be rerated, after the races so far, and then has just that rating.
pub spec fn rerate(was: Club, now: Club, boat: Name, rating: Rating, is_accepted: Bool) -> Bool {
  is_accepted == was.boats.has(boat.key)
    and only_rerates(was, now, boat)
    and if is_accepted {
      now.rating(boat.key) == rating
        and now.reratings.of(boat.key)
          == was.reratings.of(boat.key) + [Rerating { races_before: now.races.size, rating }]
    }
}

// Rerating a boat changes no result, and no other boat's rating.
pub spec fn only_rerates(was: Club, now: Club, boat: Name) -> Bool {
  identical(now.races, was.races) and every key: Text {
    if key != boat.key {
      now.rating(key) == was.rating(key) and now.reratings.of(key) == was.reratings.of(key)
    }
  }
}

// Only a race, undoing or correcting one, or a rerating moves a rating.
pub spec fn keeps_ratings(was: Club, now: Club, change: Change) -> Bool {
  if change is :add_race(_) | :undo_race(_) | :correct(_) | :rerate(_, _) { return true }
  identical(now.races, was.races) and every key: Text {
    if was.rating(key) is some(before) and now.rating(key) is some(after) { after == before }
  }
}

// Only adding or removing a boat touches the boats, and then only that one.
pub spec fn keeps_boats(was: Club, now: Club, change: Change) -> Bool {
  (change is :add_boat(_) | :remove_boat(_) or identical(now.boats, was.boats))
    and every key: Text {
      concerns_boat(change, key) or now.boats.get(key) == was.boats.get(key)
    }
}

// The club keeps the settings that were last chosen, and a race those that it was entered under.
pub spec fn keeps_settings(was: Club, now: Club, change: Change) -> Bool {
  (change is :configure(_) or now.settings == was.settings) and every race in now.races {
    now.race_settings.get(race.name.key) == (was.race_settings.get(race.name.key) else was.settings)
  }
}

// Reratings keep their numbers and their places, whatever becomes of the races.
pub spec fn keeps_reratings(was: Club, now: Club, change: Change, is_accepted: Bool) -> Bool {
  if lost_race(change) is some(name) {
    not is_accepted or every at, race in was.races {
      if race.name.key == name.key {
        every key: Text {
          is_closed_up(now.reratings.of(key), was.reratings.of(key), at)
        }
      }
    }
  } else {
    change is :rerate(_, _) or every key: Text {
      not now.boats.has(key) or now.reratings.of(key) == was.reratings.of(key)
    }
  }
}

// The race that a change takes out of the record.
pub spec fn lost_race(change: Change) -> Name? {
  match change {
    :undo_race(name) => name
    :correct(correction) if correction.is_struck => correction.race
    else => none
  }
}

pub spec fn concerns_boat(change: Change, key: Text) -> Bool {
  match change {
    :add_boat(boat) => boat.name.key == key
    :remove_boat(name) => name.key == key
    else => false
  }
}
