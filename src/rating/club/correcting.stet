// Checks a correction, and puts it into effect. ../corrections.stet is what works one out.
part of club

// It works in place, so that replaying a correction doesn't cost a copy of the races before it.
fn Club.correct(edit self, take correction: Correction) {
  Correction { race, is_struck, rescored } = take correction
  at = @position(race)
  kept = @races[if is_struck { at + 1 } else { at }..]
  if not have_same_names(rescored, kept) { fail Refusal.breaks_the_rules(race) }

  reratings = @corrected_reratings(at, is_struck)
  spec earlier = @races
  replaced = @races.split_off(at)
  @races.append(rescored)
  if not allows_each_race(@races, at, @boats, @race_settings, reratings) {
    @races.truncate(at)
    @races.append(replaced)
    prove identical(@races, earlier)
    fail Refusal.breaks_the_rules(race)
  }

  @reratings = reratings
  proof names_survive(earlier, @races, at, is_struck)
  prove every place in 0..at {
    identical(@races[..place], earlier[..place]) and identical(@races[place], earlier[place])
  }

  prove every place in 0..@races.size {
    specs.race_keeps_the_rules(@races, place, @boats, @race_settings, @reratings)
  }

  if is_struck { _ = @race_settings.swap_remove(race.key) }
}

// The reratings stay between the same races when the one at `at` is amended or struck.
pub fn Club.corrected_reratings(self, at: Size, is_struck: Bool) -> Reratings {
  claim every key: Text {
    if is_struck {
      is_closed_up(result.of(key), @reratings.of(key), at)
    } else {
      result.of(key) == @reratings.of(key)
    }
  }

  claim every key: Text {
    every races in 0..at {
      last_given(result.of(key), races) == last_given(@reratings.of(key), races)
    }
  }

  if is_struck { @reratings.without_race(at) } else { @reratings }
}

fn have_same_names(races: [Race], others: [Race]) -> Bool {
  races.size == others.size and every at in 0..races.size { races[at].name == others[at].name }
}

// Says whether each race from `first` on keeps the rules, under its own settings.
fn allows_each_race(
  races: [Race],
  first: Size,
  boats: Map<Text, Boat>,
  race_settings: Map<Text, Settings>,
  reratings: Reratings,
) -> Bool {
  proved require every _, settings in race_settings { settings.window > 2 * settings.trim }
  claim result == every at in first..races.size {
    specs.race_keeps_the_rules(races, at, boats, race_settings, reratings)
  }

  for at in first..races.size {
    invariant every done in first..at {
      specs.race_keeps_the_rules(races, done, boats, race_settings, reratings)
    }

    settings = race_settings.get(races[at].name.key) else return false
    standing = Standing { settings, boats, races: races[..at], reratings }
    prove standing.allows(races[at])
      == specs.race_keeps_the_rules(races, at, boats, race_settings, reratings)
    if not standing.allows(races[at]) { return false }
  }

  true
}

// A correction leaves each name in the record just once, apart from a struck race's.
proof fn names_survive(earlier: [Race], races: [Race], at: Int, is_struck: Bool) {
  require 0 <= at < earlier.size, races.size == earlier.size - if is_struck { 1 } else { 0 }
  require every place in 0..races.size {
    races[place].name.key
      == earlier[if is_struck and place >= at { place + 1 } else { place }].name.key
  }

  require every later in 0..earlier.size {
    every first in 0..later { earlier[first].name.key != earlier[later].name.key }
  }

  claim every later in 0..races.size {
    every first in 0..later { races[first].name.key != races[later].name.key }
  }

  claim every race in races {
    specs.has_race(earlier, race.name.key)
      and not (is_struck and race.name.key == earlier[at].name.key)
  }

  claim every key: Text {
    if specs.has_race(earlier, key) and not (is_struck and key == earlier[at].name.key) {
      specs.has_race(races, key)
    }
  }

  prove every place in 0..earlier.size {
    if not (is_struck and place == at) {
      races[if is_struck and place > at { place - 1 } else { place }].name.key
        == earlier[place].name.key
    }
  }
}
