// The club as it stands: its settings, its boats, its races and its reratings.
//
// A boat's current rating isn't stored. It's whatever its latest race or rerating left it with, so
// dropping a race from the end of the list puts its boats' ratings back.
pub module
must only panic explicitly

part club/correcting, club/undoing

import ./arithmetic { Rating, outlasts_trim }
import ./record { Boat, Change, Correction, Name, Race, Settings, default_settings }
import ./reratings { Rerating, Reratings, is_closed_up, is_in_order, last_given }
import ./specs
import ./standing { Standing }

pub type Refusal =
  | window_too_small(Settings)
  | boat_exists(Name)
  | unknown_boat(Name)
  | boat_has_raced(Name)
  | race_exists(Name)
  | unknown_race(Name)
  | not_latest_race(asked: Name, latest: Name)
  | rerated_since(race: Name, boat: Name)
  | no_boats_left(Name)
  | breaks_the_rules(Name)

// The maps are by the keys of the names.
pub type Club {
  pub readonly settings: Settings = default_settings,
  pub readonly boats: Map<Text, Boat> = Map(),
  pub readonly races: List<Race> = [],
  pub readonly race_settings: Map<Text, Settings> = Map(),  // Those that each was entered under.
  pub readonly reratings: Reratings = Reratings.new(),
}
  claim @settings.window > 2 * @settings.trim
  claim every _, settings in @race_settings { settings.window > 2 * settings.trim }

  // No race counts twice, and a name is only taken while its race is in the record.
  claim every race in @races { @race_settings.has(race.name.key) }
  claim every key, _ in @race_settings { specs.has_race(@races, key) }
  claim every later in 0..@races.size {
    every earlier in 0..later { @races[earlier].name.key != @races[later].name.key }
  }

  claim every key, boat in @boats { boat.name.key == key }

  // A boat that has raced stays in the club, and its corrected times can be worked out again.
  claim every race in @races {
    every key, entry in race.entries { @boats.has(key) and entry.corrected_time_fits() }
  }

  // Reratings are of the club's own boats, and are in order among the races.
  claim every key: Text {
    every rerating in @reratings.of(key) {
      @boats.has(key) and rerating.races_before <= @races.size
    }
  }

  claim every key: Text { is_in_order(@reratings.of(key)) }

  // Each race started from the ratings that the races and reratings before it had left.
  claim every at, race in @races {
    every key, entry in race.entries {
      @boats.get(key) is some(boat)
        and entry.before == specs.rating(@races[..at], @reratings, key, boat.first_rating)
    }
  }

  // Corrected or not, no race moves a rating by more than its own cap, or a non-finisher's at all.
  claim every race in @races {
    every _, entry in race.entries {
      @race_settings.get(race.name.key) is some(settings)
        and (entry.after - entry.before).abs() <= settings.cap
        and (entry.finish is :finished(_) or entry.after == entry.before)
    }
  }

  // Nothing but rerating a boat, or changing earlier races, moves its rating by more than the cap.
  claim every method {
    not specs.starts_with(@races, old @races) or every key: Text {
      if (old self).rating(key) is some(before) and @rating(key) is some(after) {
        (after - before).abs() <= old @settings.cap
          or @reratings.of(key).size > (old @reratings).of(key).size
      }
    }
  }

pub Club is Equal

pub fn Club.new() -> Club { Club {} }

// Where the next race would be entered.
pub fn Club.standing(self) -> Standing {
  claim result.settings == @settings
  claim identical(result.boats, @boats) and identical(result.races, @races)
  claim identical(result.reratings, @reratings)

  Standing { settings: @settings, boats: @boats, races: @races, reratings: @reratings }
}

// Returns none if the club has no boat with this key.
pub fn Club.rating(self, key: Text) -> Rating? { @standing().rating(key) }

pub fn Club.boat(self, name: Name) -> read Boat fails Refusal {
  @boats.get(name.key) else fail Refusal.unknown_boat(name)
}

pub fn Club.race(self, name: Name) -> read Race fails Refusal { @races[@position(name)] }

// Returns how many races came before this one.
pub fn Club.position(self, name: Name) -> Size fails Refusal {
  claim succeeds == specs.has_race(@races, name.key)
  claim if succeeds { result < @races.size and @races[result].name.key == name.key }

  @races.find_last_where(race => race.name.key == name.key) else fail Refusal.unknown_race(name)
}

// Every change comes through here, whether it's new or replayed from the log.
pub fn Club.apply(edit self, take change: Change) fails Refusal {
  claim if fails { identical(self, old self) }

  // Only a race, undoing or correcting one, or a rerating moves a rating.
  claim if old change is not :add_race(_) | :undo_race(_) | :correct(_) | :rerate(_, _) {
    identical(@races, old @races) and every key: Text {
      if (old self).rating(key) is some(before) and @rating(key) is some(after) { after == before }
    }
  }

  // No race moves a rating by more than the cap.
  claim if old change is :add_race(_) {
    every key: Text {
      if (old self).rating(key) is some(before) {
        @rating(key) is some(after) and (after - before).abs() <= old @settings.cap
      }
    }
  }

  // A boat that didn't finish, or didn't race, keeps its rating.
  claim if old change is :add_race(race) {
    every key: Text {
      if race.entries.get(key)?.finish is not some(:finished(_)) {
        @rating(key) == (old self).rating(key)
      }
    }
  }

  // A race that keeps the rules and has a new name is accepted, and its ratings take effect.
  claim if old change is :add_race(race) {
    succeeds
      == (not specs.has_race(old @races, race.name.key) and (old self).standing().allows(race))
  }

  claim if succeeds and old change is :add_race(race) {
    identical(@races, old @races + [race])
      and every key, entry in race.entries { @rating(key) == entry.after }
  }

  // The latest race can be undone, unless a rerating stands in the way, and no other can.
  claim if old change is :undo_race(name) {
    succeeds
      == ((old @races).last()?.name.key == name.key
        and every key, _ in old @boats { not (old self).rerating_blocks_undo(key) })
  }

  claim if succeeds and old change is :undo_race(_) {
    identical(@races, (old @races)[..(old @races).size - 1])
  }

  // Whenever a race is undone, its boats get back the ratings that they went into it with, and the
  // others keep theirs.
  claim if succeeds and old change is :undo_race(_) and (old @races).last() is some(race) {
    every key: Text {
      @rating(key)
        == if race.entries.get(key) is some(entry) { entry.before } else { (old self).rating(key) }
    }
  }

  // Every boat, rerated or not, is then at the rating that the record had for it before the race.
  claim if succeeds and old change is :undo_race(_) {
    every key, boat in @boats {
      @rating(key) == specs.rating(@races, old @reratings, key, boat.first_rating)
    }
  }

  // A correction takes effect whole: its races replace the one that it names and all after that.
  claim if old change is :correct(correction) {
    if succeeds { specs.has_race(old @races, correction.race.key) }
  }

  claim if old change is :correct(correction) {
    every at, race in old @races {
      if race.name.key == correction.race.key {
        succeeds == specs.correction_keeps_the_rules(old self, at, correction)
          and if succeeds { identical(@races, (old @races)[..at] + correction.rescored) }
      }
    }
  }

  // A race keeps the settings that it was entered under, for as long as it's in the record.
  claim every race in @races {
    @race_settings.get(race.name.key)
      == ((old @race_settings).get(race.name.key) else old @settings)
  }

  // A new boat starts at the rating that it's given. Only one that has no races can be removed.
  claim if old change is :add_boat(boat) {
    succeeds == not (old @boats).has(boat.name.key)
      and if succeeds { @rating(boat.name.key) == boat.first_rating }
  }

  claim if old change is :remove_boat(name) {
    succeeds == ((old @boats).has(name.key) and not specs.has_raced(old @races, name.key))
      and if succeeds { not @boats.has(name.key) }
  }

  // Any boat in the club can be rerated, after the races so far, and then has just that rating.
  claim if old change is :rerate(boat, rating) {
    succeeds == (old @boats).has(boat.key)
      and if succeeds {
        @rating(boat.key) == rating
          and @reratings.of(boat.key)
            == (old @reratings).of(boat.key) + [Rerating { races_before: @races.size, rating }]
      }
  }

  // Rerating a boat changes no result, and no other boat's rating.
  claim if old change is :rerate(boat, _) {
    identical(@races, old @races) and every key: Text {
      if key != boat.key {
        @rating(key) == (old self).rating(key) and @reratings.of(key) == (old @reratings).of(key)
      }
    }
  }

  // Reratings keep their numbers and their places, whatever becomes of the races.
  claim if succeeds and specs.lost_race(old change) is some(name) {
    every at, race in old @races {
      if race.name.key == name.key {
        every key: Text {
          is_closed_up(@reratings.of(key), (old @reratings).of(key), at)
        }
      }
    }
  }

  claim if old change is not :rerate(_, _) and specs.lost_race(old change) is none {
    every key: Text {
      not @boats.has(key) or @reratings.of(key) == (old @reratings).of(key)
    }
  }

  // No other change touches a boat.
  claim if old change is not :add_boat(_) | :remove_boat(_) { identical(@boats, old @boats) }
  claim every key: Text {
    specs.concerns_boat(old change, key) or @boats.get(key) == (old @boats).get(key)
  }

  // The settings are the ones that were last chosen.
  claim if old change is :configure(chosen) { succeeds == (chosen.window > 2 * chosen.trim) }
  claim @settings
    == if succeeds and old change is :configure(chosen) { chosen } else { old @settings }

  match take change {
    :configure(settings) => @configure(settings)
    :add_boat(boat) => @add_boat(boat)
    :remove_boat(name) => @remove_boat(name)
    :add_race(race) => @add_race(race)
    :undo_race(name) => @undo_race(name)
    :correct(correction) => @correct(correction)
    :rerate(boat, rating) => @rerate(boat, rating)
  }
}

fn Club.configure(edit self, settings: Settings) {
  if not outlasts_trim(settings.window, settings.trim) { fail Refusal.window_too_small(settings) }
  @settings = settings
}

fn Club.add_boat(edit self, take boat: Boat) {
  if @boats.get(boat.name.key) is some(known) { fail Refusal.boat_exists(known.name) }
  @boats[boat.name.key] = boat
}

fn Club.remove_boat(edit self, name: Name) {
  boat = @boat(name)
  if @races.any(race => race.entries.has(name.key)) { fail Refusal.boat_has_raced(boat.name) }
  _ = @boats.swap_remove(name.key)
  @reratings.remove_boat(name.key)
}

fn Club.rerate(edit self, name: Name, rating: Rating) {
  if not @boats.has(name.key) { fail Refusal.unknown_boat(name) }
  @reratings.add(name.key, Rerating { races_before: @races.size, rating })
}

fn Club.add_race(edit self, take race: Race) {
  if @race_settings.has(race.name.key) { fail Refusal.race_exists(race.name) }
  if not @standing().allows(race) { fail Refusal.breaks_the_rules(race.name) }
  @race_settings[race.name.key] = @settings
  @races.push(race)
}
