// The club as it stands: its settings, its boats, its races and its reratings.
//
// A boat's current rating isn't stored. It's whatever its latest race or rerating left it with, so
// dropping a race from the end of the list puts its boats' ratings back.
pub module
must only panic explicitly

part club/correcting, club/undoing

import ./arithmetic { Rating, outlasts_trim }
import ./promises
import ./record { Boat, Change, Correction, Name, Race, Settings, default_settings }
import ./reratings { Rerating, Reratings, is_closed_up, is_in_order, last_given }
import ./specs
import ./standing { Standing }

pub type Refusal =
  | window_too_small(Settings)
  | boat_exists(Name)
  | unknown_boat(Name)
  | boat_has_raced(Name)
  | race_exists(Name)
  | unknown_race(Name)
  | not_latest_race(asked: Name, latest: Name)
  | rerated_since(race: Name, boat: Name)
  | no_boats_left(Name)
  | breaks_the_rules(Name)

// The maps are by the keys of the names.
pub type Club {
  pub readonly settings: Settings = default_settings,
  pub readonly boats: Map<Text, Boat> = Map(),
  pub readonly races: List<Race> = [],
  pub readonly race_settings: Map<Text, Settings> = Map(),  // Those that each was entered under.
  pub readonly reratings: Reratings = Reratings.new(),
}
  claim @settings.window > 2 * @settings.trim
  claim every _, settings in @race_settings { settings.window > 2 * settings.trim }

  // No race counts twice, and a name is only taken while its race is in the record.
  claim every race in @races { @race_settings.has(race.name.key) }
  claim every key, _ in @race_settings { specs.has_race(@races, key) }
  claim every later in 0..@races.size {
    every earlier in 0..later { @races[earlier].name.key != @races[later].name.key }
  }

  claim every key, boat in @boats { boat.name.key == key }

  // A boat that has raced stays in the club, and its corrected times can be worked out again.
  claim every race in @races {
    every key, entry in race.entries { @boats.has(key) and entry.corrected_time_fits() }
  }

  // Reratings are of the club's own boats, and are in order among the races.
  claim every key: Text {
    every rerating in @reratings.of(key) {
      @boats.has(key) and rerating.races_before <= @races.size
    }
  }

  claim every key: Text { is_in_order(@reratings.of(key)) }

  // Each race started from the ratings that the races and reratings before it had left.
  claim every at, race in @races {
    every key, entry in race.entries {
      @boats.get(key) is some(boat)
        and entry.before == specs.rating(@races[..at], @reratings, key, boat.first_rating)
    }
  }

  // Corrected or not, no race moves a rating by more than its own cap, or a non-finisher's at all.
  claim every race in @races {
    every _, entry in race.entries {
      @race_settings.get(race.name.key) is some(settings)
        and (entry.after - entry.before).abs() <= settings.cap
        and (entry.finish is :finished(_) or entry.after == entry.before)
    }
  }

  // Nothing but rerating a boat, or changing earlier races, moves its rating by more than the cap.
  claim every method {
    not specs.starts_with(@races, old @races) or every key: Text {
      if (old self).rating(key) is some(before) and @rating(key) is some(after) {
        (after - before).abs() <= old @settings.cap
          or @reratings.of(key).size > (old @reratings).of(key).size
      }
    }
  }

pub Club is Equal

pub fn Club.new() -> Club { Club {} }

// Where the next race would be entered.
pub fn Club.standing(self) -> Standing {
  claim result.settings == @settings
  claim identical(result.boats, @boats) and identical(result.races, @races)
  claim identical(result.reratings, @reratings)

  Standing { settings: @settings, boats: @boats, races: @races, reratings: @reratings }
}

// Returns none if the club has no boat with this key.
pub fn Club.rating(self, key: Text) -> Rating? { @standing().rating(key) }

pub fn Club.boat(self, name: Name) -> read Boat fails Refusal {
  @boats.get(name.key) else fail Refusal.unknown_boat(name)
}

pub fn Club.race(self, name: Name) -> read Race fails Refusal { @races[@position(name)] }

// Returns how many races came before this one.
pub fn Club.position(self, name: Name) -> Size fails Refusal {
  claim succeeds == specs.has_race(@races, name.key)
  claim if succeeds { result < @races.size and @races[result].name.key == name.key }

  @races.find_last_where(race => race.name.key == name.key) else fail Refusal.unknown_race(name)
}

// Every change comes through here, whether it's new or replayed from the log.
pub fn Club.apply(edit self, take change: Change) fails Refusal {
  claim if fails { identical(self, old self) }

  // When each kind of change is accepted, and what it does. promises.stet spells these out.
  claim if old change is :configure(chosen) { promises.configure(self, chosen, succeeds) }
  claim if old change is :add_boat(boat) { promises.add_boat(old self, self, boat, succeeds) }
  claim if old change is :remove_boat(name) { promises.remove_boat(old self, self, name, succeeds) }
  claim if old change is :add_race(race) { promises.add_race(old self, self, race, succeeds) }
  claim if old change is :undo_race(name) { promises.undo_race(old self, self, name, succeeds) }
  claim if old change is :correct(correction) {
    promises.correct(old self, self, correction, succeeds)
  }

  claim if old change is :rerate(boat, rating) {
    promises.rerate(old self, self, boat, rating, succeeds)
  }

  // Only a race that's in the record can be corrected.
  claim if succeeds and old change is :correct(correction) {
    specs.has_race(old @races, correction.race.key)
  }

  // Undo puts the ratings back. These are apart from its other promise, which makes them quick to
  // prove.
  claim if succeeds and old change is :undo_race(_) and (old @races).last() is some(race) {
    promises.gives_ratings_back(old self, self, race)
  }

  claim if succeeds and old change is :undo_race(_) {
    promises.has_the_earlier_ratings(old self, self)
  }

  // What every change leaves alone.
  claim promises.keeps_ratings(old self, self, old change)
  claim promises.keeps_boats(old self, self, old change)
  claim promises.keeps_settings(old self, self, old change)
  claim promises.keeps_reratings(old self, self, old change, succeeds)

  match take change {
    :configure(settings) => @configure(settings)
    :add_boat(boat) => @add_boat(boat)
    :remove_boat(name) => @remove_boat(name)
    :add_race(race) => @add_race(race)
    :undo_race(name) => @undo_race(name)
    :correct(correction) => @correct(correction)
    :rerate(boat, rating) => @rerate(boat, rating)
  }
}

fn Club.configure(edit self, settings: Settings) {
  if not outlasts_trim(settings.window, settings.trim) { fail Refusal.window_too_small(settings) }
  @settings = settings
}

fn Club.add_boat(edit self, take boat: Boat) {
  if @boats.get(boat.name.key) is some(known) { fail Refusal.boat_exists(known.name) }
  @boats[boat.name.key] = boat
}

fn Club.remove_boat(edit self, name: Name) {
  boat = @boat(name)
  if @races.any(race => race.entries.has(name.key)) { fail Refusal.boat_has_raced(boat.name) }
  _ = @boats.swap_remove(name.key)
  @reratings.remove_boat(name.key)
}

fn Club.rerate(edit self, name: Name, rating: Rating) {
  if not @boats.has(name.key) { fail Refusal.unknown_boat(name) }
  @reratings.add(name.key, Rerating { races_before: @races.size, rating })
}

fn Club.add_race(edit self, take race: Race) {
  if @race_settings.has(race.name.key) { fail Refusal.race_exists(race.name) }
  if not @standing().allows(race) { fail Refusal.breaks_the_rules(race.name) }
  @race_settings[race.name.key] = @settings
  @races.push(race)
}
