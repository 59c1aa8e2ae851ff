// The ratings that were set by hand, each with its place among the races.
pub module
must only panic explicitly

import ./arithmetic { Rating }

pub data Rerating { races_before: Size, rating: Rating }

// By the key of the boat's name, oldest first.
pub type Reratings { by_boat: Map<Text, List<Rerating>> = Map() }

pub Reratings is Equal

pub fn Reratings.new() -> Reratings { Reratings {} }

pub fn Reratings.of(self, key: Text) -> [Rerating] {
  if @by_boat.get(key) is some(given) { given } else { [] }
}

// The boat's last rerating before the race that follows the first `races`.
pub fn Reratings.latest(self, key: Text, races: Size) -> Rerating? {
  @of(key).last_where(rerating => rerating.races_before <= races)
}

pub fn Reratings.add(edit self, key: Text, rerating: Rerating) {
  @by_boat.get_or_insert(key, []).push(rerating)
}

pub fn Reratings.remove_boat(edit self, key: Text) { _ = @by_boat.swap_remove(key) }

// Returns the same reratings for a record that has lost the race at `at`.
pub fn Reratings.without_race(self, at: Size) -> Reratings {
  var by_boat = copy @by_boat
  for _, edit given in by_boat { given = given.map(rerating => rerating.without_race(at)) }
  Reratings { by_boat }
}

fn Rerating.without_race(self, at: Size) -> Rerating {
  if @races_before > at { Rerating { ..self, races_before: @races_before - 1 } } else { self }
}
