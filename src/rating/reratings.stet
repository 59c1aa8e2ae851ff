// The ratings that were set by hand, each with its place among the races.
pub module
must only panic explicitly

import ./arithmetic { Rating }

pub data Rerating { races_before: Size, rating: Rating }

// By the key of the boat's name, oldest first.
pub type Reratings { by_boat: Map<Text, List<Rerating>> = Map() }

pub Reratings is Equal

pub fn Reratings.new() -> Reratings { Reratings {} }

pub fn Reratings.of(self, key: Text) -> [Rerating] {
  if @by_boat.get(key) is some(given) { given } else { [] }
}

// The boat's last rerating before the race that follows the first `races`.
pub fn Reratings.latest(self, key: Text, races: Size) -> Rerating? {
  claim result == last_given(@of(key), races)

  given = @of(key)
  for at, rerating in reverse given {
    invariant last_given(given, races) == last_given(given[..at], races)

    if rerating.races_before <= races { return rerating }
  }

  none
}

pub spec fn is_in_order(given: [Rerating]) -> Bool {
  every later in 0..given.size {
    every earlier in 0..later { given[earlier].races_before <= given[later].races_before }
  }
}

pub spec fn last_given(given: [Rerating], races: Int) -> Rerating? {
  claim if result is some(found) { found.races_before <= races and given.has(found) }

  last = given.last() else return none
  if last.races_before <= races { last } else { last_given(given[..given.size - 1], races) }
}

pub proof fn none_is_passed_over(given: [Rerating], races: Int, rerating: Rerating) {
  require is_in_order(given), given.has(rerating), rerating.races_before <= races
  claim last_given(given, races) is some(found) and found.races_before >= rerating.races_before

  if given[given.size - 1].races_before > races {
    none_is_passed_over(given[..given.size - 1], races, rerating)
  }
}

pub fn Reratings.add(edit self, key: Text, rerating: Rerating) {
  claim @of(key) == (old self).of(key) + [rerating]
  claim every other: Text { other == key or @of(other) == (old self).of(other) }

  @by_boat.get_or_insert(key, []).push(rerating)
}

pub fn Reratings.remove_boat(edit self, key: Text) {
  claim @of(key).is_empty()
  claim every other: Text { other == key or @of(other) == (old self).of(other) }

  _ = @by_boat.swap_remove(key)
}

// Returns the same reratings for a record that has lost the race at `at`.
pub fn Reratings.without_race(self, at: Size) -> Reratings {
  claim every key: Text { is_closed_up(result.of(key), @of(key), at) }
  claim every key: Text { has_same_latest(result.of(key), @of(key), at) }

  var by_boat = copy @by_boat
  for _, edit given in by_boat { given = given.map(rerating => rerating.without_race(at)) }
  moved = Reratings { by_boat }
  prove every key: Text { has_same_latest(moved.of(key), @of(key), at) } by {
    closing_up_keeps_the_latest(moved.of(key), @of(key), at)
  }

  moved
}

fn Rerating.without_race(self, at: Size) -> Rerating {
  if @races_before > at { Rerating { ..self, races_before: @races_before - 1 } } else { self }
}

// Says that no rerating was lost or altered, and that each still follows the same other races.
pub spec fn is_closed_up(now: [Rerating], was: [Rerating], lost: Int) -> Bool {
  now.size == was.size and every at in 0..now.size { is_moved_up(now[at], was[at], lost) }
}

pub spec fn is_moved_up(now: Rerating, was: Rerating, lost: Int) -> Bool {
  now.rating == was.rating
    and now.races_before == was.races_before - if was.races_before > lost { 1 } else { 0 }
}

// Says that a boat takes the same rerating as before into every race but the lost one.
pub spec fn has_same_latest(now: [Rerating], was: [Rerating], lost: Int) -> Bool {
  every races: Int {
    if races < lost {
      last_given(now, races) == last_given(was, races)
    } else if last_given(was, races + 1) is some(earlier) {
      last_given(now, races) is some(found) and is_moved_up(found, earlier, lost)
    } else {
      last_given(now, races) is none
    }
  }
}

proof fn closing_up_keeps_the_latest(now: [Rerating], was: [Rerating], lost: Int) {
  require is_closed_up(now, was, lost)
  claim has_same_latest(now, was, lost)

  if now.size > 0 {
    closing_up_keeps_the_latest(now[..now.size - 1], was[..was.size - 1], lost)
  }
}
