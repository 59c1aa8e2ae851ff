// Takes back the latest race, and proves that this restores the ratings.
part of club

fn Club.undo_race(edit self, name: Name) {
  asked = @race(name)
  latest = @races[@races.size - 1]
  if latest.name.key != name.key { fail Refusal.not_latest_race(asked.name, latest.name) }
  for key, boat in @boats {
    if @rerating_blocks_undo(key) { fail Refusal.rerated_since(latest.name, boat.name) }
  }

  @reratings = @reratings.without_race(@races.size - 1)
  @races.truncate(@races.size - 1)
  _ = @race_settings.swap_remove(name.key)
}

// Undo has to put every rating back, and it can't take a rerating away.
pub fn Club.rerating_blocks_undo(self, key: Text) -> Bool {
  // It only does if the boat was rerated since the latest race, and isn't at its earlier rating.
  claim if result {
    @races.size > 0
      and (any rerating in @reratings.of(key) { rerating.races_before == @races.size })
      and @boats.get(key) is some(boat)
      and @rating(key)
        != specs.rating(@races[..@races.size - 1], @reratings, key, boat.first_rating)
  }

  rerating = @reratings.latest(key, @races.size) else return false
  @races.size > 0
    and rerating.races_before == @races.size
    and Standing { ..@standing(), races: @races[..@races.size - 1] }.rating(key) != rerating.rating
}

// A race that was just added can always be undone, and every rating is then exactly what it was.
pub fn undo_restores_every_rating(club: Club, race: Race) -> ProofOnly<Bool> {
  claim result

  var changed = copy club
  changed.apply(:add_race(race)) catch _ { return proof_only(true) }
  changed.apply(:undo_race(race.name)) catch _ { return proof_only(false) }
  proof_only(
    identical(changed.races, club.races)
      and every key: Text { changed.rating(key) == club.rating(key) }
  )
}

// Take a boat through any changes at all. Once the races among them have been undone, the club has
// its earlier races and the boat its earlier rating, unless an older race was undone or corrected,
// or the boat was removed or rerated on the way.
pub fn undo_outlasts_other_changes(club: Club, key: Text, changes: [Change]) -> ProofOnly<Bool> {
  proved require club.boats.has(key)
  claim result

  var changed = copy club
  for change in changes {
    invariant changed.races.size >= club.races.size
      and identical(changed.races[..club.races.size], club.races)
      and changed.boats.get(key) == club.boats.get(key)
      and changed.reratings.of(key) == club.reratings.of(key)

    corrects_older = change is :correct(correction)
      and club.races.any(race => race.name.key == correction.race.key)
    rerates_it = change is :rerate(boat, _) and boat.key == key
    changed.apply(copy change) catch _ { continue }
    if corrects_older
        or rerates_it
        or changed.races.size < club.races.size
        or not changed.boats.has(key) {
      return proof_only(true)
    }
  }

  proof_only(
    if changed.races.size == club.races.size {
      identical(changed.races, club.races) and changed.rating(key) == club.rating(key)
    }
  )
}
