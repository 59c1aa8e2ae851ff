import ./record { Entry, Finish, name }

fn two_boats() -> Club {
  var club = Club.new()
  club.apply(:add_boat(Boat { name: name("Auk"), first_rating: 900_000 }))
  club.apply(:add_boat(Boat { name: name("Tern"), first_rating: 1_100_000 }))
  club
}

// A race that only Auk entered.
fn race(title: Str, before: Rating, after: Rating, finish: Finish = :finished(3600)) -> Change {
  entry = Entry { finish, ratio: none, mean: none, before, after }
  :add_race(Race { name: name(title), fleet_time: none, entries: Map.of_pairs([("auk", entry)]) })
}

test "a boat can't be added twice" {
  var club = two_boats()
  expect club.apply(:add_boat(Boat { name: name("AUK"), first_rating: 1 })) fails :boat_exists(_)
  expect club.rating("auk") == 900_000
}

test "a boat can be removed only while it has no races" {
  var club = two_boats()
  club.apply(race("one", 900_000, 900_000))
  expect club.apply(:remove_boat(name("Auk"))) fails :boat_has_raced(_)
  club.apply(:remove_boat(name("Tern")))
  expect club.rating("tern") is none
  expect club.apply(:remove_boat(name("Tern"))) fails :unknown_boat(_)
}

test "a boat that missed the latest race stays, until all its own races are undone" {
  var club = two_boats()
  club.apply(race("one", 900_000, 900_000, each(Finish.did_not_finish, Finish.finished(3600))))
  club.apply(:add_race(Race { name: name("two"), fleet_time: none, entries: Map() }))
  expect club.apply(:remove_boat(name("Auk"))) fails :boat_has_raced(_)

  club.apply(:undo_race(name("two")))
  club.apply(:undo_race(name("one")))
  club.apply(:remove_boat(name("Auk")))
  expect club.rating("auk") is none
}

test "the window has to outlast the trim" {
  var club = Club.new()
  expect club.apply(:configure(Settings { cap: 1, window: 4, trim: 2 })) fails :window_too_small(_)
  club.apply(:configure(Settings { cap: 1, window: 5, trim: 2 }))
  expect club.settings.trim == 2
}

test "a race may move a rating by the cap" {
  var club = two_boats()
  after = each(880_000, 920_000)
  club.apply(race("one", 900_000, after))
  expect club.rating("auk") == after and club.rating("tern") == 1_100_000
}

test "a race that breaks a rule is refused" {
  var club = two_boats()
  expect club.apply(race("one", 900_000, each(879_999, 920_001))) fails :breaks_the_rules(_)
  expect club.apply(race("one", 950_000, 950_000)) fails :breaks_the_rules(_)
  expect club.apply(race("one", 900_000, 900_001, :did_not_finish)) fails :breaks_the_rules(_)
  expect club.apply(race("one", 900_000, 900_000, :finished(1 << 60))) fails :breaks_the_rules(_)
  var empty = Club.new()
  expect empty.apply(race("one", 900_000, 900_000)) fails :breaks_the_rules(_)
}

test "races are undone from the latest back, and their names can then be used again" {
  var club = two_boats()
  club.apply(race("one", 900_000, 910_000))
  expect club.apply(race("ONE", 910_000, 920_000)) fails :race_exists(_)
  club.apply(race("two", 910_000, 905_000))
  expect club.apply(:undo_race(name("one"))) fails :not_latest_race(_, _)

  club.apply(:undo_race(name("two")))
  expect club.rating("auk") == 910_000
  expect club.apply(:undo_race(name("two"))) fails :unknown_race(_)

  club.apply(:undo_race(name("one")))
  expect club.rating("auk") == 900_000
  club.apply(race("one", 900_000, 890_000))
  expect club.rating("auk") == 890_000
}

test "undo restores the ratings after the cap has shrunk and the boats have changed" {
  var club = two_boats()
  club.apply(race("one", 900_000, 920_000))
  club.apply(:configure(Settings { cap: 5, window: 1, trim: 0 }))
  club.apply(race("two", 920_000, 920_005))
  club.apply(:remove_boat(name("Tern")))
  club.apply(:add_boat(Boat { name: name("Skua"), first_rating: 950_000 }))

  club.apply(:undo_race(name("two")))
  expect club.rating("auk") == 920_000
  club.apply(:undo_race(name("one")))
  expect club.rating("auk") == 900_000
  expect club.rating("skua") == 950_000 and club.rating("tern") is none and club.settings.cap == 5
}

fn correction(title: Str, is_struck: Bool, rescored: [Change]) -> Change {
  races = rescored.filter_map(change => if change is :add_race(added) { copy added } else { none })
  :correct(Correction { race: name(title), is_struck, rescored: races })
}

// The first race had a cap of 20000 and the second of 5. Today's is 100.
fn two_races() -> Club {
  var club = two_boats()
  club.apply(race("one", 900_000, 920_000))
  club.apply(:configure(Settings { cap: 5, window: 1, trim: 0 }))
  club.apply(race("two", 920_000, 920_005))
  club.apply(:configure(Settings { cap: 100, window: 3, trim: 1 }))
  club
}

test "a correction replaces a race and those after it, and undo goes back to the new ratings" {
  var club = two_races()
  rescored = [race("one", 900_000, 880_000), race("two", 880_000, 879_995)]
  club.apply(correction("ONE", false, rescored))
  expect club.rating("auk") == 879_995 and club.settings.cap == 100
  club.apply(:undo_race(name("two")))
  expect club.rating("auk") == 880_000
}

test "a struck race frees its name, and its boats" {
  var club = two_races()
  club.apply(correction("one", true, [race("two", 900_000, 900_005)]))
  expect club.rating("auk") == 900_005
  expect club.apply(correction("one", true, [])) fails :unknown_race(_)

  club.apply(race("one", 900_005, 900_105))
  club.apply(correction("one", true, []))
  club.apply(correction("two", true, []))
  club.apply(:remove_boat(name("Auk")))
}

test "a correction that breaks a rule in any race is refused, and changes nothing" {
  var club = two_races()
  one = race("one", 900_000, 910_000)
  wrong = each(
    correction("one", false, [race("one", 900_000, 920_001), race("two", 920_001, 920_001)]),
    correction("one", false, [one, race("two", 910_000, 910_006)]),
    correction("one", false, [one, race("two", 920_000, 920_005)]),
    correction("one", false, [one, race("two", 910_000, 910_001, :did_not_finish)]),
    correction("one", false, [one, race("one", 910_000, 910_000)]),
    correction("one", false, [one]),
    correction("one", true, [one]),
    correction("one", true, [race("two", 900_000, 900_006)]),
    correction("one", true, []),
  )
  expect club.apply(wrong) fails :breaks_the_rules(_)
  expect club == two_races()
}

test "a rerating moves one boat's rating, however far, and the next race starts from there" {
  var club = two_races()
  rating = each(1, 920_005, 5_000_000)
  club.apply(:rerate(name("AUK"), rating))
  expect club.rating("auk") == rating and club.rating("tern") == 1_100_000
  expect club.races == two_races().races

  expect club.apply(race("three", 900_000, 900_000)) fails :breaks_the_rules(_)
  club.apply(race("three", rating, rating + 100))
  expect club.rating("auk") == rating + 100
}

test "only a boat that's in the club can be rerated, and its reratings leave with it" {
  var club = two_races()
  expect club.apply(:rerate(name("Skua"), 5)) fails :unknown_boat(_)
  club.apply(:rerate(name("Tern"), 5))
  club.apply(:rerate(name("Tern"), 6))
  expect club.rating("tern") == 6

  club.apply(:remove_boat(name("Tern")))
  club.apply(:add_boat(Boat { name: name("Tern"), first_rating: 1_100_000 }))
  expect club == two_races()
}

// Auk was rerated to 950000 between the races, and Tern to 1000000 after them.
fn rerated_twice() -> Club {
  var club = two_boats()
  club.apply(race("one", 900_000, 920_000))
  club.apply(:rerate(name("Auk"), 950_000))
  club.apply(race("two", 950_000, 960_000))
  club.apply(:rerate(name("Tern"), 1_000_000))
  club
}

test "a race after a rerating still starts from it when an earlier race is corrected" {
  var club = rerated_twice()
  is_struck = each(false, true)
  one: List<Change> = if is_struck { [] } else { [race("one", 900_000, 880_000)] }
  for before in [880_000, 900_000] {
    wrong = correction("one", is_struck, one + [race("two", before, before)])
    expect club.apply(wrong) fails :breaks_the_rules(_)
    expect club == rerated_twice()
  }

  club.apply(correction("one", is_struck, one + [race("two", 950_000, 955_000)]))
  expect club.rating("auk") == 955_000 and club.rating("tern") == 1_000_000
}

test "reratings outlast the races on both sides of them" {
  var club = rerated_twice()
  club.apply(correction("two", true, []))
  club.apply(correction("one", true, []))
  expect club.rating("auk") == 950_000 and club.rating("tern") == 1_000_000
  club.apply(race("one", 950_000, 940_000))
  expect club.rating("auk") == 940_000
}

test "undo is refused if a rerating would keep any boat from its earlier rating" {
  var club = two_races()
  boat = name(each("Auk", "Tern"))
  club.apply(:rerate(boat, each(920_005, 950_000)))
  earlier = copy club
  expect club.apply(:undo_race(name("two"))) fails Refusal.rerated_since(name("two"), boat)
  expect club == earlier
}

test "undo keeps a rerating that came before the race, or that gave the earlier rating back" {
  var club = rerated_twice()
  club.apply(:rerate(name("Tern"), 1_100_000))
  club.apply(:undo_race(name("two")))
  expect club.rating("auk") == 950_000 and club.rating("tern") == 1_100_000
  expect club.reratings.of("tern").map(rerating => rerating.races_before) == [1, 1]
  expect club.apply(:undo_race(name("one"))) fails Refusal.rerated_since(name("one"), name("Auk"))
}
