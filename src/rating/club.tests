import ./record { Entry, Finish, name }

fn two_boats() -> Club {
  var club = Club.new()
  club.apply(:add_boat(Boat { name: name("Auk"), first_rating: 900_000 }))
  club.apply(:add_boat(Boat { name: name("Tern"), first_rating: 1_100_000 }))
  club
}

// A race that only Auk entered.
fn race(title: Str, before: Rating, after: Rating, finish: Finish = :finished(3600)) -> Change {
  entry = Entry { finish, ratio: none, mean: none, before, after }
  :add_race(Race { name: name(title), fleet_time: none, entries: Map.of_pairs([("auk", entry)]) })
}

// The first race had a cap of 20000 and the second of 5. Today's is 100.
fn two_races() -> Club {
  var club = two_boats()
  club.apply(race("one", 900_000, 920_000))
  club.apply(:configure(Settings { cap: 5, window: 1, trim: 0 }))
  club.apply(race("two", 920_000, 920_005))
  club.apply(:configure(Settings { cap: 100, window: 3, trim: 1 }))
  club
}

// Auk was rerated to 950000 between the races, and Tern to 1000000 after them.
fn rerated_twice() -> Club {
  var club = two_boats()
  club.apply(race("one", 900_000, 920_000))
  club.apply(:rerate(name("Auk"), 950_000))
  club.apply(race("two", 950_000, 960_000))
  club.apply(:rerate(name("Tern"), 1_000_000))
  club
}

test "a boat can't be added twice" {
  var club = two_boats()
  expect club.apply(:add_boat(Boat { name: name("AUK"), first_rating: 1 })) fails :boat_exists(_)
  expect club.rating("auk") == 900_000
}

test "a boat can be removed only while it has no races" {
  var club = two_boats()
  club.apply(race("one", 900_000, 900_000))
  expect club.apply(:remove_boat(name("Auk"))) fails :boat_has_raced(_)
  club.apply(:remove_boat(name("Tern")))
  expect club.rating("tern") is none
  expect club.apply(:remove_boat(name("Tern"))) fails :unknown_boat(_)
}

test "a boat that missed the latest race stays, until all its own races are undone" {
  var club = two_boats()
  club.apply(race("one", 900_000, 900_000, each(Finish.did_not_finish, Finish.finished(3600))))
  club.apply(:add_race(Race { name: name("two"), fleet_time: none, entries: Map() }))
  expect club.apply(:remove_boat(name("Auk"))) fails :boat_has_raced(_)

  club.apply(:undo_race(name("two")))
  club.apply(:undo_race(name("one")))
  club.apply(:remove_boat(name("Auk")))
  expect club.rating("auk") is none
}

test "the window has to outlast the trim" {
  var club = Club.new()
  expect club.apply(:configure(Settings { cap: 1, window: 4, trim: 2 })) fails :window_too_small(_)
  club.apply(:configure(Settings { cap: 1, window: 5, trim: 2 }))
  expect club.settings.trim == 2
}

test "a race may move a rating by the cap" {
  var club = two_boats()
  after = each(880_000, 920_000)
  club.apply(race("one", 900_000, after))
  expect club.rating("auk") == after and club.rating("tern") == 1_100_000
}

test "a race that breaks a rule is refused" {
  var club = two_boats()
  expect club.apply(race("one", 900_000, each(879_999, 920_001))) fails :breaks_the_rules(_)
  expect club.apply(race("one", 950_000, 950_000)) fails :breaks_the_rules(_)
  expect club.apply(race("one", 900_000, 900_001, :did_not_finish)) fails :breaks_the_rules(_)
  expect club.apply(race("one", 900_000, 900_000, :finished(1 << 60))) fails :breaks_the_rules(_)
  var empty = Club.new()
  expect empty.apply(race("one", 900_000, 900_000)) fails :breaks_the_rules(_)
}

test "a rerating moves one boat's rating, however far, and the next race starts from there" {
  var club = two_races()
  rating = each(1, 920_005, 5_000_000)
  club.apply(:rerate(name("AUK"), rating))
  expect club.rating("auk") == rating and club.rating("tern") == 1_100_000
  expect club.races == two_races().races

  expect club.apply(race("three", 900_000, 900_000)) fails :breaks_the_rules(_)
  club.apply(race("three", rating, rating + 100))
  expect club.rating("auk") == rating + 100
}

test "only a boat that's in the club can be rerated, and its reratings leave with it" {
  var club = two_races()
  expect club.apply(:rerate(name("Skua"), 5)) fails :unknown_boat(_)
  club.apply(:rerate(name("Tern"), 5))
  club.apply(:rerate(name("Tern"), 6))
  expect club.rating("tern") == 6

  club.apply(:remove_boat(name("Tern")))
  club.apply(:add_boat(Boat { name: name("Tern"), first_rating: 1_100_000 }))
  expect club == two_races()
}
