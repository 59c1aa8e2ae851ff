import ../record { name }

test "races are undone from the latest back, and their names can then be used again" {
  var club = two_boats()
  club.apply(race("one", 900_000, 910_000))
  expect club.apply(race("ONE", 910_000, 920_000)) fails :race_exists(_)
  club.apply(race("two", 910_000, 905_000))
  expect club.apply(:undo_race(name("one"))) fails :not_latest_race(_, _)

  club.apply(:undo_race(name("two")))
  expect club.rating("auk") == 910_000
  expect club.apply(:undo_race(name("two"))) fails :unknown_race(_)

  club.apply(:undo_race(name("one")))
  expect club.rating("auk") == 900_000
  club.apply(race("one", 900_000, 890_000))
  expect club.rating("auk") == 890_000
}

test "undo restores the ratings after the cap has shrunk and the boats have changed" {
  var club = two_boats()
  club.apply(race("one", 900_000, 920_000))
  club.apply(:configure(Settings { cap: 5, window: 1, trim: 0 }))
  club.apply(race("two", 920_000, 920_005))
  club.apply(:remove_boat(name("Tern")))
  club.apply(:add_boat(Boat { name: name("Skua"), first_rating: 950_000 }))

  club.apply(:undo_race(name("two")))
  expect club.rating("auk") == 920_000
  club.apply(:undo_race(name("one")))
  expect club.rating("auk") == 900_000
  expect club.rating("skua") == 950_000 and club.rating("tern") is none and club.settings.cap == 5
}

test "undo is refused if a rerating would keep any boat from its earlier rating" {
  var club = two_races()
  boat = name(each("Auk", "Tern"))
  club.apply(:rerate(boat, each(920_005, 950_000)))
  earlier = copy club
  expect club.apply(:undo_race(name("two"))) fails Refusal.rerated_since(name("two"), boat)
  expect club == earlier
}

test "undo keeps a rerating that came before the race, or that gave the earlier rating back" {
  var club = rerated_twice()
  club.apply(:rerate(name("Tern"), 1_100_000))
  club.apply(:undo_race(name("two")))
  expect club.rating("auk") == 950_000 and club.rating("tern") == 1_100_000
  expect club.reratings.of("tern").map(rerating => rerating.races_before) == [1, 1]
  expect club.apply(:undo_race(name("one"))) fails Refusal.rerated_since(name("one"), name("Auk"))
}
