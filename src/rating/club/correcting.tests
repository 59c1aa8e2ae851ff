import ../record { name }

fn correction(title: Str, is_struck: Bool, rescored: [Change]) -> Change {
  races = rescored.filter_map(change => if change is :add_race(added) { copy added } else { none })
  :correct(Correction { race: name(title), is_struck, rescored: races })
}

test "a correction replaces a race and those after it, and undo goes back to the new ratings" {
  var club = two_races()
  rescored = [race("one", 900_000, 880_000), race("two", 880_000, 879_995)]
  club.apply(correction("ONE", false, rescored))
  expect club.rating("auk") == 879_995 and club.settings.cap == 100
  club.apply(:undo_race(name("two")))
  expect club.rating("auk") == 880_000
}

test "a struck race frees its name, and its boats" {
  var club = two_races()
  club.apply(correction("one", true, [race("two", 900_000, 900_005)]))
  expect club.rating("auk") == 900_005
  expect club.apply(correction("one", true, [])) fails :unknown_race(_)

  club.apply(race("one", 900_005, 900_105))
  club.apply(correction("one", true, []))
  club.apply(correction("two", true, []))
  club.apply(:remove_boat(name("Auk")))
}

test "a correction that breaks a rule in any race is refused, and changes nothing" {
  var club = two_races()
  one = race("one", 900_000, 910_000)
  wrong = each(
    correction("one", false, [race("one", 900_000, 920_001), race("two", 920_001, 920_001)]),
    correction("one", false, [one, race("two", 910_000, 910_006)]),
    correction("one", false, [one, race("two", 920_000, 920_005)]),
    correction("one", false, [one, race("two", 910_000, 910_001, :did_not_finish)]),
    correction("one", false, [one, race("one", 910_000, 910_000)]),
    correction("one", false, [one]),
    correction("one", true, [one]),
    correction("one", true, [race("two", 900_000, 900_006)]),
    correction("one", true, []),
  )
  expect club.apply(wrong) fails :breaks_the_rules(_)
  expect club == two_races()
}

test "a race after a rerating still starts from it when an earlier race is corrected" {
  var club = rerated_twice()
  is_struck = each(false, true)
  one: List<Change> = if is_struck { [] } else { [race("one", 900_000, 880_000)] }
  for before in [880_000, 900_000] {
    wrong = correction("one", is_struck, one + [race("two", before, before)])
    expect club.apply(wrong) fails :breaks_the_rules(_)
    expect club == rerated_twice()
  }

  club.apply(correction("one", is_struck, one + [race("two", 950_000, 955_000)]))
  expect club.rating("auk") == 955_000 and club.rating("tern") == 1_000_000
}

test "reratings outlast the races on both sides of them" {
  var club = rerated_twice()
  club.apply(correction("two", true, []))
  club.apply(correction("one", true, []))
  expect club.rating("auk") == 950_000 and club.rating("tern") == 1_000_000
  club.apply(race("one", 950_000, 940_000))
  expect club.rating("auk") == 940_000
}
