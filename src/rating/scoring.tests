import ./club { Club }
import ./record { Boat, Settings, default_settings, name }

const boats: List<Text> = ["a", "b", "c", "d", "e"]

fn fleet(settings: Settings = default_settings) -> Club {
  var state = Club.new()
  state.apply(:configure(settings))
  for boat in boats {
    state.apply(:add_boat(Boat { name: name(boat), first_rating: 1_000_000 }))
  }

  state
}

// Races the first few boats. A time of 0 stands for not finishing.
fn sail(edit state: Club, times: [Int]) -> Race {
  var sheet = List<Line>()
  for at, time in times {
    finish: Finish = if time >= 1 { :finished(time) } else { :did_not_finish }
    sheet.push(Line { boat: name(boats[at]), finish })
  }

  race = score(state.standing(), name("race {state.races.size}"), sheet)
  state.apply(:add_race(race))
  race
}

fn ratings(state: Club) -> List<Int> { boats.filter_map(boat => state.rating(boat)) }

test "a rating waits for enough ratios to trim, and then moves by their mean" {
  var state = fleet()
  expect sail(edit state, [4000, 4040, 4040]).entries["a"].ratio == 1_010_000
  expect sail(edit state, [4000, 4060, 4060]).entries["a"].mean is none
  expect state.rating("a") == 1_000_000
  expect sail(edit state, [4000, 4020, 4020]).entries["a"] == Entry {
    finish: :finished(4000),
    ratio: 1_005_000,
    mean: 1_010_000,
    before: 1_000_000,
    after: 1_010_000,
  }
}

test "a broken mast moves nobody's rating, then or later" {
  var state = fleet()
  broken_in = each(0..6)
  for round in 0..12 {
    _ = sail(edit state, [if round == broken_in { 20_000 } else { 3600 }, 3600, 3600, 3600, 3600])
    expect ratings(state).all(rating => rating == 1_000_000)
  }
}

test "a steady boat climbs by the cap to its fair rating, and stays there" {
  var state = fleet()
  var climb = List<Int>()
  for _ in 0..40 {
    climb.push(sail(edit state, [4000, 4200, 4200, 4200, 4200]).entries["a"].after)
  }

  expect climb[..5] == [1_000_000, 1_000_000, 1_020_000, 1_040_000, 1_050_000]
  expect climb[5..].all(rating => rating == 1_050_000)
}

test "a boat that didn't finish keeps its rating, even while it's climbing" {
  var state = fleet()
  for _ in 0..3 { _ = sail(edit state, [3000, 4200, 4200]) }
  expect sail(edit state, [0, 4200, 4200]).entries["a"] == Entry {
    finish: :did_not_finish,
    ratio: none,
    mean: none,
    before: 1_020_000,
    after: 1_020_000,
  }
}

test "only the latest ratios count, and a race without one takes no place among them" {
  var state = fleet(Settings { cap: 0, window: 2, trim: 0 })
  _ = sail(edit state, [1000, 9000, 9000])
  _ = sail(edit state, [1000, 1100, 1100])
  _ = sail(edit state, [0, 1100, 1100])
  _ = sail(edit state, [1000])
  expect sail(edit state, [1000, 1300, 1300]).entries["a"].mean == 1_200_000
}

test "a lone finisher has no fleet to be compared with" {
  var state = fleet(Settings { cap: 20_000, window: 1, trim: 0 })
  race = sail(edit state, [each(0, 3600), 0, 0])
  expect race.fleet_time is none and race.entries["a"].ratio is none
}

test "a sheet with a stranger, a repeat or an impossible time is refused" {
  state = fleet()
  a = Line { boat: name("a"), finish: :finished(3600) }
  stranger = Line { boat: name("z"), finish: each(Finish.did_not_finish, Finish.finished(3600)) }
  expect score(state.standing(), name("x"), [a, stranger]) fails Refusal.unknown_boat(_)
  expect score(state.standing(), name("x"), [a, Line { ..a, boat: name("A") }]) fails ListedTwice {
    ..,
  }

  expect score(state.standing(), name("x"), [
    Line { ..a, finish: :finished(1 << 60) },
  ]) fails Overflow {}
}

test "a long window and a deep trim are used in full" {
  var state = fleet(Settings { cap: 0, window: 11, trim: 4 })
  for lead in [900, 1, 2, 3, 4, 10, 20, 60, 100, 200, 300] {
    _ = sail(edit state, [1000, 1000 + lead, 1000 + lead])
  }

  // The 900 has left the window. That leaves 10, 20 and 60 once four are dropped from each end.
  expect sail(edit state, [1000, 1400, 1400]).entries["a"].mean == 1_030_000
}

test "a rerated boat's window starts afresh, even at the same rating, and the others' go on" {
  var state = fleet(Settings { cap: 0, window: 9, trim: 1 })
  for _ in 0..4 { _ = sail(edit state, [1000, 2000, 2000]) }
  state.apply(:rerate(name("a"), 1_000_000))
  for time in [1010, 1030] {
    race = sail(edit state, [1000, time, time])
    expect race.entries["a"].mean is none and race.entries["b"].mean == 1_000_000
  }

  expect sail(edit state, [1000, 1020, 1020]).entries["a"].mean == 1_020_000
}
