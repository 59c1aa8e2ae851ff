// Takes the program and the plain model through the same generated steps, and compares them.
import server/scenarios { CommandResult, run_command }
import ../main { on_new_machine, output }
import ./model {
  Event, ModelRace, ModelRules, Outing, model_ratings, model_warning, ratings_after, seconds_of,
}

type Small = Int where 0 <= it <= 2
type Guess = Int where 1 <= it <= 2_000_000  // Any larger, and the model's own sums could overflow.

type Step =
  | race([Outing; 4])
  | series([Outing; 4], [Outing; 4], [Outing; 4])
  | undo
  | amend(which: u8, changes: [Outing?; 4], is_backward: Bool)  // An absent boat is OFF.
  | strike(which: u8)
  | rerate(which: u8, rating: Guess?)  // With none, it's the rating that the boat has.
  | rules(cap: u16, trim: Small, spare: Small)

// Returns one of the races, with its place among the events, or none if there aren't any.
fn pick_race(events: [Event], which: Int) -> (Int, ModelRace)? {
  var races = List<(Int, ModelRace)>()
  for at, event in events {
    if event is :raced(race) { races.push((at, race)) }
  }

  if races.is_empty() { none } else { races[which.floor_mod(races.size)] }
}

fn sheet_text(sheet: [(Int, Outing)]) -> Text {
  var text = ""
  for (boat, outing) in sheet {
    result = if seconds_of(outing) is some(time) {
      "{time / 3600}:{(time % 3600 / 60).zero_pad(2)}:{(time % 60).zero_pad(2)}"
    } else if outing is :retired {
      "DNF"
    } else {
      "OFF"
    }

    text.add("b{boat},{result}\n")
  }

  text
}

fn start_model_club(folder: Str) {
  _ = output("--data {folder} init")
  for at, rating in model_ratings { _ = output("--data {folder} add b{at} {rating}") }
}

fn set_rules(folder: Str, rules: ModelRules) {
  _ = output(
    "--data {folder} settings --cap {rules.cap} --trim {rules.trim} --window {rules.window}"
  )
}

// Enters the race in the program and in the model, unless nobody came. It takes the first name
// that's free, so the names of struck races are used again.
fn race_both(edit events: List<Event>, outings: [Outing], rules: ModelRules) {
  var sheet = List<(Int, Outing)>(), number = 0
  for boat, outing in outings {
    if outing is not :absent { sheet.push((boat, outing)) }
  }

  if sheet.is_empty() { return }
  while events.any(event => event is :raced(race) and race.name == "r{number}") { number += 1 }
  entered = run_command("race r{number}", input: sheet_text(sheet))
  expect entered.exit_code == 0 and entered.stderr == model_warning(events, sheet)
  events.push(:raced(ModelRace { name: "r{number}", rules, sheet }))
}

// Whatever stops an undo, the secretary is offered both ways on that need no sheet typed again.
fn refused_undo(race: Str) -> Text {
  refusal = run_command("undo {race}")
  expect refusal.exit_code == 1
  expect refusal.stderr.contains("use amend to mend its times, or strike to remove it for good")
  refusal.stderr
}

// An undo has to be of the latest race, and put every rating back, or else be refused.
fn undo_both(edit events: List<Event>) {
  (at, latest) = pick_race(events, -1) else return
  for event in events[..at] {
    if event is :raced(earlier) { _ = refused_undo(earlier.name) }
  }

  var left = copy events
  _ = left.remove(at)
  if ratings_after(left) == ratings_after(events[..at]) {
    _ = output("undo {latest.name}")
    events = left
  } else {
    expect refused_undo(latest.name).contains("entered again comes after the rerating")
  }
}

fn rerate_both(edit events: List<Event>, boat: Int, given: Int?) {
  was = ratings_after(events)[boat]
  rating = given else was
  expect output("rerate b{boat} {rating}") == "Rerated b{boat} from {was} to {rating}.\n"
  events.push(:rerated(boat, rating))
}

fn amend_both(edit race: ModelRace, earlier: [Event], changes: [Outing?], is_backward: Bool) {
  var lines = List<(Int, Outing)>(), sheet = copy race.sheet
  for boat, change in changes {
    if change is some(outing) { lines.push((boat, outing)) }
  }

  if is_backward { lines.reverse() }
  for line in lines {
    if sheet.find_where(had => had.0 == line.0) is some(at) {
      sheet[at] = line
    } else {
      sheet.push(line)
    }
  }

  sheet.retain(line => line.1 is not :absent)
  is_refused = lines.is_empty() or sheet.is_empty()
  amended = run_command("amend {race.name}", input: sheet_text(lines))
  expect amended.exit_code == if is_refused { 1 } else { 0 }
  if is_refused { return }
  expect amended.stderr == model_warning(earlier, sheet)
  race.sheet = sheet
}

// Takes the program and the model through the steps, and compares their ratings after each. Returns
// the races and reratings that are left.
fn follow(steps: [Step]) -> List<Event> {
  var events = List<Event>(), rules = ModelRules {}
  start_model_club("data")
  for step in steps {
    match step {
      :race(outings) => race_both(edit events, outings, rules)
      :series(a, b, c) => for outings in [a, b, c] { race_both(edit events, outings, rules) }
      :undo => undo_both(edit events)
      :amend(which, changes, is_backward) => if pick_race(events, which) is some((at, race)) {
        var amended = copy race
        amend_both(edit amended, events[..at], changes, is_backward)
        events[at] = :raced(amended)
      }
      :strike(which) => if pick_race(events, which) is some((at, struck)) {
        _ = events.remove(at)
        expect run_command("strike {struck.name}") is CommandResult { exit_code: 0, stderr: "", .. }
      }
      :rerate(which, rating) => rerate_both(edit events, Int(which) % model_ratings.size, rating)
      :rules(cap, trim, spare) => {
        rules = ModelRules { cap, trim, window: 2 * trim + 1 + spare }
        set_rules("data", rules)
      }
    }

    expect output("ratings").words().filter_map(word => word.to_int()) == ratings_after(events)
  }

  events
}

test "the printed ratings and warnings match a plain model" (steps: List<Step>) with scenarios {
  set_time_limit(120s)
  on_new_machine(() => { _ = follow(steps) })
}

// Every run starts with races under three sets of rules, so that a correction has some to cross.
fn opening() -> List<Step> {
  a: [Outing; 4] = [:near(0), :near(200), :near(200), :retired]
  b: [Outing; 4] = [:near(250), :absent, :near(10), :near(90)]
  [:series(a, b, a), :rules(3000, 0, 1), :race(b), :rules(9000, 1, 1), :race(a)]
}

test "a corrected record reads just like one whose sheets were right all along" (steps: List<Step>)
    with scenarios {
  set_time_limit(120s)
  on_new_machine(() => {
    events = follow(opening() + steps)
    start_model_club("right")
    for at, event in events {
      match event {
        :raced(race) => {
          set_rules("right", race.rules)
          expect run_command("--data right race {race.name}", input: sheet_text(race.sheet))
            == CommandResult {
              stdout: output("results {race.name}"),
              stderr: model_warning(events[..at], race.sheet),
            }
        }
        :rerated(boat, rating) => _ = output("--data right rerate b{boat} {rating}")
      }
    }

    for report in ["ratings", "races", "history b0", "history b1", "history b2", "history b3"] {
      expect output("--data right {report}") == output(report)
    }
  })
}
