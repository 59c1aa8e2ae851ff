// A plain model, which shares no code with the program. It keeps only the reratings, and the sheets
// as they should have been, and works out the ratings from the first race on.
import ../main { warning }

type ModelBoat { rating: Int, past: List<(Int, Int)> = [] }  // Each ratio, with its rating then.
pub data ModelRules { cap: Int = 20_000, trim: Int = 1, window: Int = 5 }

pub type Outing = absent | retired | near(u8) | far(u16)
pub data ModelRace { name: Text, rules: ModelRules, sheet: List<(Int, Outing)> }  // By boat number.
pub type Event = raced(ModelRace) | rerated(boat: Int, rating: Int)

pub fn seconds_of(outing: Outing) -> Int? {
  match outing {
    :near(extra) => 3600 + Int(extra)
    :far(extra) => 1 + Int(extra)
    :absent | :retired => none
  }
}

fn nearest(dividend: i128, divisor: i128) -> Int {
  Int(dividend / divisor) + if 2 * (dividend % divisor) >= divisor { 1 } else { 0 }
}

fn mean_without_extremes(take values: List<Int>, trim: Int) -> Int {
  for _ in 0..trim {
    _ = values.remove(values.find_min_by(value => value) else panic("there are enough"))
    _ = values.remove(values.find_max_by(value => value) else panic("there are enough"))
  }

  nearest(values.sum(), values.size)
}

fn model_race(
  take fleet: List<ModelBoat>,
  outings: [Outing],
  rules: ModelRules,
) -> List<ModelBoat> {
  var corrected = List<Int>()
  for at, boat in fleet {
    if seconds_of(outings[at]) is some(seconds) { corrected.push(seconds * boat.rating) }
  }

  if corrected.size < 2 { return fleet }
  median = mean_without_extremes(corrected, (corrected.size - 1) / 2)
  for at in 0..fleet.size {
    seconds = seconds_of(outings[at]) else continue
    rating = fleet[at].rating
    fleet[at].past.push((nearest(i128(median) * 1_000_000, seconds * rating), rating))
    recent = fleet[at].past.last_items(rules.window)
      .map(((ratio, then)) => nearest(i128(ratio) * then, rating))
    if recent.size <= 2 * rules.trim { continue }
    wanted = nearest(i128(rating) * mean_without_extremes(recent, rules.trim), 1_000_000)
    fleet[at].rating = max(min(wanted, rating + rules.cap), max(rating - rules.cap, 1))
  }

  fleet
}

pub const model_ratings = [950_000, 1_000_000, 1_000_000, 1_020_000]

pub fn ratings_after(events: [Event]) -> List<Int> {
  var fleet = model_ratings.map(rating => ModelBoat { rating })
  for event in events {
    match event {
      :raced(race) => {
        var outings = List.filled(fleet.size, Outing.absent)
        for (boat, outing) in race.sheet { outings[boat] = outing }
        fleet = model_race(fleet, outings, race.rules)
      }
      :rerated(boat, rating) => fleet[boat] = ModelBoat { rating }
    }
  }

  fleet.map(boat => boat.rating)
}

// What `race` or `amend` says on standard error, of a sheet that comes after those events.
pub fn model_warning(earlier: [Event], sheet: [(Int, Outing)]) -> Text {
  ratings = ratings_after(earlier)
  var first: (Int, Int)? = none, last: (Int, Int)? = none  // A boat, and its corrected time.
  for (boat, outing) in sheet {
    time = (seconds_of(outing) else continue) * ratings[boat]
    if first is not some(best) or time < best.1 { first = (boat, time) }
    if last is not some(worst) or time >= worst.1 { last = (boat, time) }
  }

  if first is some(best) and last is some(worst) and worst.1 > 3 * best.1 {
    warning("b{best.0}", "b{worst.0}")
  } else {
    ""
  }
}
