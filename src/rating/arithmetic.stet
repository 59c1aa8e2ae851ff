// The arithmetic of handicaps, all in integers. Every division rounds to the nearest, halves up.
pub module
must only panic explicitly

// A rating or a ratio of exactly 1, in parts per million.
pub const unity = 1_000_000

// What a boat's elapsed time is multiplied by, in parts per million. A faster boat has a higher
// one.
pub type Rating = Int where it >= 1, "has to be at least 1"

// The fleet's corrected time over a boat's, in parts per million. Above unity, the boat beat the
// fleet.
pub type Ratio = Int where it >= 0

// The most that one race may add to a rating or take from it, in parts per million.
pub type Cap = Int where it >= 0, "can't be negative"

pub type Count = Int where it >= 0, "can't be negative"
pub type Seconds = Int where it >= 1

// Seconds times parts per million are microseconds, so a corrected time is never rounded.
pub type Microseconds = Int where it >= 1

// A result doesn't fit in 64 bits, which takes a time or a rating that no real boat has.
pub data Overflow {}

// Says that `quotient` is `dividend / divisor` to the nearest integer, with a half rounded up.
pub spec fn is_rounded(quotient: Int, dividend: Int, divisor: Int) -> Bool {
  -divisor < 2 * (quotient * divisor - dividend) <= divisor
}

// The one quotient that `is_rounded` allows, however large. It's 0 if there's no such division.
pub spec fn nearest(dividend: Int, divisor: Int) -> Int {
  claim result >= 0
  claim if dividend >= 0 and divisor >= 1 { is_rounded(result, dividend, divisor) }

  if dividend < 0 or divisor < 1 { 0 } else { (2 * dividend + divisor) / (2 * divisor) }
}

pub spec fn fits(number: Int) -> Bool { number <= Int.max_value() }

pub fn corrected_time(elapsed: Seconds, rating: Rating) -> Microseconds fails Overflow {
  claim fails == (elapsed * rating > Int.max_value())
  claim if succeeds { result == elapsed * rating }

  elapsed.checked_mul(rating) else fail Overflow {}
}

// Sorts by insertion, since std's sort can't take the unlimited numbers of a proof.
pub spec fn in_order(values: [Int]) -> [Int] {
  opaque

  claim result.size == values.size and is_permutation(result, values)
  claim every at in 1..result.size { result[at - 1] <= result[at] }

  last = values.last() else return []
  others = in_order(values[..values.size - 1])
  place = others.find_where(value => value > last) else others.size
  others[..place] + [last] + others[place..]
}

// The average of all but the `trim` lowest and the `trim` highest values, or 0 if there are too
// few.
pub spec fn trimmed(values: [Int], trim: Int) -> Int {
  if trim < 0 or values.size <= 2 * trim { return 0 }
  nearest(in_order(values)[trim..values.size - trim].sum(), values.size - 2 * trim)
}

// Says whether any of `size` values are left once `trim` are dropped from each end. It subtracts,
// since `2 * trim` could overflow in code, though not in a claim.
pub fn outlasts_trim(size: Count, trim: Count) -> Bool {
  claim result == (size > 2 * trim)

  size - trim > trim
}

// Drops the `trim` lowest and the `trim` highest values, and averages the rest. Returns none if
// that would leave nothing.
pub fn trimmed_mean(values: [Ratio], trim: Count) -> Ratio? {
  claim (result is none) == (values.size <= 2 * trim)
  claim if result is some(mean) { mean == trimmed(values, trim) }

  // This says the same with std's sort, so it would catch a slip in `trimmed`.
  claim if result is some(mean) {
    is_rounded(mean, values.sorted()[trim..values.size - trim].sum(), values.size - 2 * trim)
  }

  // However wild `trim` of the values are, the mean stays within the range of the others.
  claim if result is some(mean) {
    values.count(value => value <= mean) > trim and values.count(value => value >= mean) > trim
  }

  if not outlasts_trim(values.size, trim) { return none }
  ordered = values.sorted()
  kept = ordered[trim..values.size - trim]
  total = kept.sum(value => i128(value))
  mean = Int((2 * total + kept.size) / (2 * kept.size))

  prove ordered == in_order(values) by {
    permutation_sorted(ordered, in_order(values), (a, b) => a < b)
  }

  // The mean lies between the first and last values kept, and `trim` more lie beyond each of those.
  proof sum_bounds(kept, value => value, kept[0], kept[kept.size - 1])
  prove kept[0] <= mean <= kept[kept.size - 1]
  proof counts_a_run(ordered, 0, trim + 1, value => value <= mean)
  proof counts_a_run(ordered, values.size - trim - 1, values.size, value => value >= mean)
  mean
}

proof fn counts_a_run(values: [Int], start: Int, end: Int, passes: fn(Int) -> Bool) {
  require 0 <= start <= end <= values.size, every at in start..end { passes(values[at]) }
  claim values.count(passes) >= end - start

  count_join(values[..start], values[start..end], passes)
  count_join(values[..end], values[end..], passes)
}

// The middle value, or halfway between the two middle ones.
pub spec fn median(values: [Int]) -> Int {
  ordered = in_order(values)
  middle = values.size / 2
  if values.is_empty() { return 0 }
  if values.size % 2 == 1 { return ordered[middle] }
  nearest(ordered[middle - 1] + ordered[middle], 2)
}

// The fleet's time is the median, so that one boat's disaster doesn't flatter all the others. A
// lone finisher has no fleet to be compared with.
pub fn fleet_time(corrected_times: [Microseconds]) -> Microseconds? {
  claim (result is none) == (corrected_times.size < 2)
  claim if result is some(fleet) { fleet == median(corrected_times) }

  // Half of the boats or more were at least this fast, and half or more were at least this slow.
  claim if result is some(fleet) {
    2 * corrected_times.count(time => time <= fleet) >= corrected_times.size
      and 2 * corrected_times.count(time => time >= fleet) >= corrected_times.size
  }

  if corrected_times.size < 2 { return none }
  ordered = corrected_times.sorted()
  lower = ordered[(ordered.size - 1) / 2]
  upper = ordered[ordered.size / 2]
  fleet = Int((i128(lower) + upper + 1) / 2)

  prove ordered == in_order(corrected_times) by {
    permutation_sorted(ordered, in_order(corrected_times), (a, b) => a < b)
  }

  prove fleet == nearest(lower + upper, 2)
  proof counts_a_run(ordered, 0, (ordered.size + 1) / 2, time => time <= fleet)
  proof counts_a_run(ordered, ordered.size / 2, ordered.size, time => time >= fleet)
  fleet
}

pub fn ratio_to_fleet(fleet: Microseconds, corrected: Microseconds) -> Ratio fails Overflow {
  claim succeeds == fits(nearest(fleet * unity, corrected))
  claim if succeeds { result == nearest(fleet * unity, corrected) }

  scaled(fleet, unity, corrected)
}

// Returns the ratio that an earlier race would have given, had the boat been rated as it is now.
// Without this, a result that has already moved the rating would go on moving it.
pub fn restated(ratio: Ratio, rating_then: Rating, rating_now: Rating) -> Ratio fails Overflow {
  claim succeeds == fits(nearest(ratio * rating_then, rating_now))
  claim if succeeds { result == nearest(ratio * rating_then, rating_now) }

  scaled(ratio, rating_then, rating_now)
}

// The rating that's closest to `wanted`, of those that one race may lead to.
pub spec fn capped(wanted: Int, rating: Int, cap: Int) -> Int {
  lowest = max(rating - cap, 1)
  if wanted < lowest { lowest } else if wanted > rating + cap { rating + cap } else { wanted }
}

// Multiplies the rating by the mean ratio, or goes as far toward that as the cap allows.
pub fn adjusted(rating: Rating, mean: Ratio, cap: Cap) -> Rating fails Overflow {
  claim succeeds == fits(nearest(rating * mean, unity))
  claim if succeeds { result == capped(nearest(rating * mean, unity), rating, cap) }
  claim if succeeds { rating - cap <= result <= rating + cap }

  // Beating the fleet never eases a boat's handicap, and trailing it never makes it harder.
  claim if succeeds and mean >= unity { result >= rating }
  claim if succeeds and mean <= unity { result <= rating }

  // Short of its limits, the move is the whole product. This would catch a slip in `capped`.
  claim if succeeds and result > 1 and rating - cap < result < rating + cap {
    is_rounded(result, rating * mean, unity)
  }

  change = scaled(rating, mean, unity) - rating

  // A rating of 0 would correct every time to nothing.
  max(rating + change.clamp(-cap, cap), 1)
}

fn scaled(value: Count, numerator: Count, denominator: Int) -> Count {
  require denominator >= 1
  claim succeeds == fits(nearest(value * numerator, denominator))
  claim if succeeds { result == nearest(value * numerator, denominator) }

  value.mul_div(numerator, denominator, :half_up) else fail Overflow {}
}
