// Times as H:MM:SS. The hours can go past 23, for a passage race.
import rating/arithmetic { Count, Microseconds }

// Returns the seconds. All three parts are needed, since 1:05 could mean an hour or a minute.
internal fn parse(text: Str) -> Count? {
  [hours, minutes, seconds] = text.split(':').list() else return none
  whole_hours = try (try hours.parse_digits(10)).checked_mul(3600)
  whole_hours.checked_add(60 * try below_sixty(minutes) + try below_sixty(seconds))
}

fn below_sixty(digits: Str) -> Count? {
  number = try digits.parse_digits(10)
  if digits.size == 2 and number < 60 { number } else { none }
}

internal fn format(seconds: Count) -> Text {
  "{seconds / 3600}:{(seconds / 60 % 60).zero_pad(2)}:{(seconds % 60).zero_pad(2)}"
}

internal fn format_to_nearest_second(time: Microseconds) -> Text {
  format(Int((i128(time) + 500_000) / 1_000_000))
}

test "a time reads back as it's written" (seconds: Count) {
  expect parse(format(seconds)) == seconds
}

test "times" {
  expect parse("1:02:03") == 3723
  expect parse(each("", "1:05", "1:2:03", "1:60:00", "1:00:60", "-1:00:00", "1:00:00:00")) is none
  expect parse("9223372036854775807:00:00") is none
  expect format_to_nearest_second(59_499_999) == "0:00:59"
  expect format_to_nearest_second(59_500_000) == "0:01:00"
}
