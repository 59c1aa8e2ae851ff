// Reads a results sheet, which is CSV with a boat and then its time, or DNF, on each line.
import csv
import unicode
import rating/arithmetic { Count, Seconds }
import rating/corrections { Amendment }
import rating/record { Finish, Name }
import rating/scoring { Line }
import ./times

internal data BadSheet { message: Text }

// `start` is taken from each time. It's 0 if they're elapsed times already.
internal fn parse(text: Str, start: Count) -> List<Line> {
  parse_rows(text, (boat, result) => Line { boat, finish: parse_finish(result, start) })
}

// Reads a sheet on which a boat may also be OFF.
internal fn parse_amendments(text: Str, start: Count) -> List<Amendment> {
  parse_rows(text, (boat, result) => {
    if result.equals_no_case_ascii("OFF") { return Amendment { boat, finish: none } }
    finish = parse_finish(result, start) catch :bad_time { fail Mistake.bad_change }
    Amendment { boat, finish }
  })
}

fn parse_rows<T: Owned>(text: Str, read_result: fn(Name, Str) -> T fails Mistake) -> List<T> {
  var reader = csv.reader(text, ','), lines = List<T>()
  while reader.next() catch e { fail BadSheet { message: "{e}" } } {
    if reader.row.all(cell => cell.is_blank()) { continue }
    line = parse_row(reader.row, read_result) catch mistake {
      fail BadSheet { message: "line {reader.line}: {mistake.message}" }
    }

    lines.push(line)
  }

  if lines.is_empty() {
    fail BadSheet { message: "there are no results on the sheet" }
  }

  lines
}

table Mistake  | message: Str {
  wrong_cells  | "expected a boat, a comma and a time"
  bad_name     | "a name can't be blank, or hold control characters"
  bad_time     | "expected a time as H:MM:SS, or DNF"
  bad_change   | "expected a time as H:MM:SS, DNF or OFF"
  before_start | "the finish has to be after the start"
}

fn parse_row<T: Owned>(cells: [Text], read_result: fn(Name, Str) -> T fails Mistake) -> T {
  [name, time] = cells else fail Mistake.wrong_cells
  boat = Name.of(name) else fail Mistake.bad_name
  read_result(boat, unicode.trim(time))
}

fn parse_finish(text: Str, start: Count) -> Finish {
  if text.equals_no_case_ascii("DNF") { return :did_not_finish }
  time = times.parse(text) else fail Mistake.bad_time
  :finished(Seconds.of(time - start) else fail Mistake.before_start)
}
