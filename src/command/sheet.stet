// Reads a results sheet, which is CSV with a boat and then its time, or DNF, on each line.
import csv
import io
import unicode
import rating/arithmetic { Count, Seconds }
import rating/corrections { Amendment }
import rating/record { Finish, Name }
import rating/scoring { Line }
import ./times

internal type BadSheet =
  | unreadable(io.Error)
  | not_utf8
  | not_csv(reason: Text)
  | bad_line(number: Int, Mistake)
  | empty

internal type Mistake = wrong_cells | bad_name | bad_time | bad_change | before_start

// Reads standard input if there's no file.
internal fn read_text(file: Path?) -> Text {
  contents = io.reader_or_stdin(file).read_all() catch e { fail BadSheet.unreadable(e) }
  contents.into_text() else fail BadSheet.not_utf8
}

// `start` is taken from each time. It's 0 if they're elapsed times already.
internal fn parse(text: Str, start: Count) -> List<Line> {
  parse_rows(text, (boat, result) => Line { boat, finish: parse_finish(result, start) })
}

// Reads a sheet on which a boat may also be OFF.
internal fn parse_amendments(text: Str, start: Count) -> List<Amendment> {
  parse_rows(text, (boat, result) => {
    if result.equals_no_case_ascii("OFF") { return Amendment { boat, finish: none } }
    finish = parse_finish(result, start) catch :bad_time { fail Mistake.bad_change }
    Amendment { boat, finish }
  })
}

fn parse_rows<T: Owned>(text: Str, read_result: fn(Name, Str) -> T fails Mistake) -> List<T> {
  var reader = csv.reader(text, ','), lines = List<T>()
  while reader.next() catch e { fail BadSheet.not_csv("{e}") } {
    if reader.row.all(cell => cell.is_blank()) { continue }
    line = parse_row(reader.row, read_result) catch mistake {
      fail BadSheet.bad_line(reader.line, mistake)
    }

    lines.push(line)
  }

  if lines.is_empty() { fail BadSheet.empty }
  lines
}

fn parse_row<T: Owned>(cells: [Text], read_result: fn(Name, Str) -> T fails Mistake) -> T {
  [name, time] = cells else fail Mistake.wrong_cells
  boat = Name.of(name) else fail Mistake.bad_name
  read_result(boat, unicode.trim(time))
}

fn parse_finish(text: Str, start: Count) -> Finish {
  if text.equals_no_case_ascii("DNF") { return :did_not_finish }
  time = times.parse(text) else fail Mistake.bad_time
  :finished(Seconds.of(time - start) else fail Mistake.before_start)
}
