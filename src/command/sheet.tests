import ./complaints

fn read(text: Str, start: Count = 0) -> List<(Text, Finish)> {
  parse(text, start).map(line => (line.boat.text, line.finish))
}

fn complaint(text: Str, start: Count = 0) -> Text {
  _ = parse(text, start) catch bad { return complaints.of_sheet(bad) }
  "accepted"
}

test "a sheet may be typed, or saved from a spreadsheet" {
  expect read("\u{feff}Auk, 1:00:01\r\n\r\n,\r\n\"Oh, Buoy\",dnf")
    == [("Auk", :finished(3601)), ("Oh, Buoy", :did_not_finish)]
}

test "clock times are counted from the start, even past midnight" {
  expect read("Auk,24:10:00", start: 23 * 3600) == [("Auk", :finished(4200))]
  expect complaint(each("Auk,0:10:00", "Auk,23:00:00"), start: 23 * 3600)
    == "line 1: the finish has to be after the start"
}

test "a mistake is reported with its line" {
  expect complaint("Auk,1:00:00\n\nTern,1:00") == "line 3: expected a time as H:MM:SS, or DNF"
  expect complaint(each("Auk 1:00:00", "Auk,1:00:00,2"))
    == "line 1: expected a boat, a comma and a time"
  expect complaint(",1:00:00") == "line 1: a name can't be blank, or hold control characters"
  expect complaint("Auk,0:00:00") == "line 1: the finish has to be after the start"
  expect complaint("\"Auk,1:00:00") == "a quote isn't closed, on line 1"
  expect complaint(each("", "\n \n")) == "there are no results on the sheet"
}

test "every line of a sheet is read, in order" (finishes: List<Finish>, start: u16) {
  var text = "first,DNF", expected: List<(Text, Finish)> = [("first", :did_not_finish)]
  for round in 0..each(1, 100) {
    for at, finish in finishes {
      boat = "boat {round}.{at}"
      time = match finish {
        :finished(elapsed) => times.format(elapsed.checked_add(start) else continue)
        :did_not_finish => "DNF"
      }

      text.add("\n{boat},{time}")
      expected.push((boat, finish))
    }
  }

  expect read(text, start) == expected
}

test "any text is read or refused" (text: Text, start: Count) { _ = complaint(text, start) }

test "only an amendment's sheet takes OFF, in either case" {
  text = "Auk,OFF\nTern, off \nGull,dnf\nSkua,19:00:00"
  expected: List<Finish?> = [none, none, Finish.did_not_finish, Finish.finished(3600)]
  expect parse_amendments(text, 18 * 3600).map(amendment => amendment.finish) == expected
  expect complaint(text) == "line 1: expected a time as H:MM:SS, or DNF"
}

test "any text is read as an amendment or refused" (text: Text, start: Count) {
  _ = parse_amendments(text, start) catch _ {}
}
