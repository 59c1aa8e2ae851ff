// Commands that run at the same time.
import server/scenarios { check_concurrent, remove_file, write_file }
import ../main { both_weeks, on_new_machine, race_night, two_weeks, whole_record, with_club }

test "only one of two clubs started at once is kept" with scenarios {
  on_new_machine(() => check_concurrent("init --cap 1", "init --cap 2", reads: ["settings"]))
}

test "a race entered beside another command acts as if one ran after the other" with scenarios {
  set_time_limit(120s)
  other = each(
    "race second sheet.csv",
    "race third sheet.csv",
    "undo first",
    "settings --cap 100",
    "ratings",
  )
  with_club(race_night, () => {
    if each(true, false) {
      check_concurrent("race second sheet.csv", other, reads: whole_record)
    } else {
      check_concurrent(other, "race second sheet.csv", reads: whole_record)
    }
  })
}

test "a correction beside another command acts as if one ran after the other" with scenarios {
  set_time_limit(120s)
  other = each("race 'Week 3' fix.csv", "strike 'Week 1'", "strike 'Week 2' --preview")
  with_club(two_weeks, () => {
    write_file("fix.csv", "Auk,1:05:00\nTern,0:56:00")
    check_concurrent("amend 'Week 1' fix.csv", other, reads: both_weeks)
  })
}

test "a rerating beside another command acts as if one ran after the other" with scenarios {
  set_time_limit(120s)
  other = each("race second sheet.csv", "undo first", "strike first", "rerate Auk 800000")
  with_club(race_night, () => check_concurrent("rerate Auk 950000", other, reads: whole_record))
}

test "reports that both have to recover the log take turns, with each other or with a race"
    with scenarios {
  set_time_limit(120s)
  other = each("races", "race second sheet.csv")
  with_club(race_night, () => {
    remove_file("data/club.count")
    check_concurrent("ratings", other, reads: whole_record)
  })
}
