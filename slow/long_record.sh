#!/bin/sh
# Corrects the first of 3,000 races of 50 boats, with 1,000 reratings among them, and compares the
# outcome with a club whose sheets were right all along. Entering them takes minutes. Run it in an
# empty folder, with PROGRAM set.
set -eu

boats=50
races=3000

sheet() {
  awk -v boats="$boats" -v seed="$1" 'BEGIN {
    srand(seed)
    for (boat = 1; boat <= boats; boat++) {
      time = int(3300 + 9 * boat + 120 * rand())
      if (rand() < 0.05) printf "b%d,DNF\n", boat
      else printf "b%d,%d:%02d:%02d\n", boat, time / 3600, time / 60 % 60, time % 60
    }
  }'
}

# Fills the folder $1. The first race has the sheet $2, and the race numbered $3 is left out.
enter() {
  "$PROGRAM" -d "$1" init
  for boat in $(seq "$boats"); do "$PROGRAM" -d "$1" add "b$boat" 1000000; done
  sheet "$2" | "$PROGRAM" -d "$1" race r1
  for race in $(seq 2 "$races"); do
    if [ $((race % 400)) = 0 ]; then
      "$PROGRAM" -d "$1" settings --cap "$race" --window $((5 + race / 400)) --trim $((race % 3))
    fi
    if [ "$race" != "$3" ]; then sheet "$race" | "$PROGRAM" -d "$1" race "r$race"; fi
    if [ $((race % 3)) = 2 ]; then
      "$PROGRAM" -d "$1" rerate "b$((1 + race % (boats / 2)))" $((950000 + 30 * race))
    fi
  done
}

reports() {
  for report in settings ratings races "results r1" "results r$races"; do
    "$PROGRAM" -d "$1" $report
  done
  for boat in $(seq "$boats"); do "$PROGRAM" -d "$1" history "b$boat"; done
}

enter right 1 2 > /dev/null &
enter wrong 9999 none > /dev/null
wait $!

sheet 1 | timeout 10 "$PROGRAM" -d wrong amend r1 > out
grep -qx "Later races scored again: $((races - 1))" out
timeout 10 "$PROGRAM" -d wrong strike r2 > out
grep -qx "Later races scored again: $((races - 2))" out

reports right > expected
reports wrong | cmp - expected
