#!/bin/sh
# Runs the built program, $PROGRAM, in an empty folder: a large fleet's seasons, kills and damage.
set -eu

boats=200
races=300

fail() { echo "$1"; exit 1; }

# Prints a sheet in which each boat has its own pace, some luck, and now and then no finish.
sheet() {
  awk -v boats="$boats" -v seed="$1" 'BEGIN {
    srand(seed)
    for (boat = 1; boat <= boats; boat++) {
      time = int(3300 + 3 * boat + 120 * rand())
      if (rand() < 0.05) printf "b%d,DNF\n", boat
      else printf "b%d,%d:%02d:%02d\n", boat, time / 3600, time / 60 % 60, time % 60
    }
  }'
}

"$PROGRAM" init > out
for boat in $(seq "$boats"); do "$PROGRAM" add "b$boat" 1000000 > out; done
for race in $(seq "$races"); do
  sheet "$race" | "$PROGRAM" race "r$race" > out
  if [ "$race" = 150 ]; then "$PROGRAM" history b1 > halfway; fi
done

# The fastest boat takes about 3360 s and the slowest 3960 s, so their ratings end up near 1.18 to 1.
"$PROGRAM" ratings > before
awk '$1 == "b1" { fast = $2 } $1 == "b200" { slow = $2 }
  END { exit !(fast / slow > 1.14 && fast / slow < 1.22) }' before || fail "the ratings aren't fair"

sheet 0 > sheet.csv
"$PROGRAM" race last sheet.csv > out
"$PROGRAM" ratings > after
if cmp -s before after; then fail "the race moved no rating"; fi
"$PROGRAM" undo last > out

# Read-only media can't be synced, and a report doesn't mind. It does mind a failing disk.
if strace -o trace true 2> err; then
  ratings_with() { strace -f -o trace -e "inject=fsync:error=$1" "$PROGRAM" ratings > out 2> err; }
  for error in EINVAL EROFS; do
    ratings_with "$error" || fail "ratings exited with $? after $error"
    cmp out before
    # A development build's runtime notes the failed calls itself.
    if grep -Ev '^Disk\.(sync_yielding|close) failed: ' err; then fail "ratings complained"; fi
  done
  code=0
  ratings_with EIO || code=$?
  [ "$code" = 3 ] || fail "ratings exited with $code after EIO"
else
  echo "strace doesn't work here, so only the simulated disk tries read-only media"
fi

# A warning that can't be written changes nothing else.
printf 'b1,1:00:00\nb2,55:00:00\n' > wild.csv
"$PROGRAM" race wild wild.csv > warned 2> err
grep -q warning err
"$PROGRAM" undo wild > out
"$PROGRAM" race wild wild.csv > out 2> /dev/full
cmp out warned
"$PROGRAM" undo wild > out

# However early the kill comes, entering the race again leaves it counted exactly once.
for delay in $(seq 0 4 80); do
  "$PROGRAM" race last sheet.csv > out &
  sleep "$(printf '0.%03d' "$delay")"
  kill -9 $! 2> err || true
  wait $! 2> err || true
  "$PROGRAM" ratings > now
  cmp -s now before || cmp -s now after || fail "a kill after $delay ms left part of a race"
  "$PROGRAM" race last sheet.csv > out 2> err || grep -q 'already been entered' err
  "$PROGRAM" ratings | cmp - after
  "$PROGRAM" undo last > out
  "$PROGRAM" ratings | cmp - before
done

# A correction of the first race is one large record, and a kill leaves all of it or none.
sheet 1 > right.csv
sheet 2 > wrong.csv
"$PROGRAM" amend r1 wrong.csv > out
grep -qx "Later races scored again: $((races - 1))" out
"$PROGRAM" history b1 > amended
"$PROGRAM" amend r1 right.csv > out
"$PROGRAM" ratings | cmp - before
"$PROGRAM" history b1 > right
if cmp -s right amended; then fail "the amendment changed no history"; fi
cp -R data sound
for delay in $(seq 0 15 300); do
  rm -r data
  cp -R sound data
  "$PROGRAM" amend r1 wrong.csv > out &
  sleep "$(printf '0.%03d' "$delay")"
  kill -9 $! 2> err || true
  wait $! 2> err || true
  "$PROGRAM" history b1 > now
  cmp -s now right || cmp -s now amended || fail "a kill after $delay ms left part of a correction"
  "$PROGRAM" amend r1 wrong.csv > out
  "$PROGRAM" history b1 | cmp - amended
done

# A log that's cut in race 151 is refused until its count is removed, and then has 150 races.
cp -R data cut
log=$(ls -S cut/club.[01] | head -n 1)
truncate -s "$(grep -abo r151 "$log" | head -n 1 | cut -d: -f1)" "$log"
code=0
"$PROGRAM" -d cut races > out 2> err || code=$?
[ "$code" = 3 ] || fail "races exited with $code on a cut log"
grep -q 'remove cut/club.count' err
rm cut/club.count
"$PROGRAM" -d cut history b1 2> err | cmp - halfway
"$PROGRAM" -d cut race r151 sheet.csv > out
[ ! -e cut/club.mending ] || fail "salvaging left its scratch folder behind"

# Damage in the middle of the log is reported, and never read as a shorter history.
for log in data/club.0 data/club.1; do
  if [ "$(wc -c < "$log")" -gt 200000 ]; then
    printf 'damage' | dd of="$log" bs=1 seek=100000 conv=notrunc 2> err
  fi
done
for count in kept removed; do
  if [ "$count" = removed ]; then rm data/club.count; fi
  for command in "ratings" "race again sheet.csv"; do
    code=0
    "$PROGRAM" $command > out 2> err || code=$?
    [ "$code" = 3 ] || fail "$command exited with $code on a damaged log, with its count $count"
  done
done
