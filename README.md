# Yacht Handicap Keeper

This program keeps the handicaps for a sailing club, so that boats of different designs can race
each other fairly. It's a command for the club's handicap secretary.

Every boat has a **rating**. Its elapsed time is multiplied by that to give its **corrected time**,
and the shortest corrected time wins, so a faster boat has a higher rating. Ratings are written in
parts per million: a boat rated 900000 has its time multiplied by 0.9.

After each race you enter the times, and the keeper compares each boat with the fleet and adjusts
its rating. One freak result doesn't swing a rating, and no race moves one by more than the club's
**cap**. You can put mistakes right afterward, and the record survives a crash.

## Running a race night
Build the program, and go to an empty folder. The examples on this page follow on from each other.

```sh
stet build -o tmp/handicap
PATH="$PWD/tmp:$PATH"
cd "$(mktemp -d)"
```

Start the club and add its boats. You only do this once. The club's record is kept in the folder
`./data`, unless you name another with `--data`.

```sh
handicap init --cap 20000 --window 5 --trim 1
handicap add Auk 900000
handicap add Tern 1100000
handicap add "Sea Mew" 1000000
```

For each race, write a **sheet**, which is a CSV file with no header. Each line has a boat and its
elapsed time, or DNF if it didn't finish. Leave off any boat that didn't start. Give each race a
name of its own. If you don't name a file, the sheet is read from standard input.

```sh
printf 'Auk,1:05:00\nTern,0:55:00\nSea Mew,DNF\n' > sheet.csv
handicap race "Week 1" sheet.csv
handicap race "Week 2" < sheet.csv
```

If you wrote down the clock time of each finish, say when the race started.

```sh
printf 'Auk,19:35:00\nTern,19:25:00\n' | handicap race "Week 3" --start 18:30:00
```

On these settings a rating first moves in a boat's third race, so that one prints:

```text
Week 3: fleet time 0:59:30
Boat  Elapsed  Corrected    Ratio     Mean   Before  Change    After
Auk   1:05:00    0:58:30  1017094  1017094   900000  +15385   915385
Tern  0:55:00    1:00:30   983471   983471  1100000  -18182  1081818
```

Auk has kept beating the fleet, so its rating goes up. You can then list the current ratings, one
boat's history, the races or one race's results.

```sh
handicap ratings
handicap history Auk
handicap races
handicap results "Week 3"
```

If a race's longest corrected time is more than three times its shortest, the sheet probably has a
mistake. `race` and `amend` then print a warning on standard error, even in a preview. It names the
first and last finishers, and changes nothing else. It only compares the boats with each other, so a
whole sheet of clock times that's entered without `--start` passes for a long race.

`settings` shows or changes the cap, window and trim. `remove` takes out a boat that has no races,
which is how to mend a mistyped name. `handicap --help` lists every command.

## Putting a mistake right
`undo` takes back the latest race, and puts every rating back as it was. For any race, `amend`
changes its results and `strike` removes it. An undone or struck race's name can be used again.

```sh
handicap undo "Week 3"
printf 'Auk,1:04:00\nSea Mew,OFF\n' > fix.csv
handicap amend "Week 1" fix.csv --preview
handicap amend "Week 1" fix.csv
handicap strike "Week 2"
```

An amendment's sheet lists only what changes. A time or DNF replaces the boat's result, or adds the
boat to the race, and OFF takes it out. `--start` applies only to the lines given.

Amending and striking are both called **corrections**. The amended race and all the later ones are
scored again, each with the cap, window and trim that it was entered under. Both commands say how
many later races that was, and list the boats whose current rating changed. The cap limits each
race, so a correction that reaches through several may move a rating further. With `--preview`, they
print the same and save nothing.

## Setting a rating by hand
If a boat changes, as with new sails, you can give it any new rating, whatever the cap.

```sh
handicap rerate Auk 950000
```

Later races adjust it from there, but its earlier results no longer count. So, like a new boat, it
keeps its rating until it has enough new ones. `history` shows each rerating as a `(rerated)` row. A
rerating can't be taken back, so if you make a mistake, rerate the boat again.

A rerating keeps its number and its place when races are amended or struck. `undo` has to put every
rating back, so it's refused if a rerating since the race would prevent that. Use `amend` to mend
the race's times, or `strike` to remove it for good. A race that's entered again comes after the
rerating.

## How a rating moves
Ratios and the cap are in parts per million too.

1. A boat's corrected time is its elapsed time × its rating.
2. Its **ratio** is the fleet's time ÷ its own corrected time. The fleet's time is the median of the
   finishers' corrected times, so that one broken mast doesn't move the other boats' ratios.
3. Its latest `window` ratios since it was last rerated are taken. Each is restated at its current
   rating, as ratio × rating then ÷ rating now, or one good result would be paid for again and
   again.
4. The `trim` highest and the `trim` lowest are dropped, and the rest are averaged to give its
   **mean**. Until it has more ratios than twice the trim, it has no mean and keeps its rating.
5. Its rating is multiplied by that mean, but moves by no more than `cap`. The cap is an amount and
   not a share, so 20000 lets 900000 move to anywhere from 880000 to 920000.

This method has two weaknesses:
- **Races with two finishers count,** and the median of two is their mean, so one boat's broken mast
  inflates the other's ratio. A steady boat that meets that twice within its window can gain the
  full cap for four races, on the default settings.
- **The fleet's ratings can drift together,** since nothing rescales them. Take ten equal boats on
  the default settings, with times that vary by 2%, and one finish in ten taking half as long again.
  In trials their ratings fell by 6% to 10% in 100 races, and by 21% to 26% in 300, and those
  figures aren't a limit. That's fair among the regulars, but not to a boat that joins at a
  published rating or returns after a long absence.

## Crashes and backups
After a crash, just repeat the last command. If it had been saved, it won't take effect twice,
though a repeated `rerate` leaves a second row in the history, with a change of 0.

To back up, copy the whole folder. **Make a backup, and restore one, only while no command is
running.** A record that an earlier version of the program wrote still opens, but a version that
lacks corrections or reratings can't open a record that has them.

The folder holds a **log** of every change, in the files club.0 and club.1. Beside it, club.count
says how many changes have been saved, so a log that has lost its end is refused as damaged. If you
have no backup, remove club.count to go on with what's left: wherever the log was cut, the club is
then as it stood after the last whole change. A copy that lacks club.count can't be checked in this
way, so see that it was copied. Damage in the middle of a log may still need a backup.

The exit code is 1 if the request is refused, 2 for a wrong command line, 3 if the record can't be
read or saved, and 4 if the command was carried out but its output was lost.

## What's proved, and what's only tested
In short, the arithmetic and the club's rules are proved, for any club, settings and sheet. Reading
what you type, printing the answers and surviving a crash are only tested.

### Proved
"Before" and "after" mean the order in which things were entered, since the record has no dates.

- **Scoring** gives exactly the figures in "How a rating moves", and those ratings take effect. Up
  to `trim` wild ratios can't pull a boat's mean outside the range of its others. A boat that didn't
  finish, or didn't race, keeps its rating.
- **The cap** that a race was entered under limits how far it moves a rating, even after
  corrections.
- **Undo** gives every boat exactly the rating that the record, as corrected, has for it before the
  race. It takes only the latest race, and refuses that only if a rerating stands in the way.
- **A correction** takes effect whole or not at all. Each race that's scored again is exactly what
  its right sheet would give, under its own settings, and earlier races stay as they are. A preview
  never adds to the log.
- **A rerating** gives the boat just the rating that was given, and changes no other rating or
  earlier result. It outlasts any undo or correction. Races before it don't count in that boat's
  later means, though they can still affect the fleet's time through the other boats' ratings.
- **Nothing else** moves a rating. No two races have the same name, and a boat that has a race stays
  in the club.
- **The check for wild times** flags a race just when one finisher's corrected time is more than
  three times another's.
- **Saving** only logs a new change if the club, as just read from the log, accepts it. A command
  that changes the club exits with 0 or 4 only if the log took a change.

The proofs start once the command line and the sheet have been read, and end at the bytes that are
given to the log. Races that are read back aren't scored again. Their starting ratings, the cap and
the rule for non-finishers are checked, but their ratios and means are taken as they were logged.
`stet prove --list-claims` lists all that's proved, including the finer points.

### Only tested
- **What you type.** Tests check that each command acts on the boat, race and numbers that were
  typed, that every line of a sheet is read correctly, and that two spellings are one name.
- **What's printed.** Tests check the tables, the messages, the warning and the order of ties. They
  compare the printed ratings with a plain model's, and a corrected club with one whose sheets were
  right all along.
- **Refused corrections.** Tests check that a correction is refused just when it should be, and that
  a preview prints and refuses what the command would.
- **Crashes.** Tests check that every saved change is read back, and that nothing that was reported
  or shown is lost through kills, power losses, a failing disk or commands that run at the same
  time.
- **Damage.** Tests check that a damaged log is noticed, and that one that's cut at any byte goes on
  with just its whole changes. They also run reports without the log's smaller file, and on
  read-only media, which they imitate by making syncs fail.

## For programmers
NOTES.md has the rules that must always hold, and the smaller ones that this page leaves out.

- src/rating has the arithmetic and the club's rules, and can't reach a file. Start at `Club.apply`
  in club.stet, which every change goes through. formula.stet, promises.stet and specs.stet are only
  for the proofs, and are kept apart from the code that they check.
- src/storage keeps the write-ahead log. logbook.stet saves and loads, and opening.stet says what
  happens to a log that isn't sound.
- src/command reads the command line and words the answers.
- src/tests runs the whole command on a simulated machine, with a file for each subject. test/run.sh
  runs the built program, and so does slow/long_record.sh, which has to be run by hand.

Check a change with `stet prove --thorough`, and then `stet test --thorough --scripts`.

Each command replays the whole log, which takes about 0.1 s for 3,000 races of 50 boats. A
correction logs every race that it scores again. For the first of those 3,000, it takes about 0.2 s,
adds 7 MB to the log, and adds about 0.04 s to each later command. With a window that spans the
whole record, it takes about half a minute.
