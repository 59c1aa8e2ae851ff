# Yacht Handicap Keeper

Keeps a performance rating for each boat in a sailing fleet, and adjusts it after every race. The
club's record is a write-ahead log in a folder: `./data`, or the one that `--data` names.

Build it with `stet build -o tmp/handicap`, and put tmp/ on your PATH. Then:

    handicap init --cap 20000 --window 5 --trim 1
    handicap add Auk 900000
    handicap add Tern 1100000
    handicap add "Sea Mew" 1000000
    printf 'Auk,1:05:00\nTern,0:55:00\nSea Mew,DNF\n' > sheet.csv
    handicap race "Week 1" sheet.csv
    handicap race "Week 2" < sheet.csv
    printf 'Auk,19:35:00\nTern,19:25:00\n' | handicap race "Week 3" --start 18:30:00
    handicap history Auk
    handicap undo "Week 3"
    handicap ratings

The third race prints:

    Week 3: fleet time 0:59:30
    Boat  Elapsed  Corrected    Ratio     Mean   Before  Change    After
    Auk   1:05:00    0:58:30  1017094  1017094   900000  +15385   915385
    Tern  0:55:00    1:00:30   983471   983471  1100000  -18182  1081818

A sheet is CSV with no header. Its times are elapsed times, or clock times if you give `--start`.
DNF is the only result without a time, so leave a boat that didn't start off the sheet.
`handicap --help` lists the other commands: `settings`, `remove`, `races` and `results`.

If a race's longest corrected time is more than three times its shortest, `race` and `amend` print a
warning on standard error, even in a preview. It names the first and last finishers, and changes
nothing else. It only compares the boats with each other, so a whole sheet of clock times that's
entered without `--start` passes for a long race.

## Correcting an earlier race
    printf 'Auk,1:04:00\nSea Mew,OFF\n' > fix.csv
    handicap amend "Week 1" fix.csv --preview
    handicap amend "Week 1" fix.csv
    handicap strike "Week 2"

`amend RACE [SHEET]` reads a sheet that lists only what changes. A time or DNF replaces the boat's
result, or adds the boat to the race, and OFF takes it out. `--start` applies only to the lines
given. `strike RACE` removes the whole race, and frees its name.

The amended race and all the later ones are then scored again, each with the cap, window and trim
that it was entered under. Both commands say how many later races that was, and list the boats whose
current rating changed. The cap limits each race, so a correction that reaches through several may
move a rating further. With `--preview`, they print the same and save nothing.

They work on races that earlier versions saved, but those versions can't open a corrected record.

## Setting a rating by hand
    handicap rerate Auk 950000

`rerate BOAT RATING` makes that the boat's current rating, however far it is from the old one. Later
races adjust it from there, but its window starts afresh: like a new boat, it keeps its rating until
it has more ratios than twice the trim. `history` shows each rerating as a `(rerated)` row.
A rerating can't be taken back, so if you make a mistake, rerate the boat again.

A rerating keeps its number and its place when races are amended or struck. `undo` has to put every
rating back, so it's refused if a rerating since the race would prevent that. Use `amend` to mend
its times, or `strike` to remove it for good. A race that's entered again comes after the rerating.

It works on records that earlier versions saved, but those can't open one that has had a rerating.

## Crashes and backups
After a crash, just repeat the last command. If it had been saved, it won't take effect twice,
though a repeated `rerate` leaves a second row in the history, with a change of 0.

To back up, copy the whole folder while no command is running. Beside the log, club.count says how
many changes have been saved, so a log that has lost its end is refused as damaged. If you have no
backup, remove that file to go on with what's left: wherever the log was cut, the club is then as it
stood after the last whole change. A copy that lacks club.count can't be checked in this way, so see
that it was copied. Damage in the middle of a log may still need a backup.

The exit code is 1 if the request is refused, 2 for a wrong command line, 3 if the record can't be
read or saved, and 4 if the command was carried out but its output was lost.

## How a rating moves
Ratings, ratios and the cap are integers in parts per million, so 900000 is 0.9.

1. A boat's corrected time is its elapsed time × its rating, so faster boats have higher ratings.
2. Its ratio is the finishers' median corrected time ÷ its own. The median is used so that one
   broken mast doesn't move the other boats' ratios.
3. Its latest `window` ratios since it was last rerated are taken, each restated at its current
   rating, as ratio × rating then ÷ rating now. Otherwise one good result would be paid for again in
   every race that it stays recent. The `trim` highest and the `trim` lowest are dropped, and the
   rest are averaged. Until the boat has more ratios than twice the trim, its rating stays as it is.
4. Its rating is multiplied by that mean, but moves by no more than `cap`. The cap is an amount and
   not a share, so 20000 lets 900000 move to anywhere from 880000 to 920000.

This method has two limits:
- **Races with two finishers count,** and the median of two is their mean, so one boat's broken mast
  inflates the other's ratio. A steady boat that meets that twice within its window can gain the
  full cap for four races, on the default settings.
- **The fleet's ratings can drift together,** since nothing rescales them. In trials with ten equal
  boats, the average moved by up to 3% in 100 races, and by +5% to -16% in 300. That's fair among
  the regulars, but not to a boat that joins at a published rating or returns after a long absence.

## What's proved, and what's tested
These are proved for any club, settings and sheet. "Before" and "after" mean the order in which
things were entered, since the record has no dates.

Scoring a race:
- No race moves a rating by more than the cap that it was entered under, even after corrections. A
  boat that didn't finish, or isn't on the sheet, keeps its rating.
- Scoring gives exactly the figures in "How a rating moves", with the club's own cap, window and
  trim, and the resulting rating is the one that takes effect. It refuses a sheet only for an
  unknown boat, a boat that's listed twice, or a number that doesn't fit in 64 bits.
- Up to `trim` wild ratios can't pull a boat's mean outside the range of its other ratios.
- A mean above 1 never lowers a rating, and one below 1 never raises it.
- At least half of the finishers match or beat the fleet's time, and at least half match or trail
  it.
- The check for wild times flags a race just when one finisher's corrected time is more than three
  times another's. That `race` and `amend` print its warning, with the right names, is only tested.

Undoing a race:
- Only the latest race can be undone. That's refused only if a boat has been rerated since, and
  isn't at the rating that it had before the race.
- Undo gives every boat exactly the rating that it had before the race. If an earlier race has been
  corrected meanwhile, that's its rating in the corrected record. The same goes for several races
  undone in turn, whatever has happened to the settings. A boat that was added after the race has
  its first rating.

Rerating a boat:
- Any boat in the club can be rerated, and then has just the rating that was given. That changes no
  other boat's rating, and no result that's already entered.
- Races before a rerating don't count in the boat's later means or ratings. They can still affect
  the fleet's time, through the other boats' ratings.
- Undoing or correcting a race loses no rerating, and changes neither its number nor its place among
  the other races. A boat's reratings go when it's removed.

Correcting a race:
- Each race that's scored again is exactly what entering its right sheet would give, under its own
  settings and after the corrected races and the reratings before it. Earlier races, the list of
  boats and today's settings stay as they are, and no race is dropped but the one that's struck.
- An amended race has the results that were listed, no boat that's OFF, and the others' results as
  they were.
- A correction is one record in the log, and takes effect in the club whole or not at all. A preview
  never adds to the log.

Keeping the record:
- Nothing but a race, an undo, a correction or a rerating moves a rating.
- A boat stays in the club while it has a race in the record.
- No two races have the same name, and a name is free again once its race is undone or struck.
- A new change is only logged if the club, as just read from the log, accepts it. A race or a
  correction is worked out against that same club, and logged unaltered.
- If a cut log has to be written afresh, the new one is given the changes that were found whole, in
  order, and no others. Finding them, and putting the new log in place, are only tested.
- A command that changes the club exits with 0 or 4 only if the log took a change, and never if the
  change was refused or its save failed.
- A logged change decodes to what was written. Reading it back applies just that change, once, or
  refuses it.
- The reports of ratings, histories, races, results, corrections and reratings can't panic, and nor
  can the check for wild times.
- Only src/storage writes files.

The proofs start once the command line and the sheet have been read. They end at the club's record,
and the bytes that are given to the log. Races that are read back aren't scored again: their
starting ratings, the cap and the rule for non-finishers are checked, but their ratios and means are
taken as they were logged.

Only tested:
- That each command acts on the boat, race, rating and settings that were typed, and makes the
  change that was asked for.
- That every line of a sheet is read, and read correctly. It's proved that `race` and `amend` lose
  none after that.
- Telling that two spellings are one name.
- What's printed, and the order of an amended sheet, which breaks ties. The printed ratings are
  compared with a plain model.
- That a correction is refused just when it should be, and that a preview prints and refuses what
  the command would. Corrected clubs are compared with ones whose sheets were right all along.
- That every saved change is read back from the log, and gives the same ratings.
- Surviving a kill, a power loss or a failing disk at each file operation, and that nothing that was
  reported or shown is lost, even through several such faults.
- Noticing a log that's damaged or has lost its end, and commands that run at the same time.
- That reports work on read-only media, or without the smaller of the log's two files. The media are
  imitated by making syncs fail.
- That a log that's cut at any byte goes on with just its whole changes, even if that's interrupted.

## The code
src/rating has the arithmetic and the club's rules, and can't reach a file. Its formula.stet states
"How a rating moves" for the proofs, apart from the code that they check. src/storage keeps the log,
and src/command reads the command line and words the answers. Each command replays the whole log,
which takes about 0.1 s for 3,000 races of 50 boats.

A correction logs every race that it scores again. For the first of those 3,000, it takes about
0.2 s, adds 7 MB to the log, and adds about 0.04 s to each later command. With a window that spans
the whole record, it takes about half a minute. slow/long_record.sh tries a record of that length,
and has to be run by hand.
