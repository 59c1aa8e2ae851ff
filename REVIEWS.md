# Reviews

## 2027-01-07, at 96ae15c
**No bug found.** All of this was run on the built program:
- 300 random clubs of 80 commands each, with every kind of change, against a separate model written
  from README.md and NOTES.md. Ratings, histories, results, refusals and previews all agreed.
- Odd names, ratings at both ends of the range, and sheets with a byte-order mark, CR LF, quotes or
  a time that's cut short. Sheets through links and pipes, and a report piped back in as a sheet.
- A small club's files cut at each byte, with each byte altered, or missing. Zeroed blocks in a long
  log, and a backup restored in part. The club was either whole or refused with exit 3.
- 150 kills of a long `strike`, each followed by a killed report. The strike was there whole or not
  at all. 120 commands at once, some through a link to the folder, lost and repeated nothing.
- Records from three earlier builds, then rerated and corrected.
- slow/long_record.sh, and 2,000 boats in 500 races, where striking the first race took 1.2 s.

Power losses and failing disks weren't tried, beyond what the project's tests simulate.

### For the owner to decide
These follow the written rules, but could hurt a user. The worst is first. Unless it says otherwise,
an example has `init --trim 0`, Auk at 900000 and Tern at 1100000.

1. **Following undo's advice can score an old race at a boat's new rating.** Enter W1 with a wrong
   time, and `rerate Auk 1050000` for new sails. `undo W1` is refused, and says to use `strike`.
   Strike it and enter it again, as `Auk,1:15:00` and `Tern,0:55:00`. It now comes after the
   rerating, so a race with the old sails takes Auk to 1030000, and stays in its new window. `amend`
   would have left Auk at 1050000, but the message doesn't mention it. A sheet that's entered late,
   after a rerating, is scored in the same way. Should the message offer `amend`?
2. **The fleet can drift further than README.md's trials show** (3% in 100 races, 16% in 300). Take
   ten equal boats at 1000000 on the default settings, with times that vary by 2%, and one finish in
   ten taking half as long again. Their average was 920386 after 100 races, and 765589 after 300. A
   boat that's then added or rerated at its true 1000000 has corrected times 31% longer than its
   equals'. Should the ratings be rescaled?
3. **With two finishers, one boat's broken mast moves the other's rating.** On the default settings,
   A and B start at 1000000 and take 1:00:00, but B takes 2:00:00 in races 4 and 5. A is at 1080000
   after race 8, as README.md warns. Should such races count?
4. **`amend` forgets a race's `--start`.** Enter `Auk,19:35:00` and `Tern,19:25:00` with
   `--start 18:30:00`, and amend by `Auk,19:34:00` without it. That's saved, with no warning, as over
   19 hours elapsed. Auk goes from 915385 to 880000, and Tern from 1081818 to 1120000. Another
   amendment mends it. Should it be refused?
5. **A mistaken rerating can't be taken back.** Rerating the boat again restores its number, but its
   window is lost, and races that were entered in between keep the wrong rating. Likewise, add Gull
   at 100000 by mistake, rerate it to 1000000, and amend an earlier race to include it: it's scored
   at 100000, and wins by a factor of ten. Should a rerating be correctable?
6. **A boat that wasn't in a race can block its undo.** Enter W1, add Gull, and rerate Gull to any
   other number: `undo W1` is refused. This is the open question in NOTES.md.
7. **One damaged byte inside the log closes the whole record.** Every command exits with 3, even once
   club.count is removed, so only a backup helps. README.md's way to go on with what's left works
   only for a log that has lost its end. Should the races before the damage be recoverable?

## 2027-01-07, at a27319e
**One bug found.** This review looked where the one above didn't.

### Bug: README.md's way to go on with a log that has lost its end usually doesn't work
It takes no crash to get such a club. In an empty folder:

    handicap init
    handicap add Auk 900000
    handicap add Tern 1100000
    for n in $(seq 17); do printf 'Auk,1:15:00\nTern,0:55:00\n' | handicap race "W$n"; done
    truncate -s 2000 data/club.1    # the larger of club.0 and club.1 loses its end
    rm data/club.count
    handicap races

- **The right answer** is W1 to W15, which are whole in what's left. README.md says of a log that has
  lost its end: "If you have no backup, remove that file to go on with what's left." With 16 races,
  and the same cut to the larger file, which is then club.0, that's just what happens.
- **What it did:** `can't open the club's record: the journal is damaged`, with exit 3. So did
  `ratings`, `history`, `add` and `init`. Without a backup, no command can reach any race or rating.
- **How often:** a club of 20 boats and 200 races went on after losing the last 1% of its log's
  contents, but not after losing 2%, 5%, 10%, 20% or 50%. In clubs of 2, 20 and 50 boats, the log
  moved to the other file about once in 20 races, and it also does after a kill during a save. Cuts
  that reached back before the latest move failed in this way. Item 7 above assumes that they work.

### What else was tried
All of it was on the built program:
- 7,511 runs with an I/O error, a full disk or a kill injected at one system call after another,
  once or from then on, in sound, killed, torn and uncounted clubs. Each change was there whole or
  not at all, agreed with its exit code, and could be repeated.
- 1,000 runs of five simulated power losses each, made by replaying the program's real writes and
  dropping unsynced sectors at random, during recovery too. Nothing that was reported was lost.
- Signals, Ctrl-C and a hang-up while a sheet is typed. Closed or full standard streams, and limits
  on file size and open files.
- Odd numbers, options and folder names, a club inside a club, links in place of the club's files,
  and the folder replaced at seven points in a save.
- 200 amendments of the first of 1,000 races of 50 boats. The log grew from 2 MB to 463 MB, and
  `ratings` from 0.02 s to about 2 s, which is in line with README.md.

### For the owner to decide
The seven above still stand. These are new, and the worst is first.

8. **Reports may not work on read-only media,** though NOTES.md says that a report only needs to read
   the folder. Under `strace -e inject=fsync:error=EINVAL`, or `EROFS`, `ratings` and
   `strike W1 --preview` on a sound club exit with 3. Linux should give EINVAL on a CD or a squashfs
   image, but none could be mounted here, so this isn't counted as a bug. Should it work there?
9. **`race` accepts a time that's far from plausible, with no warning.** Clock times without
   `--start` are scored as 19 hours elapsed. `Tern,55:00:00`, for 55 minutes, beside `Auk,1:00:00`
   gives Auk a ratio of 36953488, and with `--trim 0` moves both by the whole cap. `undo` or `amend`
   mends it, if someone notices. Should there be a warning?
10. **Restoring a backup while a command is saving can spoil the restored copy.** The race may be
    reported as saved, with exit 0, while the restored club is refused as damaged or lacks that race.
    README.md only says to make the backup while no command is running. Should it say so of
    restoring too?
