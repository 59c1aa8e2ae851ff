# Reviews

## 2027-01-07, at 96ae15c
**No bug found.** All of this was run on the built program:
- 300 random clubs of 80 commands each, with every kind of change, against a separate model written
  from README.md and NOTES.md. Ratings, histories, results, refusals and previews all agreed.
- Odd names, ratings at both ends of the range, and sheets with a byte-order mark, CR LF, quotes or
  a time that's cut short. Sheets through links and pipes, and a report piped back in as a sheet.
- A small club's files cut at each byte, with each byte altered, or missing. Zeroed blocks in a long
  log, and a backup restored in part. The club was either whole or refused with exit 3.
- 150 kills of a long `strike`, each followed by a killed report. The strike was there whole or not
  at all. 120 commands at once, some through a link to the folder, lost and repeated nothing.
- Records from three earlier builds, then rerated and corrected.
- slow/long_record.sh, and 2,000 boats in 500 races, where striking the first race took 1.2 s.

Power losses and failing disks weren't tried, beyond what the project's tests simulate.

### For the owner to decide
These follow the written rules, but could hurt a user. The worst is first. Unless it says otherwise,
an example has `init --trim 0`, Auk at 900000 and Tern at 1100000.

1. **Following undo's advice can score an old race at a boat's new rating.** Enter W1 with a wrong
   time, and `rerate Auk 1050000` for new sails. `undo W1` is refused, and says to use `strike`.
   Strike it and enter it again, as `Auk,1:15:00` and `Tern,0:55:00`. It now comes after the
   rerating, so a race with the old sails takes Auk to 1030000, and stays in its new window. `amend`
   would have left Auk at 1050000, but the message doesn't mention it. A sheet that's entered late,
   after a rerating, is scored in the same way. Should the message offer `amend`?
2. **The fleet can drift further than README.md's trials show** (3% in 100 races, 16% in 300). Take
   ten equal boats at 1000000 on the default settings, with times that vary by 2%, and one finish in
   ten taking half as long again. Their average was 920386 after 100 races, and 765589 after 300. A
   boat that's then added or rerated at its true 1000000 has corrected times 31% longer than its
   equals'. Should the ratings be rescaled?
3. **With two finishers, one boat's broken mast moves the other's rating.** On the default settings,
   A and B start at 1000000 and take 1:00:00, but B takes 2:00:00 in races 4 and 5. A is at 1080000
   after race 8, as README.md warns. Should such races count?
4. **`amend` forgets a race's `--start`.** Enter `Auk,19:35:00` and `Tern,19:25:00` with
   `--start 18:30:00`, and amend by `Auk,19:34:00` without it. That's saved, with no warning, as over
   19 hours elapsed. Auk goes from 915385 to 880000, and Tern from 1081818 to 1120000. Another
   amendment mends it. Should it be refused?
5. **A mistaken rerating can't be taken back.** Rerating the boat again restores its number, but its
   window is lost, and races that were entered in between keep the wrong rating. Likewise, add Gull
   at 100000 by mistake, rerate it to 1000000, and amend an earlier race to include it: it's scored
   at 100000, and wins by a factor of ten. Should a rerating be correctable?
6. **A boat that wasn't in a race can block its undo.** Enter W1, add Gull, and rerate Gull to any
   other number: `undo W1` is refused. This is the open question in NOTES.md.
7. **One damaged byte inside the log closes the whole record.** Every command exits with 3, even once
   club.count is removed, so only a backup helps. README.md's way to go on with what's left works
   only for a log that has lost its end. Should the races before the damage be recoverable?
