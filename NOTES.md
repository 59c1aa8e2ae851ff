# Notes

## Open questions
None.

## What must always hold
1. No race moves my rating by more than that race's cap, up or down, even once it has been scored
   again.
2. If I didn't finish, or didn't race, that race leaves my rating as it was.
3. A broken mast doesn't swing my rating: exactly the configured number of my highest and lowest
   ratios are dropped before the rest are averaged.
4. Undoing a race puts every rating back to exactly what the record, as corrected, has before it.
5. After any corrections, every rating, history and result is exactly what it would be if the right
   sheets had been entered in the first place, each under its own settings, and the struck races
   never had.
6. A correction that's refused or previewed changes nothing.
7. Rerating my boat changes no other boat's rating, and no result that's already entered. No ratio
   from before it counts in the mean of a later race.
8. A warning never changes what's saved, the standard output or the exit code.
9. After a crash, every race, correction or rerating that I was told is saved, or was shown in a
   report, is still there, with the same ratings. The one that I was entering is there whole or not
   at all, and for a correction that includes all its effects on later races.
10. No race counts twice, even if I enter it again after a crash.
11. While club.count counts a change that the log has lost, I'm told, and nothing is shown or added.
    Going on without it keeps every change that's whole in what's left, exactly, and adds none, even
    if a crash interrupts that.

## Other rules
Ratings:
- Every division rounds to the nearest, with halves up. Corrected times are kept and compared to the
  microsecond, and only shown to the second.
- A rating never falls below 1 part per million.
- A race with fewer than two finishers is recorded, but gives no ratios and moves no rating.
- A race in which a boat got no ratio takes no place in its window.
- The window has to be more than twice the trim. New settings only apply to later races.

Names and lists:
- Names of boats and races ignore case and outer spaces. Inner spaces, punctuation and invisible
  characters count.
- Boats are listed in the order of their lower-case Unicode characters, so Étoile follows Zephyr.
- Results are listed by corrected time, with ties in the sheet's order and non-finishers last. In an
  amendment, a boat whose result is replaced keeps its place on the sheet, and one that wasn't in
  the race joins the end, even if it's a newer boat.

Sheets:
- A clock time after midnight is written past 24, as in 24:10:00.
- A sheet or an amendment is refused whole if it's empty, has a bad line or an unknown boat, or
  lists a boat twice. So is an amendment that would leave the race with no boats. A race or a
  correction is refused if it leads to a number, in any race, that doesn't fit in 64 bits.
- OFF is only for `amend`. It does nothing to a boat that wasn't in the race, but the boat has to be
  in the club, and it counts as listing that boat.
- The warning for a wild time judges all the finishers of the race that's entered or amended, and no
  later race. It comes after the output, and a command that's refused gets none.

Changing the record:
- An undone race leaves the histories and the windows, but boats, settings and reratings stay. So
  `undo` is refused if any boat, in the race or not, has since been rerated and isn't at the rating
  that the record has for it before the race. For a newer boat, that's its first rating.
- An amendment that changes nothing succeeds. Striking a race twice is refused, as an unknown race.
- Rerating a boat to the rating that it already has still starts its window afresh. When races are
  corrected, a rerating's Before and Change in the history follow the corrected record. A boat's
  reratings go when it's removed.

The club's folder:
- Commands on the same club wait their turn.
- The log's files are private to the account that started the club.
- If club.count can't be updated, the change still stands, with a warning. The next run updates it.
- A report or a preview only needs to read the folder, even on media that can't be synced, such as a
  CD. So a preview can't foresee that the disk would refuse the save. But if club.count is missing
  or behind, as after a crash, or the smaller of club.0 and club.1 is missing, either one recovers
  the log first, and is refused if the folder is read-only or there's no room.
- Going on after a cut can take room for two more copies of the log. The work is done in the folder
  club.mending, which may be removed if a crash or a full disk leaves it behind. A cut that leaves
  no whole change leaves no club, and `init` starts one.
