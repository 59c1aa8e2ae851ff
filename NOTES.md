# Notes

## Open questions
None.

## What must always hold
1. No race moves my rating by more than that race's cap, up or down, even once it has been scored
   again. A correction that reaches through several races may move my current rating further.
2. If I didn't finish, or didn't race, that race leaves my rating as it was.
3. A broken mast doesn't swing my rating: exactly the configured number of my highest and lowest
   ratios are dropped before the rest are averaged.
4. Undoing a race puts every rating back to exactly what the record, as corrected, has before it.
5. After a crash, every race, correction or rerating that I was told is saved, or was shown in a
   report, is still there, with the same ratings. The one that I was entering is there whole or not
   at all, and for a correction that includes all its effects on later races.
6. No race counts twice, even if I enter it again after a crash.
7. While club.count counts a change that the log has lost, I'm told, and nothing is shown or added.
8. After any corrections, every rating, history and result is exactly what it would be if the right
   sheets had been entered in the first place, each under its own settings, and the struck races
   never had.
9. A correction that's refused or previewed changes nothing.
10. Rerating my boat changes no other boat's rating, and no result that's already entered.
11. No ratio from before my boat was rerated counts in the mean of a race after that.
12. Going on after a cut keeps every change that's whole in what's left, exactly, and adds none, even
    if a crash interrupts it.
13. A warning never changes what's saved, the standard output or the exit code.

## Other rules
- Earlier ratios are restated at the boat's current rating, as ratio × rating then ÷ rating now.
  Used as recorded, one good result would be paid for again in every race that it stays recent.
- "The fleet" is the median corrected time of the boats that finished, so that one broken mast
  doesn't move the others' ratios. Races with two finishers count, and their median is their mean.
- The cap is an amount and not a share: 20000 lets 900000 move to anywhere from 880000 to 920000.
- A boat's rating stays as it is until it has more ratios than twice the trim, counting from its
  latest rerating if it has one.
- The fleet's ratings are never rescaled, so they can drift together.
- Saved figures stand until a correction scores them again. A replay takes the logged ratios and
  means as given, and checks only the starting ratings, the cap and the non-finishers.
- Every division rounds to the nearest, with halves up. Corrected times are kept to the microsecond,
  and only shown to the second.
- A rating never falls below 1 part per million.
- A race with fewer than two finishers is recorded, but gives no ratios and moves no rating.
- A race in which a boat got no ratio takes no place in its window, and ratios don't expire with age.
- DNF is the only result without a time. Leave a boat that didn't start off the sheet.
- A sheet is refused whole if it's empty, has a bad line or an unknown boat, lists a boat twice, or
  leads to a number that doesn't fit in 64 bits.
- The warning for a wild time compares corrected times before they're rounded to the second. It
  judges only the race that's entered or amended, with all its finishers, and not those that are
  scored again after it. It comes after the output, and a command that's refused gets none.
- Results are listed by corrected time, with ties in the sheet's order and non-finishers last.
- Boats are listed in the order of their lower-case Unicode characters, so Étoile follows Zephyr.
- A clock time after midnight is written past 24, as in 24:10:00.
- Names of boats and races ignore case and outer spaces. Inner spaces, punctuation and invisible
  characters count. Each race needs its own name, which is free again once it's undone or struck.
- `undo` takes only the latest race. An earlier one is corrected by `amend` or `strike`.
- An undone race leaves the histories and the windows. Undo doesn't take back boats, settings or
  reratings.
- `undo` is refused if any boat, in the race or not, has since been rerated and isn't at the rating
  that the record has for it before the race. For a newer boat, that's its first rating.
- The window has to be more than twice the trim. New settings only apply to later races.
- A boat can only be removed while it has no races, which is how to mend a mistyped name. Its
  reratings go with it.
- A rerating isn't capped. One to the rating that the boat already has still starts its window
  afresh, and has its row in the history. None can be taken back: rerate the boat again.
- A rerating keeps its place among the races, and its number, when they're corrected. Only its Before
  and Change follow the corrected record. A race that's struck and entered again comes after it.
- A correction scores the amended race and every later one again, each with the cap, window and trim
  that were in force when it was entered. It leaves today's settings alone.
- An amendment's sheet lists only what changes. A boat whose result is replaced keeps its place in
  the sheet's order, and one that wasn't in the race joins the end, even if it's a newer boat.
- OFF is only for `amend`. It does nothing to a boat that wasn't in the race, but the boat has to be
  in the club, and it counts as listing that boat.
- An amendment is refused for the same mistakes as a sheet, or if it would leave the race with no
  boats. Either correction is refused if it leads to a number that's too large in any race.
- An amendment that changes nothing succeeds. Striking a race twice is refused, as an unknown race.
- A preview opens the club as a report does, so it works on a read-only copy, and can't foresee that
  the disk would refuse the save.
- If club.count can't be updated, the change still stands, with a warning. The next run mends it.
- A report only needs to read the folder, even on media that can't be synced, such as a CD. But if
  club.count is missing or behind, as after a crash, or the smaller of club.0 and club.1 is missing,
  it recovers the log first, and is refused if the folder is read-only or there's no room.
- A cut that leaves no whole change leaves no club, once club.count is removed. `init` starts one.
- Going on after a cut can take room for two more copies of the log. The work is done in the folder
  club.mending, which may be removed if a crash or a full disk leaves it behind.
- Commands on the same club wait their turn.
- The log's files are private to the account that started the club.
