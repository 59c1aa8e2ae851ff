# Notes

## Open questions
1. **Are earlier ratios used as recorded, or at the boat's current rating?** SPEC.md corrects each
   time "by the boat's current rating", and the keeper reads that as covering the earlier races in
   the trimmed mean too: ratio × rating then ÷ rating now. Used as recorded, one good result is paid
   for again in every race that it stays recent, and a boat that always sails the same time swings
   about 4% either side of its fair rating for ever.
2. **What is "the fleet" that a boat is compared with?** The median corrected time of the boats that
   finished. With a mean, one boat's broken mast would move every other boat's ratio. With just two
   finishers the median is their mean, so it does. A steady boat that twice meets a crippled one in
   that way, within its window, gains the full cap for four races on the default settings. The
   alternative is to give no ratios with fewer than three finishers, so match races wouldn't count.
3. **Is the cap an amount or a share of the rating?** An amount, in parts per million, so a cap of
   20000 lets 900000 move to anywhere from 880000 to 920000.
4. **Can a race be undone when others came after it?** Only by undoing those first. They were scored
   with the ratings that it gave, so nothing else restores every rating exactly.
5. **What if a boat has too few ratios to trim?** Its rating stays as it is until it has more than
   twice the trim, since dropping fewer would let an outlier through.
6. **Should the fleet's ratings be held to a fixed level?** They aren't, so they can drift together.
   In trials with ten equal boats, the average moved by up to 3% in 100 races, and by +5% to -16% in
   300. That's fair among the regulars, but not to a boat that joins at a published rating or comes
   back after a long absence. Rescaling after each race would stop it, but change every figure.
7. **Should names that look alike be one name?** Inner spaces, punctuation and invisible characters
   count, so "Week 1" typed with two spaces is a new race, and a zero-width space alone is a name.
   Ignoring them could merge names that are already in a club's record.
8. **Should a replay score each race again?** It takes the logged ratios and means as given, and
   checks only the starting ratings, the cap and the non-finishers. Scoring again would catch a
   forged or misscored race, but an old log would no longer open if the formula ever changed.

## What must always hold
1. No race moves my rating by more than the club's cap, up or down.
2. If I didn't finish, or didn't race, my rating stays as it was.
3. A broken mast doesn't swing my rating: exactly the configured number of my highest and lowest
   ratios are dropped before the rest are averaged.
4. Undoing a race puts every rating back to exactly what it was.
5. After a crash, every race that I was told is saved, or was shown, is still there, with the same
   ratings, and the one that I was entering is there whole or not at all.
6. No race counts twice, even if I enter it again after a crash.
7. If the log has lost a change that club.count counted, I'm told, and nothing is shown or added.

## Other rules
- Every division rounds to the nearest, with halves up. Corrected times are kept to the microsecond,
  and only shown to the second.
- A rating never falls below 1 part per million.
- A race with fewer than two finishers is recorded, but gives no ratios and moves no rating.
- A race in which a boat got no ratio takes no place in its window, and ratios don't expire with age.
- DNF is the only result without a time. Leave a boat that didn't start off the sheet.
- A sheet is refused whole if it's empty, has a bad line or an unknown boat, lists a boat twice, or
  leads to a number that doesn't fit in 64 bits.
- Results are listed by corrected time, with ties in the sheet's order and non-finishers last.
- Boats are listed in the order of their lower-case Unicode characters, so Étoile follows Zephyr.
- A clock time after midnight is written past 24, as in 24:10:00.
- Names of boats and races ignore case and outer spaces. Each race needs its own name, which is free
  again once the race is undone.
- An undone race leaves the histories and the windows. Undo doesn't take back boats or settings.
- The window has to be more than twice the trim. New settings only apply to later races.
- A boat can only be removed while it has no races, which is how to mend a mistyped name or rating.
- If club.count can't be updated, the change still stands, with a warning. The next run mends it.
- A report only needs to read the folder, unless club.count is missing or behind, as after a crash.
  Then it recovers the log first, and is refused if the folder is read-only or there's no room.
- Commands on the same club wait their turn.
- The log's files are private to the account that started the club.
