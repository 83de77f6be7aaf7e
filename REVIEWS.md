# Reviews

## 2027-01-07, of 46244e4

**No bug found.**

### For the owner to decide

Each of these was seen on the built server. README.md or NOTES.md names or implies it, so it isn't
counted as a bug, but it could hurt a user. The worst is first.

1. **A boat can withdraw to escape a ruling that's being written.** B protests A, the jury drafts a
   nondiscardable disqualification of B, and B withdraws, with 200. Publishing gets 409 `withdrawn`,
   so the jury has to file its own protest and draft again. The ticket asks for 409 `already_heard`,
   but that would reveal the draft. This is the open question in NOTES.md.
2. **An organizer or an operator can read any draft.** An organizer issues a jury token, reads the
   draft with it, and revokes it, which takes it off the list of tokens. An operator can do the same
   after appointing an organizer. That matters in a club whose organizer also sails. Revoking an
   organizer doesn't end it, if they've issued themselves a second token.
3. **Redress cancels a time penalty in the same race, even a nondiscardable one.** A, B and C finish
   race 1 in that order, and timed race 2 too, a minute apart. A has redress in race 2, and scores 1.
   The jury then gives A 600 seconds there, marked nondiscardable. A drops to third place, but still
   scores 1 and leads with a total of 2. A penalty in points would have been added to the average.
4. **A competitor can tell from reply times when something is saved.** B sent
   `POST …/protests/99/withdraw` (404) about 4,000 times a second over loopback. In each tenth of a
   second, a juror either saved a draft or read a protest. B's slowest reply was typically 1.3 ms
   with a save and 0.8 ms without, which told them apart in 149 to 159 of 200 tries, in three runs.
   With no saves it was 93. A write in another series looked the same as a draft, and timing GETs
   showed nothing. So on a quiet server this hints that the jury is writing, but not at what.
5. **One juror's draft silently replaces another's.** Both saves get 200, and the first text is gone.
   Its writer gets 409 `stale_revision` on publishing, so the wrong text isn't published.
6. **Redress can make a result worse.** A wins race 1 and is third in race 2. Redress in race 1 turns
   its 1 into a 3, and takes it to last place.
7. **A race that's resailed under its number keeps the old rulings.** A is disqualified in race 1,
   which is then abandoned and entered again with A first. A is still disqualified.
8. **One protest makes a mistaken entry permanent.** B protests a boat that was entered by mistake,
   and withdraws. Removing that boat gets 409 `boat_in_use`, as the ticket asks, so every score for
   not finishing stays a point too high.
9. **A correction after the deadline can't be protested by the boat that it hurts.** B is moved from
   second to third, and its request for redress gets 409 `too_late`. Only the jury can file it.

### What was tried

- **Scoring.** 400 random series of 150 steps were compared with a separate model, written in Python
  with exact fractions. They had dead heats, laps, ratings, each kind of decision, abandonments, late
  entries, reopenings and withdrawals. Standings, results, previews and every edition agreed.
- **Odd input.** Extra decimals, repeated and misspelled fields, nulls, leap seconds, times before
  1970, the 30-day edge, huge numbers in paths, and page cursors from another series.
- **Strangers and repeats.** A juror's `Idempotency-Key` was replayed by a competitor, another
  series' juror, the operator and someone with no token. None got the draft.
- **Callers at once.** Of two withdrawals and two publications sent together, just one went through,
  in each of 150 rounds.
- **Restarts and files.** Twelve kills under four writers lost no acknowledged ruling or withdrawal.
  With a file cut short or removed, the server either refused to start or gave the same replies.
  Overwritten history gave 500, and never a wrong edition. A second server on the same data is
  refused, a link to the folder works, and data from before handicap racing (8d2f070) reads the same.
- **Size,** with a gigabyte of memory. 500 boats tied in 100 races are scored in 0.2 s, and 32 readers
  at once all got 200. A series with 2,200 rulings of 500 decisions restarted in under a second. 400
  protests of the greatest length are each listed once.
- README.md's example runs as it's written.
