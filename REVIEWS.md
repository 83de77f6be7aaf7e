# Reviews

## 2027-01-07, of 46244e4

**No bug found.**

### For the owner to decide

Each of these was seen on the built server. README.md or NOTES.md names or implies it, so it isn't
counted as a bug, but it could hurt a user. The worst is first.

1. **A boat can withdraw to escape a ruling that's being written.** B protests A, the jury drafts a
   nondiscardable disqualification of B, and B withdraws, with 200. Publishing gets 409 `withdrawn`,
   so the jury has to file its own protest and draft again. The ticket asks for 409 `already_heard`,
   but that would reveal the draft. This is the open question in NOTES.md.
2. **An organizer or an operator can read any draft.** An organizer issues a jury token, reads the
   draft with it, and revokes it, which takes it off the list of tokens. An operator can do the same
   after appointing an organizer. That matters in a club whose organizer also sails. Revoking an
   organizer doesn't end it, if they've issued themselves a second token.
3. **Redress cancels a time penalty in the same race, even a nondiscardable one.** A, B and C finish
   race 1 in that order, and timed race 2 too, a minute apart. A has redress in race 2, and scores 1.
   The jury then gives A 600 seconds there, marked nondiscardable. A drops to third place, but still
   scores 1 and leads with a total of 2. A penalty in points would have been added to the average.
4. **A competitor can tell from reply times when something is saved.** B sent
   `POST …/protests/99/withdraw` (404) about 4,000 times a second over loopback. In each tenth of a
   second, a juror either saved a draft or read a protest. B's slowest reply was typically 1.3 ms
   with a save and 0.8 ms without, which told them apart in 149 to 159 of 200 tries, in three runs.
   With no saves it was 93. A write in another series looked the same as a draft, and timing GETs
   showed nothing. So on a quiet server this hints that the jury is writing, but not at what.
5. **One juror's draft silently replaces another's.** Both saves get 200, and the first text is gone.
   Its writer gets 409 `stale_revision` on publishing, so the wrong text isn't published.
6. **Redress can make a result worse.** A wins race 1 and is third in race 2. Redress in race 1 turns
   its 1 into a 3, and takes it to last place.
7. **A race that's resailed under its number keeps the old rulings.** A is disqualified in race 1,
   which is then abandoned and entered again with A first. A is still disqualified.
8. **One protest makes a mistaken entry permanent.** B protests a boat that was entered by mistake,
   and withdraws. Removing that boat gets 409 `boat_in_use`, as the ticket asks, so every score for
   not finishing stays a point too high.
9. **A correction after the deadline can't be protested by the boat that it hurts.** B is moved from
   second to third, and its request for redress gets 409 `too_late`. Only the jury can file it.

### What was tried

- **Scoring.** 400 random series of 150 steps were compared with a separate model, written in Python
  with exact fractions. They had dead heats, laps, ratings, each kind of decision, abandonments, late
  entries, reopenings and withdrawals. Standings, results, previews and every edition agreed.
- **Odd input.** Extra decimals, repeated and misspelled fields, nulls, leap seconds, times before
  1970, the 30-day edge, huge numbers in paths, and page cursors from another series.
- **Strangers and repeats.** A juror's `Idempotency-Key` was replayed by a competitor, another
  series' juror, the operator and someone with no token. None got the draft.
- **Callers at once.** Of two withdrawals and two publications sent together, just one went through,
  in each of 150 rounds.
- **Restarts and files.** Twelve kills under four writers lost no acknowledged ruling or withdrawal.
  With a file cut short or removed, the server either refused to start or gave the same replies.
  Overwritten history gave 500, and never a wrong edition. A second server on the same data is
  refused, a link to the folder works, and data from before handicap racing (8d2f070) reads the same.
- **Size,** with a gigabyte of memory. 500 boats tied in 100 races are scored in 0.2 s, and 32 readers
  at once all got 200. A series with 2,200 rulings of 500 decisions restarted in under a second. 400
  protests of the greatest length are each listed once.
- README.md's example runs as it's written.

## 2027-01-07, a second review, of 37ec1f1

**No bug found.** The code is the same as in the review above, so this one looked elsewhere.

### For the owner to decide

These are in addition to the nine above. Each was seen on the built server, and follows from what
README.md or NOTES.md says, so it isn't counted as a bug. The worst is first.

1. **A second sheet for a race erases the first one's times.** One committee member enters times
   for A and B, and another then enters C and D for the same race. Both succeed, and A and B become
   `dnc`. The history has their old points, but no route gives their times back.
2. **The jury can publish a heavier penalty than it previewed.** A wins a race of five boats, and a
   preview with penalty P, of 0.5 points, has A still first. The organizer sets P to 5. Publishing
   with the preview's revision gets 200, and A is last. The ruling shows only P's code, so it doesn't
   say what the jury meant it to cost.
3. **One series can hold up every other's writes, within its quotas.** With a gigabyte of memory, a
   series of 500 boats filed 46,400 protests of the greatest length in under 30 seconds, which is
   less than half of its quota. Another series then got 507 for entering a race, and for filing or
   withdrawing a protest. Reads went on. Small writes worked again after a pause of 20 seconds, but a
   few dozen more long protests brought the 507 back each time, and no protest can be removed. It
   takes an organizer, or the tokens of over 200 boats.
4. **A second award of redress can cancel the first.** Of three boats, A is `dnf` in race 1 and
   second in race 2. Redress in race 1 turns its 4 into a 2. Redress in race 2 as well leaves no race
   to average, so race 1 goes back to 4, and A drops from second place to last.
5. **Correcting an abandoned race scores it again.** The committee abandons race 1, and then swaps
   two boats on its sheet for the record. The race is back in the standings, and open to protests.
6. **A rating that's given for the wrong race can't be taken back.** A is rated 1 from race 1, and by
   mistake 2 from race 2. The organizer can only set that one to 1. A later correction of race 1's
   rating to 1.1 then stops at race 2, which A still wins on the old figure.

### What was tried

- **Other ways to a draft.** A competitor, the committee, an organizer, the operator and a stranger
  sent 1,680 requests, with seven methods, encoded and dotted paths, and conditional, range and
  override headers. Replies, headers and page cursors were the same with drafts as without. A draft's
  text isn't in the log.
- **Repeats.** One `Idempotency-Key` was sent 16 times at once, on another path, by other callers,
  after a kill, after an upgrade and with a revoked token. Nothing was done twice, and a replayed
  sheet didn't undo a later correction.
- **Two rules at once,** 100 times each: publishing against abandoning the race, against entering it
  by places and against removing the boat, and two organizers revoking each other. Just one went
  through each time. Simultaneous ratings and settings were all kept, and a revoked token stopped
  working on every connection at once.
- **Odd input.** 20 bodies for `PATCH`, 20 spellings of a time, and misplaced fields in a decision.
  A real deadline of one minute held across a kill and a change to `protest_minutes`.
- **Saves that fail,** under a limit on file size. Publishing got 507, no competitor saw a ruling that
  wasn't saved, none that was acknowledged was lost, and writes resumed once the limit was lifted.
- **Upgrades.** Data left by a kill of 69f886e, 1e2d407 and 292eb96 reads the same, and its draft
  can be published and its protest withdrawn. Each older build then refuses to start on that data.
- **Writes under load,** in a timed series of 500 boats, 100 races and 100,000 decisions. With up to
  500 readers, every correction went through in under a second, and a small series beside it stayed
  quick. At 500, but not at 100, most reads of the large standings got 503. After 20 kills during
  corrections, each of the 118 editions that had been read was unchanged.
- **Size.** 40 protests with 50 hearings of 500 decisions are listed in under 2 seconds. With 4,000
  protests decided, drafting and publishing another takes about 25 ms. The largest sheet fits in a
  request even when it's indented. The largest draft got 413 only when it was indented by four and
  had 4,000 escaped emoji.
