# Notes

## Rules that must always hold

1. Nobody outside the jury learns of a ruling before it's published, even from a rank, a total or
   a race's results.
2. The standings and each race's places follow from the stored finishes, the ratings and the
   published rulings. Of two boats with times that aren't disqualified, the lower corrected time is
   ahead. When a race or a rating is corrected, every average that depends on it is corrected too.
3. A rating never changes a place in a race before the one that it applies from.
4. I discard my worst results, and as many as the organizer allows, but never one that's marked
   nondiscardable.
5. A penalty marked nondiscardable always counts, and redress doesn't wipe out a penalty in seconds:
   no ruling gives a boat either of those two if it would then have both in one race, even if the
   boat is disqualified or the race abandoned.

   The one exception is a boat that already has both in older data. Whenever its redress applies, it
   scores its average, and the seconds cost it nothing, marked or not. A ruling that gives it neither
   is published, even one that makes the redress apply by lifting the boat's disqualification, or its
   redress in another race. The jury can mend that by reopening either of the two older hearings.
6. The lowest total wins. A tie goes to the better counted scores, from best to worst, and then to
   the latest race.
7. Only my series' committee enters its finishes, only its jury rules, and only its organizers set
   its entries, ratings and values. Nobody but my boat files a protest in its name, or withdraws one.
8. A withdrawn protest never gets a ruling, and withdrawing it changes no score and adds no edition.
9. An abandoned race is scored again only when the committee restores it.
10. A save never erases a place or a time of a boat that it doesn't list, or a draft whose revision
    it doesn't give.
11. What was published stays on the record: no ruling and no edition of the standings is rewritten or
    removed.
12. What the server has acknowledged survives a crash.

## Other rules that a user would notice

**Tokens**

- Someone from another series gets 404, and someone in the wrong role gets 403.
- An operator can't read a series' results, but can appoint a new organizer at any time, even past
  the quota on tokens.
- Revoking an organizer's token leaves the tokens that they issued working.

**Boats, ratings and penalties**

- A late entry counts as absent from earlier races, and adds a point to every score for not
  finishing.
- A boat can be removed only while no token, finish, protest or published ruling names it, and a
  withdrawn protest still does. A draft doesn't hold it back, and can't then be previewed or
  published until it's mended.
- A rating goes only when its boat is removed. One for a boat that isn't entered gets 404. Correcting
  one can move points in an earlier race, through an average for redress.
- Changing a penalty's value, or the discards, rescores what's been published. A penalty can't be
  removed, and changing it to or from seconds gets 409 `penalty_kind`, even if no ruling names it.

**Races**

- A time needs a `Z` or an offset such as `+01:00`, may have a fraction only if that's zero, and is
  given back as it was written. A boat's own start may be before the sheet's.
- A sheet is timed just if it has a `start`, even if it has only statuses. One with times needs a
  `start`, even if every boat has its own. A boat without a time has no `start` or `laps`, and needs
  no rating.
- While a nondiscardable mark is in force, its race can't be abandoned, and one can't be published
  for a race that is.
- To correct an abandoned race's sheet for the record, the committee has to restore the race and
  abandon it again, so it's in the standings meanwhile.

**Standings and results**

- The standings are empty until a race is scored. Races count as later by their number, and not by
  when they were entered. Boats that are level in every race share a rank.
- Of several discard steps, the largest count that has been reached applies, in whatever order they
  are listed.
- Redress replaces a result even if that makes it worse.
- The most laps on a sheet may be those of a disqualified boat. Its results still show its times.
- A result's `adjustment` is the whole sum, even if that would take the boat's time below 1 second.

**Protests and drafts**

- A protest can't be filed before its race's finishes are entered. A ruling may name any entered boat.
- Neither a correction nor a change to `protest_minutes` moves a race's deadline.
- A protest can be withdrawn after the deadline, or when its race is abandoned, and the jury's own
  can be once its draft is discarded. It keeps its number, and counts towards its filer's quota. The
  jury can still read, preview and discard any draft that it has.
- A protest has one draft, which its jurors share. They may write one before reopening the hearing,
  but can't publish it until they have.
- A time decision can be drafted for a race that's entered by places, and a draft never stops a race
  from being entered that way.

**Sizes and quotas**

- A sail number or a penalty's code is 1 to 20 capital letters, digits or hyphens. A name has up to
  200 characters, and a description or a reason up to 4,000. A penalty is 0.1 to 1,000 points, or 1
  to 100 percent, or 1 to 86,400 seconds. Races are numbered from 1 to 100, and a ruling has up to 500
  decisions.
- A series may have 500 boats, 200 penalties, 5,000 tokens, 2,000 reopenings and 100,000 decisions in
  force, so those of a ruling that has been replaced don't count. Each boat may file 200 protests and
  the jury 2,000, and a protest may have 50 hearings. A write that would go past one of those gets
  409 `quota`.
- So does a write that would change the standings when they've had 10,000 editions in the last 24
  hours, unless it publishes a ruling. There's no limit on their total.
