# Notes

## Open questions about the spec

- **May a ruling lift a disqualification from a boat that, in older data, also has both redress and
  a time penalty in that race?** Its redress then applies, and wipes out the time penalty. Lifting its
  redress in another race can do the same, by leaving a race to average. Such a ruling gives the boat
  neither, so it's published, and the boat scores like any other that already has both. The jury can
  mend that by reopening either of the two older hearings.

## Rules that must always hold

1. Nobody outside the jury learns of a ruling before it's published, even from a rank, a total or
   a race's results.
2. The standings follow from the stored finishes, the ratings and the published rulings. When a race
   or a rating is corrected, every average that depends on it is corrected too.
3. A penalty marked nondiscardable always counts, except one in seconds that older data has beside
   redress. Otherwise I discard my worst results, and as many as the organizer allows.
4. The lowest total wins. A tie goes to the better counted scores, from best to worst, and then to
   the latest race.
5. Only my series' committee enters its finishes, only its jury rules, and only its organizers set
   its entries, ratings and values. Nobody protests in my boat's name.
6. What was published stays on the record: no ruling and no edition of the standings is rewritten.
7. What the server has acknowledged survives a crash.
8. A timed race's places follow from the stored times, ratings and published rulings: of two boats
   that aren't disqualified, the lower corrected time is ahead.
9. A rating never changes a place in a race before the one that it applies from.
10. Nobody but my boat withdraws my protest.
11. A withdrawn protest never gets a ruling.
12. Withdrawing a protest changes no score, and adds no edition.
13. An abandoned race is scored again only when the committee restores it.
14. A save never erases a place or a time of a boat that it doesn't list, or a draft whose revision
    it doesn't give.
15. No new ruling lets redress wipe out a time penalty.

## Other rules that a user would notice

- Someone from another series gets 404, and someone in the wrong role gets 403.
- An operator can't read a series' results, but can appoint a new organizer at any time, even past
  the quota on tokens.
- Only the jury may see a draft. Organizers issue the jury's tokens, and so have to be trusted.
- Revoking an organizer's token leaves the tokens that they issued working.
- The standings are empty until a race is scored. Races count as later by their number, and not by
  when they were entered.
- A late entry counts as absent from earlier races, and adds a point to every score for not
  finishing.
- A boat can be removed only while no token, finish, protest or published ruling names it. A draft
  doesn't hold it back, and can't then be previewed or published until it's mended.
- Of several discard steps, the largest count that has been reached applies, in whatever order they
  are listed.
- Redress replaces a result even if that makes it worse.
- Redress and a penalty in seconds clash even if the boat is disqualified, or the race abandoned.
- The jury marks a penalty nondiscardable, in its ruling. While the mark is in force, its race can't
  be abandoned, and it can't be published for a race that is.
- Boats that are level in every race share a rank.
- A penalty can't be removed. Changing its value, or the discards, rescores what's been published.
  Changing it to or from seconds gets 409 `penalty_kind`, even if no ruling names it.
- A rating can be corrected, but goes only when its boat is removed. One for a boat that isn't
  entered gets 404. A correction can move points in an earlier race, through an average for redress.
- A time needs a `Z` or an offset such as `+01:00`, may have a fraction only if that's zero, and is
  given back as it was written. A boat's own start may be before the sheet's.
- A sheet with times needs a `start`, even if every boat has its own. A boat without a time has no
  `start` or `laps`, and needs no rating.
- The most laps on a sheet may be those of a disqualified boat. Its results still show its times.
- A result's `adjustment` is the whole sum, even if that would take the boat's time below 1 second.
- The standings don't show a boat's adjustment, and a time decision adds no points to a `penalty`.
- A sheet with only statuses is timed just if it has a `start`.
- A time decision can be drafted for a race that's entered by places, and a draft never stops a race
  from being entered that way. One that's in force does.
- To correct an abandoned race's sheet for the record, the committee has to restore the race and
  abandon it again, so it's in the standings meanwhile.
- Neither a correction nor a change to `protest_minutes` moves a race's deadline.
- A protest can't be filed before its race's finishes are entered. A ruling may name any entered boat.
- A protest can be withdrawn after the deadline, or when its race is abandoned. It keeps its number,
  counts towards its filer's quota, and stops the removal of a boat that it names.
- If the jury discards its draft for a protest of its own, it can withdraw that protest after all.
- The jury can still read, preview and discard a draft for a protest that has since been withdrawn.
- A protest has one draft, which its jurors share. They may write one before reopening the hearing,
  but can't publish it until they have.
- A sail number or a penalty's code is 1 to 20 capital letters, digits or hyphens. A name has up to
  200 characters, and a description or a reason up to 4,000. A penalty is 0.1 to 1,000 points, or 1
  to 100 percent, or 1 to 86,400 seconds.
- Races are numbered from 1 to 100, and a ruling has up to 500 decisions. A series may have 100,000
  decisions in force, so those of a ruling that has been replaced don't count.
- A series may have 500 boats, 200 penalties, 5,000 tokens and 2,000 reopenings. Each boat may file
  200 protests and the jury 2,000, and a protest may have 50 hearings. A write that would go past one
  of those, or the limit on decisions, gets 409 `quota`.
- So does a write that would change the standings when they've had 10,000 editions in the last 24
  hours, unless it publishes a ruling. Every edition is kept, with no limit on the total.
