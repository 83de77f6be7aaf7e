# Notes

## Open questions about the spec

- **May redress make a result worse?** The spec says that redress replaces the result with the
  average, so it does, even where the boat sailed better than its average. The jury sees that in
  its preview.
- **May a penalty cost more than not finishing?** The spec doesn't say. Here it can't, as in the
  Racing Rules of Sailing (44.3), so a boat near the back may pay less than the organizer's value.
- **What if the latest race doesn't break a tie?** The spec stops there. The program goes on to the
  race before it, and so on, as those rules do (A8.2). Boats that are level in every
  race share a rank.
- **Who marks a penalty nondiscardable?** Here the jury does, in its ruling. Organizers supply only
  what each penalty is worth.
- **May a race with a nondiscardable penalty be abandoned?** The spec says that such a penalty always
  counts, and doesn't mention abandoning. Here it may not until the jury lifts the mark, and no such
  penalty can be published for an abandoned race. The alternative is that it lapses with its race.
- **May organizers and race committees see a draft?** The spec only names competitors. Here nobody
  but the jury may. An organizer issues the jury's tokens, though, and so has to be trusted.
- **How much history may a series keep?** The spec leaves that to the builder. Here it keeps all of
  it, and only the pace is limited, so an official can add some gigabytes a day to the largest series.
  A limit on the total would have to drop old editions, or else stop all corrections.

## Rules that must always hold

1. Nobody outside the jury learns of a ruling before it's published, even from a rank or a total.
2. The standings follow from the stored finishes and the published rulings. When a race is
   corrected, every average that depends on it is corrected too.
3. A penalty marked nondiscardable always counts. Otherwise I discard my worst results, and as many
   as the organizer allows.
4. The lowest total wins. A tie goes to the better counted scores, from best to worst, and then to
   the latest race.
5. Only my series' committee enters its finishes, only its jury rules, and only its organizers set
   its entries and values. Nobody protests in my boat's name.
6. What was published stays on the record: no ruling and no edition of the standings is rewritten.
7. What the server has acknowledged survives a crash.

## Other rules that a user would notice

- Someone from another series gets 404, and someone in the wrong role gets 403.
- An operator can't read a series' results, but can appoint a new organizer at any time, even past
  the quota on tokens.
- Revoking an organizer's token leaves the tokens that they issued working.
- The standings are empty until a race is scored. Races count as later by their number, and not by
  when they were entered.
- A late entry counts as absent from earlier races, and adds a point to every score for not
  finishing.
- A boat can be removed only while no token, finish, protest or published ruling names it. A draft
  doesn't hold it back, and can't then be previewed or published until it's mended.
- Of several discard steps, the largest count that has been reached applies, in whatever order they
  are listed.
- A penalty can't be removed. Changing its value, or the discards, rescores what's been published.
- An abandoned race isn't scored or averaged. Entering its finishes again restores it, with its
  rulings and a new protest deadline, so give a resailed race a new number.
- Neither a correction nor a change to `protest_minutes` moves a race's deadline.
- A protest can't be filed before its race's finishes are entered, and can't be withdrawn: the jury
  dismisses it. A ruling may name any entered boat.
- A protest has one draft, which its jurors share. They may write one before reopening the hearing,
  but can't publish it until they have.
- A sail number or a penalty's code is 1 to 20 capital letters, digits or hyphens. A name has up to
  200 characters, and a description or a reason up to 4,000. A penalty is 0.1 to 1,000 points, or 1
  to 100 percent.
- Races are numbered from 1 to 100, and a ruling has up to 500 decisions. A series may have 100,000
  decisions in force, so those of a ruling that has been replaced don't count.
- A series may have 500 boats, 200 penalties, 5,000 tokens and 2,000 reopenings. Each boat may file
  200 protests and the jury 2,000, and a protest may have 50 hearings. A write that would go past one
  of those, or the limit on decisions, gets 409 `quota`.
- So does a write that would change the standings when they've had 10,000 editions in the last 24
  hours, unless it publishes a ruling.
