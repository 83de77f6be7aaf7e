# Notes

## Open questions about the spec

- **May redress make a result worse?** The spec says that redress replaces the result with the
  average, so it does, even where the boat sailed better than its average. The jury sees that in
  its preview.
- **What if the latest race doesn't break a tie?** The spec stops there. The program goes on to the
  race before it, and so on, as the Racing Rules of Sailing do (A8.2). Boats that are level in every
  race share a rank.
- **Who marks a penalty nondiscardable?** Here the jury does, in its ruling. Organizers supply only
  what each penalty is worth.
- **May organizers and race committees see a draft?** The spec only names competitors. Here nobody
  but the jury may. An organizer issues the jury's tokens, though, and so has to be trusted.

## Rules that must always hold

1. Nobody outside the jury learns of a ruling before it's published, even from a rank or a total.
2. The standings follow from the stored finishes and the published rulings. When a race is
   corrected, every average that depends on it is corrected too.
3. A penalty marked nondiscardable always counts. Otherwise I discard my worst results, and as many
   as the organizer allows.
4. The lowest total wins. A tie goes to the better counted scores, from best to worst, and then to
   the latest race.
5. Only my series' committee enters its finishes, only its jury rules, and only its organizers set
   its entries and values. Nobody protests in my boat's name.
6. What was published stays on the record: no ruling and no edition of the standings is rewritten.
7. What the server has acknowledged survives a crash.
