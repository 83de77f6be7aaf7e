// README.md's rules for a boat's points, in tenths, for claims to use. They go straight from the
// sheets, ratings and decisions, and share only `Decision.boat` with the code that they describe.
part of scorebook

spec fn Scorebook.tenths_without_place(self) -> Int { 10 * (@boats.size + 1) }

spec fn Scorebook.is_disqualified(self, race: Int, boat: Str) -> Bool {
  decisions_on(@decisions, race, boat).any(decision => decision is :disqualification(_))
}

spec fn Scorebook.is_redressed(self, race: Int, boat: Str) -> Bool {
  decisions_on(@decisions, race, boat).any(decision => decision is :redress(_))
    and not @is_disqualified(race, boat)
}

spec fn Scorebook.rating(self, race: Int, boat: Str) -> Rating? {
  (try @ratings.get(boat)).last_where(from => from.race <= race)?.rating
}

spec fn seconds_sailed(sheet: Sheet, finish: Finish) -> Int? {
  start = try (finish.start else sheet.start)
  (try finish.time).seconds - start.seconds
}

spec fn Scorebook.adjustment(self, race: Int, boat: Str) -> Int {
  decisions_on(@decisions, race, boat).sum(decision => seconds_charged(decision, @penalties))
}

spec fn Scorebook.corrected(self, race: Int, sheet: Sheet, finish: Finish) -> Int? {
  seconds = (try seconds_sailed(sheet, finish)) + @adjustment(race, finish.boat)
  most_laps = sheet.finishes.filter_map(other => other.laps).max() else 1
  nearest_second(seconds, try @rating(race, finish.boat), finish.laps else 1, most_laps)
}

// What the boats that have a place are ordered by.
spec fn Scorebook.position(self, race: Int, sheet: Sheet, finish: Finish) -> Int? {
  if @is_disqualified(race, finish.boat) { return none }
  @corrected(race, sheet, finish) else finish.place
}

spec fn Scorebook.place(self, race: Int, sheet: Sheet, boat: Str) -> Int? {
  finish = try sheet.finishes.last_where(finish => finish.boat == boat)
  own = try @position(race, sheet, finish)
  1 + sheet.finishes.filter_map(other => @position(race, sheet, other)).count(other => other < own)
}

spec fn Scorebook.tenths_as_sailed(self, race: Int, sheet: Sheet, boat: Str) -> Int {
  finish =
    sheet.finishes.last_where(finish => finish.boat == boat) else return @tenths_without_place()
  own = @position(race, sheet, finish) else return @tenths_without_place()
  all = sheet.finishes.filter_map(other => @position(race, sheet, other))
  mean_of_places(1 + all.count(other => other < own), all.count(other => other <= own))
}

spec fn Scorebook.charge(self, decision: Decision) -> Int {
  :penalty(penalty) = decision else return 0
  value = @penalties.get(penalty.code) else return 0
  tenths_charged(value, @tenths_without_place())
}

spec fn Scorebook.with_penalties(self, tenths: Int, race: Int, boat: Str) -> Int {
  charges = decisions_on(@decisions, race, boat).sum(decision => @charge(decision))
  min(tenths + charges, @tenths_without_place())
}

spec fn Scorebook.average(self, boat: Str) -> Int? {
  others = @races.filter(((race, _)) => not @is_redressed(race, boat))
  if others.size == 0 { return none }
  sum = others.sum(
    ((race, sheet)) => @with_penalties(@tenths_as_sailed(race, sheet, boat), race, boat)
  )
  nearest(sum, others.size)
}

spec fn Scorebook.tenths(self, race: Int, sheet: Sheet, boat: Str) -> Int {
  average = if @is_redressed(race, boat) { @average(boat) } else { none }
  @with_penalties(average else @tenths_as_sailed(race, sheet, boat), race, boat)
}

spec fn Scorebook.is_marked(self, race: Int, boat: Str) -> Bool {
  decisions_on(@decisions, race, boat).any(decision => is_nondiscardable(decision))
}

// There's a score for each race, in order, with the points that it's due. It has to count only if
// the jury said so.
spec fn Scorebook.scores_rightly(self, boat: Str, scores: [Score]) -> Bool {
  scores.size == @races.size and every at, (race, sheet) in @races {
    scores[at].race == race
      and scores[at].points.units == @tenths(race, sheet, boat)
      and must_count(scores[at]) == @is_marked(race, boat)
  }
}

// A boat's scores before penalties and redress, each with the jury's verdict.
spec fn Scorebook.is_as_sailed(self, boat: Str, sailed: [Score]) -> Bool {
  sailed.size == @races.size and every at, (race, sheet) in @races {
    sailed[at].points.units == @tenths_as_sailed(race, sheet, boat)
      and has_redress(sailed[at]) == @is_redressed(race, boat)
      and (sailed[at].verdict?.penalty.units else 0)
        == decisions_on(@decisions, race, boat).sum(decision => @charge(decision))
  }
}

proof fn same_races_averaged(
  book: Scorebook,
  boat: Str,
  sailed: [Score],
  without_place: Points,
  count: Size,
) {
  require book.is_as_sailed(boat, sailed) and count <= sailed.size
  require without_place.units == book.tenths_without_place()

  spec scores = sailed[..count].filter(score => not has_redress(score))
  spec races = book.races[..count].filter(((race, _)) => not book.is_redressed(race, boat))
  claim scores.size == races.size
  claim scores.sum(score => penalized(score.points.units, score, without_place)) == races.sum(
    ((race, sheet)) => book.with_penalties(book.tenths_as_sailed(race, sheet, boat), race, boat)
  )

  if count > 0 {
    same_races_averaged(book, boat, sailed, without_place, count - 1)
  }
}

proof fn verdicts_give_due(
  book: Scorebook,
  boat: Str,
  sailed: [Score],
  scores: [Score],
  without_place: Points,
) {
  require book.is_as_sailed(boat, sailed) and follows_verdicts(scores, sailed, without_place)
  require without_place.units == book.tenths_without_place()
  claim every at, (race, sheet) in book.races {
    scores[at].points.units == book.tenths(race, sheet, boat)
  }

  same_races_averaged(book, boat, sailed, without_place, sailed.size)
}
