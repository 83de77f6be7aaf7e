// One race's results: where each boat was placed, and how its time was corrected.
part of scorebook

// `place` is after disqualifications, and `points` are those in the standings.
pub data Result { boat: Sail, status: Status, place: Int?, points: Points, timing: Timing? }

// The row has the corrected time, the place and the points that the rulebook gives its boat.
spec fn Scorebook.is_due(self, race: Int, sheet: Sheet, row: Result) -> Bool {
  finish = sheet.finishes.last_where(finish => finish.boat == row.boat)
  corrected = if finish is some(listed) { @corrected(race, sheet, listed) } else { none }
  row.timing?.corrected == corrected
    and row.place == @place(race, sheet, row.boat)
    and row.points.units == @tenths(race, sheet, row.boat)
}

// Boats in a dead heat share the best of the places that they use up.
fn place_among(positions: [Int], position: Int?) -> Int? {
  own = try position
  1 + positions.count(other => other < own)
}

// Returns none if that race isn't scored. It scores them all, since redress averages the others.
pub fn Scorebook.results(self, race: RaceNumber) -> List<Result>? {
  spec found = @races.find_where(((number, _)) => number == race)
  claim (result is none) == (found is none)
  claim if result is some(rows) { is_permutation(rows.map(row => row.boat), @boats) }
  claim if result is some(rows) and found is some(index) {
    every row in rows { @is_due(race, @races[index].1, row) }
  }

  at = try @races.find_where(((number, _)) => number == race)
  sheet = @races[at].1
  most_laps = sheet.most_laps()
  verdicts = @verdicts()
  adjustments = add_up_seconds(@decisions, @penalties)
  positions = @positions(race, sheet, verdicts, adjustments)
  results = @cards(allowed: 0).map(card => {
    boat = card.boat
    finish = sheet.finishes.last_where(finish => finish.boat == boat)
      else Finish { boat, status: :dnc }
    timing = @timing(race, sheet, most_laps, finish, adjustments)
    position = position_kept(finish, timing, verdicts.get((race, boat)))
    prove finish.boat == boat and position == @position(race, sheet, finish)
    place = place_among(positions, position)
    prove place == @place(race, sheet, boat)
    Result { boat, status: finish.status, place, points: card.scores[at].points, timing }
  })

  prove results.map(row => row.boat) == @boats
  prove every row in results { @is_due(race, sheet, row) }
  results.sorted_by(row => (row.place is none, row.place else 0, row.boat[..]))
}

// Of two boats that aren't disqualified, the lower corrected time is ahead, and equal ones are
// level.
pub proof fn lower_time_is_ahead(
  book: Scorebook,
  race: RaceNumber,
  sheet: Sheet,
  a: Result,
  b: Result,
) {
  require book.is_due(race, sheet, a) and not book.is_disqualified(race, a.boat)
  require book.is_due(race, sheet, b) and not book.is_disqualified(race, b.boat)
  claim if a.timing is some(time_a) and b.timing is some(time_b) {
    a.place is some(place_a)
      and b.place is some(place_b)
      and (place_a < place_b) == (time_a.corrected < time_b.corrected)
  }
}

// Setting a boat's rating changes nobody's place in a race before the one that it applies from.
pub proof fn rating_spares_earlier_races(
  before: Scorebook,
  after: Scorebook,
  rated: Sail,
  new: RatingFrom,
  race: RaceNumber,
  sheet: Sheet,
  boat: Sail,
) {
  require race < new.race and identical(after, Scorebook { ..before, ratings: after.ratings })
  require before.ratings.get(rated) is some(was)
    and after.ratings.get(rated) == with_rating(was, new)
  require every other: Sail {
    other == rated or after.ratings.get(other) == before.ratings.get(other)
  }

  claim after.place(race, sheet, boat) == before.place(race, sheet, boat)

  if before.ratings.get(rated) is some(earlier) and after.ratings.get(rated) is some(now) {
    prove rating_in(now, race) == rating_in(earlier, race)
    prove before.rating(race, rated) == rating_in(earlier, race)
    prove after.rating(race, rated) == rating_in(now, race)
  }

  prove every sail: Sail { after.rating(race, sail) == before.rating(race, sail) } by {
    cases sail == rated
  }

  prove every finish in sheet.finishes {
    after.position(race, sheet, finish) == before.position(race, sheet, finish)
  }
}
