// One race's results: where each boat was placed, and how its time was corrected.
part of scorebook

// `place` is after disqualifications, and `points` are those in the standings.
pub data Result { boat: Sail, status: Status, place: Int?, points: Points, timing: Timing? }

// Returns none if that race isn't scored. It scores them all, since redress averages the others.
pub fn Scorebook.results(self, race: RaceNumber) -> List<Result>? {
  at = try @races.find_where(((number, _)) => number == race)
  sheet = @races[at].1
  most_laps = sheet.most_laps()
  verdicts = @verdicts()
  adjustments = add_up_seconds(@decisions, @penalties)
  positions = @positions(race, sheet, verdicts, adjustments)
  results = @cards(allowed: 0).map(card => {
    boat = card.boat
    finish = sheet.finishes.last_where(finish => finish.boat == boat)
      else Finish { boat, status: :dnc }
    timing = @timing(race, sheet, most_laps, finish, adjustments)
    position = position_kept(finish, timing, verdicts.get((race, boat)))
    place = position.map(own => 1 + positions.count(other => other < own))
    Result { boat, status: finish.status, place, points: card.scores[at].points, timing }
  })

  results.sorted_by(row => (row.place is none, row.place else 0, row.boat[..]))
}
