// One boat's score in each race, and which of them it discards.
import json { Json }
import ./decisions { Verdict }
import ./finishes { Status }
import ./terms { Points, RaceNumber }

// `status` is what the committee recorded, and `verdict` is what the jury made of it, if anything.
pub data Score {
  race: RaceNumber,
  status: Status,
  points: Points,
  verdict: Verdict? = none,
  discarded: Bool = false,
}

pub Score is Json

// A boat that has no place scores one more than the number of boats in the series.
pub fn points_without_place(entries: Size) -> Points { Points.units(10 * (entries + 1)) }

// `places` has every boat that was placed, including this one. Boats in a dead heat share the
// points for the places that they use up.
pub fn points_for_place(place: Int, places: [Int]) -> Points {
  ahead = places.count(other => other < place)
  level = places.count(other => other == place)
  Points.units(10 * ahead + 5 * (level + 1))
}

// Redress doesn't lift a disqualification. That takes a reopened hearing.
fn Score.takes_average(self) -> Bool {
  @verdict is some(verdict) and verdict.redress and not verdict.disqualified
}

// A penalty never makes a score worse than not finishing.
fn Score.with_penalty(self, points: Points, without_place: Points) -> Points {
  min(points + (@verdict?.penalty else 0), without_place)
}

// Races with redress are all left out, so that no average depends on another. Returns none if that
// leaves nothing.
fn average_for_redress(sailed: [Score], without_place: Points) -> Points? {
  others = sailed.filter(score => not score.takes_average())
  if others.is_empty() { return none }
  others.sum(score => score.with_penalty(score.points, without_place)).div(others.size, :half_up)
}

// `sailed` has the points for where the boat was placed. They stand until there's a race to
// average.
pub fn apply_verdicts(sailed: [Score], without_place: Points) -> List<Score> {
  average = average_for_redress(sailed, without_place)
  sailed.map(score => {
    points = if score.takes_average() { average else score.points } else { score.points }
    Score { ..score, points: score.with_penalty(points, without_place) }
  })
}

fn Score.can_be_discarded(self) -> Bool { not @discarded and @verdict?.nondiscardable != true }

// Of equally bad scores, this finds the earliest.
fn find_next_discard(scores: [Score]) -> Size? {
  var worst: Size? = none
  for at, score in scores {
    if not score.can_be_discarded() { continue }
    if worst is some(so_far) and scores[so_far].points >= score.points { continue }
    worst = at
  }

  worst
}

pub fn discard_worst(edit scores: List<Score>, allowed: Size) {
  for _ in 0..allowed {
    worst = find_next_discard(scores) else return
    scores[worst].discarded = true
  }
}
