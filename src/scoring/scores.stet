// One boat's score in each race, and which of them it discards.
import json { Json }
import ./decisions { Verdict }
import ./finishes { Status }
import ./terms { Points, RaceNumber }

// `status` is what the committee recorded, and `verdict` is what the jury made of it, if anything.
pub data Score {
  race: RaceNumber,
  status: Status,
  points: Points,
  verdict: Verdict? = none,
  discarded: Bool = false,
}

pub Score is Json

// A boat that has no place scores one more than the number of boats in the series.
pub fn points_without_place(entries: Size) -> Points {
  claim result.units == 10 * entries + 10

  Points.units(10 * (entries + 1))
}

// The mean, in tenths, of the places from `first` to `last`.
pub spec fn mean_of_places(first: Int, last: Int) -> Int { 10 * (first + last) / 2 }

// A position is a corrected time, or else the place that was entered, so only their order matters.
// `positions` has every boat that was placed, including this one. Boats in a dead heat share the
// points for the places that they use up.
pub fn points_for_place(position: Int, positions: [Int]) -> Points {
  claim result.units == mean_of_places(
    1 + positions.count(other => other < position),
    positions.count(other => other <= position),
  )

  // Nobody does better than winning, or worse than coming last.
  claim if positions.has(position) { 10 <= result.units <= 10 * positions.size }

  ahead = positions.count(other => other < position)
  level = positions.count(other => other == position)
  Points.units(10 * ahead + 5 * (level + 1))
}

// Finishing ahead of another boat always scores fewer points than it does.
pub proof fn better_place_scores_less(better: Int, worse: Int, positions: [Int]) {
  require better < worse and positions.has(better) and positions.has(worse)
  claim points_for_place(better, positions) < points_for_place(worse, positions)
}

// Redress doesn't lift a disqualification. That takes a reopened hearing.
fn Score.takes_average(self) -> Bool {
  @verdict is some(verdict) and verdict.redress and not verdict.disqualified
}

// A penalty never makes a score worse than not finishing.
fn Score.with_penalty(self, points: Points, without_place: Points) -> Points {
  min(points + (@verdict?.penalty else 0), without_place)
}

pub spec fn has_redress(score: Score) -> Bool {
  score.verdict is some(verdict) and verdict.redress and not verdict.disqualified
}

// What these tenths of a point come to with the score's penalty.
pub spec fn penalized(tenths: Int, score: Score, without_place: Points) -> Int {
  min(tenths + (score.verdict?.penalty.units else 0), without_place.units)
}

// The whole number that's nearest to `sum / count`, with a half rounded away from zero.
pub spec fn nearest(sum: Int, count: Int) -> Int {
  if count <= 0 { return 0 }
  if sum >= 0 { (2 * sum + count) / (2 * count) } else { -((count - 2 * sum) / (2 * count)) }
}

// The mean of the other races, in tenths.
spec fn mean_of_others(sailed: [Score], without_place: Points) -> Int? {
  others = sailed.filter(score => not has_redress(score))
  if others.size == 0 { return none }
  sum = others.sum(score => penalized(score.points.units, score, without_place))
  nearest(sum, others.size)
}

fn rounded_mean(tenths: Int, count: Int) -> Points {
  require count > 0
  claim result.units == nearest(tenths, count)

  Points.units(tenths).div(count, :half_up)
}

// Races with redress are all left out, so that no average depends on another. Returns none if that
// leaves nothing.
fn average_for_redress(sailed: [Score], without_place: Points) -> Points? {
  claim result?.units == mean_of_others(sailed, without_place)

  others = sailed.filter(score => not score.takes_average())
  if others.is_empty() { return none }
  tenths = others.sum(score => score.with_penalty(score.points, without_place).units)
  prove tenths == others.sum(score => penalized(score.points.units, score, without_place))
  rounded_mean(tenths, others.size)
}

// Each score is the one that was sailed, or the average if it has redress, and then its penalty.
pub spec fn follows_verdicts(scores: [Score], sailed: [Score], without_place: Points) -> Bool {
  scores.size == sailed.size and every at, score in sailed {
    mean = if has_redress(score) { mean_of_others(sailed, without_place) } else { none }
    scores[at].points.units == penalized(mean else score.points.units, score, without_place)
  }
}

// `sailed` has the points for where the boat was placed. They stand until there's a race to
// average.
pub fn apply_verdicts(sailed: [Score], without_place: Points) -> List<Score> {
  claim result.size == sailed.size
  claim every at, score in sailed { result[at] == Score { ..score, points: result[at].points } }
  claim follows_verdicts(result, sailed, without_place)

  average = average_for_redress(sailed, without_place)
  sailed.map(score => {
    points = if score.takes_average() { average else score.points } else { score.points }
    Score { ..score, points: score.with_penalty(points, without_place) }
  })
}

pub spec fn must_count(score: Score) -> Bool {
  score.verdict is some(verdict) and verdict.nondiscardable
}

fn Score.can_be_discarded(self) -> Bool { not @discarded and @verdict?.nondiscardable != true }

// Of equally bad scores, this finds the earliest.
fn find_next_discard(scores: [Score]) -> Size? {
  claim (result is none) == every score in scores { score.discarded or must_count(score) }
  claim if result is some(found) {
    found < scores.size and scores[found].can_be_discarded() and every score in scores {
      if score.can_be_discarded() { score.points <= scores[found].points }
    }
  }

  var worst: Size? = none
  for at, score in scores {
    if not score.can_be_discarded() { continue }
    if worst is some(so_far) and scores[so_far].points >= score.points { continue }
    worst = at
  }

  worst
}

spec fn differ_only_in_discards(a: [Score], b: [Score]) -> Bool {
  a.size == b.size
    and every at, score in a { b[at] == Score { ..score, discarded: b[at].discarded } }
}

// Nothing that has to count is discarded, and nothing is kept that's worse than what was.
pub spec fn discards_are_worst(scores: [Score]) -> Bool {
  every dropped in scores {
    if dropped.discarded {
      not must_count(dropped) and every kept in scores {
        kept.discarded or must_count(kept) or kept.points <= dropped.points
      }
    }
  }
}

// Every discard that's allowed is used, unless all that's left has to count.
pub spec fn discards_are_used(scores: [Score], allowed: Int) -> Bool {
  used = scores.count(score => score.discarded)
  used == allowed
    or used < allowed and every score in scores { score.discarded or must_count(score) }
}

pub fn discard_worst(edit scores: List<Score>, allowed: Size) {
  require scores.all(score => not score.discarded)
  claim differ_only_in_discards(old scores, scores)
  claim discards_are_worst(scores) and discards_are_used(scores, allowed)

  for used in 0..allowed {
    invariant scores.count(score => score.discarded) == used

    worst = find_next_discard(scores) else return
    scores[worst].discarded = true
  }
}
