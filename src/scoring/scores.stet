// One boat's score in each race, and which of them it discards.
import json { Json }
import ./finishes { Status }
import ./terms { Points, RaceNumber }

pub data Score { race: RaceNumber, status: Status, points: Points, discarded: Bool = false }
pub Score is Json

// A boat that has no place scores one more than the number of boats in the series.
pub fn points_without_place(entries: Size) -> Points { Points.units(10 * (entries + 1)) }

// `places` has every boat that was placed, including this one. Boats in a dead heat share the
// points for the places that they use up.
pub fn points_for_place(place: Int, places: [Int]) -> Points {
  ahead = places.count(other => other < place)
  level = places.count(other => other == place)
  Points.units(10 * ahead + 5 * (level + 1))
}

fn Score.can_be_discarded(self) -> Bool { not @discarded }

// Of equally bad scores, this finds the earliest.
fn find_next_discard(scores: [Score]) -> Size? {
  var worst: Size? = none
  for at, score in scores {
    if not score.can_be_discarded() { continue }
    if worst is some(so_far) and scores[so_far].points >= score.points { continue }
    worst = at
  }

  worst
}

pub fn discard_worst(edit scores: List<Score>, allowed: Size) {
  for _ in 0..allowed {
    worst = find_next_discard(scores) else return
    scores[worst].discarded = true
  }
}
