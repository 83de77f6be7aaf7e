fn scores_of(points: [Points]) -> List<Score> {
  var scores = List<Score>()
  for at, each_points in points {
    scores.push(Score { race: at + 1, status: :finished, points: each_points })
  }

  scores
}

fn discarded_races(take scores: List<Score>, allowed: Size) -> List<Int> {
  discard_worst(edit scores, allowed)
  scores.filter(score => score.discarded).map(score => Int(score.race))
}

test "a boat scores its place, and a dead heat shares the points" {
  expect [1, 2, 3].map(place => points_for_place(place, [3, 2, 1])) == [1, 2, 3]
  expect [1, 2, 4].map(place => points_for_place(place, [1, 2, 2, 4])) == [1, 2.5, 4]
  expect points_for_place(1, [1, 1, 1]) == 2
  expect points_without_place(entries: 7) == 8
}

test "the worst scores are discarded, and of equal ones the earliest" {
  scores = scores_of([2, 5, 1, 5, 3])
  expect discarded_races(scores, 0) == []
  expect discarded_races(scores, 1) == [2]
  expect discarded_races(scores, 3) == [2, 4, 5]
}
