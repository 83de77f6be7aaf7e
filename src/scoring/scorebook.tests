test "the largest count that has been reached applies, in whatever order the steps come" {
  steps = [DiscardStep { races: 8, count: 2 }, DiscardStep { races: 4, count: 1 }]
  expect [0, 3, 4, 7, 8, 100].map(races => discards_allowed(steps, races)) == [0, 0, 1, 1, 2, 2]
  expect discards_allowed([], 100) == 0
}

test "a boat that retires or isn't listed scores one more than the entries" {
  finishes = [Finish { boat: "C", place: 1 }, Finish { boat: "A", status: :ret }]
  scores = score_race(1, finishes, ["A", "B", "C"])
  expect scores.map(score => "{score.status} {score.points}")
    == ["ret 4.0", "dnc 4.0", "finished 1.0"]
}
