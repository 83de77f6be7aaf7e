test "a percentage is rounded to the nearest tenth, with a half going up" {
  expect PenaltyValue.percent(20).cost(without_place: 12) == 2.4
  expect PenaltyValue.percent(5).cost(without_place: 5) == 0.3
  expect PenaltyValue.percent(1).cost(without_place: 14) == 0.1
  expect PenaltyValue.points(1.5).cost(without_place: 14) == 1.5
}

test "penalties add up, and a later decision doesn't lift a nondiscardable mark" {
  decisions: List<(RaceNumber, Decision)> = [
    (1, :penalty(Penalty { boat: "A", code: "SCP", nondiscardable: true })),
    (1, :penalty(Penalty { boat: "A", code: "SCP" })),
    (1, :redress(Redress { boat: "A" })),
    (2, :disqualification(Disqualification { boat: "A" })),
  ]
  var costs = Map<PenaltyCode, Points>()
  costs["SCP"] = 2
  verdicts = add_up(decisions, costs)
  expect verdicts.get((1, "A")) == Verdict { penalty: 4, redress: true, nondiscardable: true }
  expect verdicts.get((2, "A")) == Verdict { disqualified: true }
  expect verdicts.size == 2 and verdicts == add_up(decisions.reversed(), costs)
}
