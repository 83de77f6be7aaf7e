// The seconds that a jury's decisions add to a boat's time, or take off it.
import ./decisions { Decision, PenaltyValue, decisions_on }
import ./terms { PenaltyCode, RaceNumber }

// A boat that has no time decision in a race is left out.
pub type Adjustments = Map<(RaceNumber, Text), Int>

pub spec fn seconds_charged(decision: Decision, penalties: Map<PenaltyCode, PenaltyValue>) -> Int {
  if decision is :allowance(allowance) { return -allowance.seconds }
  :penalty(penalty) = decision else return 0
  if penalties.get(penalty.code) is some(:seconds(seconds)) { seconds } else { 0 }
}

// Returns none unless it's a time decision.
pub fn seconds_of(decision: Decision, penalties: Map<PenaltyCode, PenaltyValue>) -> Int? {
  claim (result else 0) == seconds_charged(decision, penalties)

  match decision {
    :penalty(penalty) if penalties.get(penalty.code) is some(:seconds(seconds)) => seconds
    :allowance(allowance) => -allowance.seconds
    :penalty(_) | :disqualification(_) | :redress(_) => none
  }
}

pub fn has_time_decision(decisions: [Decision], penalties: Map<PenaltyCode, PenaltyValue>) -> Bool {
  decisions.any(decision => seconds_of(decision, penalties) is not none)
}

pub fn is_time_penalty(decision: Decision, penalties: Map<PenaltyCode, PenaltyValue>) -> Bool {
  decision is :penalty(penalty) and penalties.get(penalty.code) is some(:seconds(_))
}

// Each boat's adjustment in each race is the sum of the decisions about it.
pub spec fn sums_up_seconds(
  adjustments: Adjustments,
  decisions: [(RaceNumber, Decision)],
  penalties: Map<PenaltyCode, PenaltyValue>,
) -> Bool {
  every race: RaceNumber {
    every boat: Text {
      (adjustments.get((race, boat)) else 0)
        == decisions_on(decisions, race, boat).sum(decision => seconds_charged(decision, penalties))
    }
  }
}

pub fn add_up_seconds(
  decisions: [(RaceNumber, Decision)],
  penalties: Map<PenaltyCode, PenaltyValue>,
) -> Adjustments {
  claim sums_up_seconds(result, decisions, penalties)

  var adjustments: Adjustments = Map()
  for at, (race, decision) in decisions {
    invariant sums_up_seconds(adjustments, decisions[..at], penalties)

    if seconds_of(decision, penalties) is some(seconds) {
      adjustments.get_or_insert((race, decision.boat()), 0) += seconds
    }
  }

  adjustments
}
