// What a jury can decide about a boat, and what its decisions add up to in each race.
import json { Json }
import ./terms { PenaltyCode, Points, RaceNumber, Sail }

pub type PenaltyPoints = Points where 0 < it <= 1_000
pub type Percent = Int where 1 <= it <= 100
pub type Seconds = Int where 1 <= it <= 86_400

// What the organizer says that a penalty costs. A percentage is of the score for not finishing.
pub type PenaltyValue = points(PenaltyPoints) | percent(Percent) | seconds(Seconds)
pub PenaltyValue is Json

// In tenths of a point, with a half going up.
pub spec fn tenths_charged(value: PenaltyValue, without_place: Int) -> Int {
  match value {
    :points(points) => points.units
    :percent(percent) => (without_place * percent + 50) / 100
    :seconds(_) => 0
  }
}

pub fn PenaltyValue.cost(self, without_place: Points) -> Points {
  require without_place >= 0
  claim result.units == tenths_charged(self, without_place.units)

  match self {
    :points(points) => points
    :percent(percent) =>
      without_place.mul_div(percent, 100, :half_up) else panic("a share is no more than the whole")
    :seconds(_) => 0
  }
}

pub data Penalty { boat: Sail, code: PenaltyCode, nondiscardable: Bool = false }
pub data Disqualification { boat: Sail, nondiscardable: Bool = false }
pub data Redress { boat: Sail }
pub data Allowance { boat: Sail, seconds: Seconds }

pub type Decision =
  | penalty(Penalty)
  | disqualification(Disqualification)
  | redress(Redress)
  | allowance(Allowance)

pub Decision is Json { tag = :member("type") }

pub fn Decision.boat(self) -> read Sail {
  match self {
    :penalty(penalty) => penalty.boat
    :disqualification(disqualification) => disqualification.boat
    :redress(redress) => redress.boat
    :allowance(allowance) => allowance.boat
  }
}

// All the decisions about one boat in one race, taken together. Their order makes no difference.
// What they do to its time is in adjustments.stet.
pub data Verdict {
  penalty: Points = 0,
  disqualified: Bool = false,
  redress: Bool = false,
  nondiscardable: Bool = false,
}

pub Verdict is Json

pub type Verdicts = Map<(RaceNumber, Text), Verdict>

pub spec fn is_nondiscardable(decision: Decision) -> Bool {
  match decision {
    :penalty(penalty) => penalty.nondiscardable
    :disqualification(disqualification) => disqualification.nondiscardable
    :redress(_) | :allowance(_) => false
  }
}

pub fn Decision.forbids_discard(self) -> Bool {
  claim result == is_nondiscardable(self)

  self is :penalty(Penalty { nondiscardable: true, .. })
    or self is :disqualification(Disqualification { nondiscardable: true, .. })
}

spec fn cost_of(decision: Decision, costs: Map<PenaltyCode, Points>) -> Int {
  if decision is :penalty(penalty) { costs.get(penalty.code)?.units else 0 } else { 0 }
}

fn Verdict.add(edit self, decision: Decision, costs: Map<PenaltyCode, Points>) {
  claim @penalty.units == (old @penalty).units + cost_of(decision, costs)
  claim @disqualified == (old @disqualified or decision is :disqualification(_))
  claim @redress == (old @redress or decision is :redress(_))
  claim @nondiscardable == (old @nondiscardable or is_nondiscardable(decision))

  match decision {
    :penalty(penalty) => {
      @penalty += costs.get(penalty.code)
        else panic("a penalty that a ruling names is never removed")
      if penalty.nondiscardable { @nondiscardable = true }
    }
    :disqualification(disqualification) => {
      @disqualified = true
      if disqualification.nondiscardable { @nondiscardable = true }
    }
    :redress(_) => @redress = true
    :allowance(_) => {}
  }
}

pub spec fn decisions_on(decisions: [(RaceNumber, Decision)], race: Int, boat: Str) -> [Decision] {
  decisions
    .filter(((of, decision)) => of == race and decision.boat() == boat)
    .map(((_, decision)) => decision)
}

// The verdict is what these decisions come to. With no decisions, there is none.
pub spec fn sums_up(
  verdict: Verdict?,
  decisions: [Decision],
  costs: Map<PenaltyCode, Points>,
) -> Bool {
  found = verdict else return decisions.size == 0
  decisions.size > 0
    and found.penalty.units == decisions.sum(decision => cost_of(decision, costs))
    and found.disqualified == decisions.any(decision => decision is :disqualification(_))
    and found.redress == decisions.any(decision => decision is :redress(_))
    and found.nondiscardable == decisions.any(decision => is_nondiscardable(decision))
}

pub spec fn sums_up_all(
  verdicts: Verdicts,
  decisions: [(RaceNumber, Decision)],
  costs: Map<PenaltyCode, Points>,
) -> Bool {
  every race: RaceNumber {
    every boat: Text {
      sums_up(verdicts.get((race, boat)), decisions_on(decisions, race, boat), costs)
    }
  }
}

pub fn add_up(decisions: [(RaceNumber, Decision)], costs: Map<PenaltyCode, Points>) -> Verdicts {
  claim sums_up_all(result, decisions, costs)

  var verdicts: Verdicts = Map()
  for at, (race, decision) in decisions {
    invariant sums_up_all(verdicts, decisions[..at], costs)

    verdicts.get_or_insert((race, decision.boat()), Verdict {}).add(decision, costs)
  }

  verdicts
}
