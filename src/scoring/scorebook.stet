// Works out a series' standings from scratch, so that nothing can be left over from before a
// correction.
import json { Json }
import ./decisions { Decision, PenaltyValue, Verdict, Verdicts, add_up }
import ./finishes { Finish, Finishes }
import ./ranking { Card, Standing, rank }
import ./scores { Score, apply_verdicts, discard_worst, points_for_place, points_without_place }
import ./terms { PenaltyCode, RaceNumber, Sail, max_races }

type DiscardCount = Int where 0 <= it <= max_races

// Once this many races are scored, each boat discards `count` of them.
pub data DiscardStep { races: RaceNumber, count: DiscardCount }
  where count < races, "must leave at least one race to count"

pub DiscardStep is Json

pub type Discards = List<DiscardStep> where it.size <= max_races

// All that the standings depend on. `races` are the ones that are scored, earliest first.
pub data Scorebook {
  boats: List<Sail>,
  races: List<(RaceNumber, Finishes)>,
  discards: Discards,
  penalties: Map<PenaltyCode, PenaltyValue> = Map(),
  decisions: List<(RaceNumber, Decision)> = [],
}

pub fn discards_allowed(steps: [DiscardStep], races: Size) -> Size {
  var allowed: Size = 0
  for step in steps {
    if step.races <= races { allowed = max(allowed, step.count) }
  }

  allowed
}

// Returns a score for each of `boats`, in their order, before penalties and redress. A disqualified
// boat loses its place, so those behind it move up.
fn score_race(
  race: RaceNumber,
  finishes: [Finish],
  boats: [Sail],
  verdicts: Verdicts,
) -> List<Score> {
  by_boat = Map.of(finishes, finish => (finish.boat, finish))
  places = finishes.filter_map(finish => place_kept(finish, verdicts.get((race, finish.boat))))
  boats.map(boat => {
    finish = by_boat.get(boat) else Finish { boat, status: :dnc }
    verdict = verdicts.get((race, boat))
    points = match place_kept(finish, verdict) {
      some(place) => points_for_place(place, places)
      none => points_without_place(boats.size)
    }

    Score { race, status: finish.status, points, verdict }
  })
}

fn place_kept(finish: Finish, verdict: Verdict?) -> Int? {
  if verdict?.disqualified == true { none } else { finish.place }
}

pub fn Scorebook.standings(self) -> List<Standing> {
  if @races.is_empty() { return [] }

  without_place = points_without_place(@boats.size)
  costs = Map.of_pairs(@penalties.map((code, value) => (code, value.cost(without_place))))
  verdicts = add_up(@decisions, costs)
  races = @races.map(((race, finishes)) => score_race(race, finishes, @boats, verdicts))
  allowed = discards_allowed(@discards, races.size)
  var cards = List<Card>()
  for at, boat in @boats {
    var scores = apply_verdicts(races.map(race => race[at]), without_place)
    discard_worst(edit scores, allowed)
    cards.push(Card { boat, scores })
  }

  rank(cards)
}
