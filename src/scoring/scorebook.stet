// Works out a series' standings from scratch, so that nothing can be left over from before a
// correction.
import json { Json }
import ./finishes { Finish, Finishes }
import ./ranking { Card, Standing, rank }
import ./scores { Score, discard_worst, points_for_place, points_without_place }
import ./terms { RaceNumber, Sail, max_races }

type DiscardCount = Int where 0 <= it <= max_races

// Once this many races are scored, each boat discards `count` of them.
pub data DiscardStep { races: RaceNumber, count: DiscardCount }
  where count < races, "must leave at least one race to count"

pub DiscardStep is Json

pub type Discards = List<DiscardStep> where it.size <= max_races

// All that the standings depend on. `races` are the ones that are scored, earliest first.
pub data Scorebook { boats: List<Sail>, races: List<(RaceNumber, Finishes)>, discards: Discards }

pub fn discards_allowed(steps: [DiscardStep], races: Size) -> Size {
  var allowed: Size = 0
  for step in steps {
    if step.races <= races { allowed = max(allowed, step.count) }
  }

  allowed
}

// Returns a score for each of `boats`, in their order.
fn score_race(race: RaceNumber, finishes: [Finish], boats: [Sail]) -> List<Score> {
  by_boat = Map.of(finishes, finish => (finish.boat, finish))
  places = finishes.filter_map(finish => finish.place).map(place => Int(place))
  boats.map(boat => {
    finish = by_boat.get(boat) else Finish { boat, status: :dnc }
    points = match finish.place {
      some(place) => points_for_place(place, places)
      none => points_without_place(boats.size)
    }

    Score { race, status: finish.status, points }
  })
}

pub fn Scorebook.standings(self) -> List<Standing> {
  if @races.is_empty() { return [] }

  races = @races.map(((race, finishes)) => score_race(race, finishes, @boats))
  allowed = discards_allowed(@discards, races.size)
  var cards = List<Card>()
  for at, boat in @boats {
    var scores = races.map(race => race[at])
    discard_worst(edit scores, allowed)
    cards.push(Card { boat, scores })
  }

  rank(cards)
}
