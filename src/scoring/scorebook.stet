// Works out a series' standings from scratch, so that nothing can be left over from before a
// correction.
part results, rulebook

import json { Json }
import ./adjustments { Adjustments, add_up_seconds, seconds_charged, sums_up_seconds }
import ./decisions {
  Decision, PenaltyValue, Verdict, Verdicts, add_up, decisions_on, is_nondiscardable,
  tenths_charged,
}
import ./finishes { Finish, Sheet, Status }
import ./ranking { Card, Standing, favors_lower_totals, is_in_rank_order, rank, total_of }
import ./ratings { Rating, RatingFrom, Ratings, rating_in, with_rating }
import ./scores {
  Score, apply_verdicts, discard_worst, discards_are_used, discards_are_worst, follows_verdicts,
  has_redress, penalized, mean_of_places, must_count, nearest, points_for_place,
  points_without_place,
}
import ./terms { PenaltyCode, Points, RaceNumber, Sail, max_races }
import ./times { Laps, Timing, corrected_time, nearest_second }

type DiscardCount = Int where 0 <= it <= max_races

// Once this many races are scored, each boat discards `count` of them.
pub data DiscardStep { races: RaceNumber, count: DiscardCount }
  where count < races, "must leave at least one race to count"

pub DiscardStep is Json

pub type Discards = List<DiscardStep> where it.size <= max_races

// All that the standings depend on. `races` are the ones that are scored, earliest first.
pub data Scorebook {
  boats: List<Sail>,
  races: List<(RaceNumber, Sheet)>,
  discards: Discards,
  ratings: Map<Sail, Ratings> = Map(),
  penalties: Map<PenaltyCode, PenaltyValue> = Map(),
  decisions: List<(RaceNumber, Decision)> = [],
}

pub fn discards_allowed(steps: [DiscardStep], races: Size) -> Size {
  claim every step in steps {
    if step.races <= races { step.count <= result }
  }

  claim result == 0 or any step in steps { step.races <= races and step.count == result }

  var allowed: Size = 0
  for step in steps {
    if step.races <= races { allowed = max(allowed, step.count) }
  }

  allowed
}

spec fn is_fresh(score: Score, boat: Sail, verdicts: Verdicts) -> Bool {
  not score.discarded and score.verdict == verdicts.get((score.race, boat))
}

// These say just what the jury decided, and what it costs.
spec fn Scorebook.has_verdicts(self, verdicts: Verdicts) -> Bool {
  every race: RaceNumber {
    every boat: Text {
      verdict = verdicts.get((race, boat))
      decisions = decisions_on(@decisions, race, boat)
      (verdict?.penalty.units else 0) == decisions.sum(decision => @charge(decision))
        and (verdict?.disqualified else false) == @is_disqualified(race, boat)
        and (verdict?.redress else false) == decisions.any(decision => decision is :redress(_))
        and (verdict?.nondiscardable else false) == @is_marked(race, boat)
    }
  }
}

fn Scorebook.costs(self) -> Map<PenaltyCode, Points> {
  claim every code: PenaltyCode {
    result.get(code)?.units
      == @penalties.get(code).map(value => tenths_charged(value, @tenths_without_place()))
  }

  without_place = points_without_place(@boats.size)
  Map.of_pairs(@penalties.map((code, value) => (code, value.cost(without_place))))
}

fn Scorebook.verdicts(self) -> Verdicts {
  claim @has_verdicts(result)

  add_up(@decisions, @costs())
}

// Returns none for a boat without a time.
fn Scorebook.timing(
  self,
  race: RaceNumber,
  sheet: Sheet,
  most_laps: Laps,
  finish: Finish,
  adjustments: Adjustments,
) -> Timing? {
  claim if most_laps == sheet.most_laps() and sums_up_seconds(adjustments, @decisions, @penalties) {
    result?.corrected == @corrected(race, sheet, finish)
  }

  elapsed = try sheet.elapsed(finish)
  ratings = @ratings.get(finish.boat) else panic("a boat that has a time is never removed")
  rating = rating_in(ratings, race) else panic("a time needs a rating, which is never removed")
  adjustment = adjustments.get((race, finish.boat)) else 0
  corrected = corrected_time(elapsed + adjustment, rating, finish.laps else 1, most_laps)
  Timing { rating, laps: finish.laps, elapsed, adjustment, corrected }
}

// The positions of all the boats that have a place.
fn Scorebook.positions(
  self,
  race: RaceNumber,
  sheet: Sheet,
  verdicts: Verdicts,
  adjustments: Adjustments,
) -> List<Int> {
  claim if @has_verdicts(verdicts) and sums_up_seconds(adjustments, @decisions, @penalties) {
    result == sheet.finishes.filter_map(finish => @position(race, sheet, finish))
  }

  most_laps = sheet.most_laps()
  sheet.finishes.filter_map(finish => {
    timing = @timing(race, sheet, most_laps, finish, adjustments)
    position_kept(finish, timing, verdicts.get((race, finish.boat)))
  })
}

// Returns a score for each boat, in their order, before penalty points and redress. A disqualified
// boat loses its place, so those behind it move up.
fn Scorebook.score_race(
  self,
  race: RaceNumber,
  sheet: Sheet,
  verdicts: Verdicts,
  adjustments: Adjustments,
) -> List<Score> {
  claim result.size == @boats.size
  claim every at, score in result { score.race == race and is_fresh(score, @boats[at], verdicts) }
  claim if @has_verdicts(verdicts) and sums_up_seconds(adjustments, @decisions, @penalties) {
    every at, score in result {
      score.points.units == @tenths_as_sailed(race, sheet, @boats[at])
    }
  }

  finishes = sheet.finishes
  most_laps = sheet.most_laps()
  by_boat = Map.of(finishes, finish => (finish.boat, finish))
  positions = @positions(race, sheet, verdicts, adjustments)
  prove every boat: Sail {
    by_boat.get(boat) == finishes.last_where(finish => finish.boat == boat)
  }

  @boats.map(boat => {
    finish = by_boat.get(boat) else Finish { boat, status: :dnc }
    verdict = verdicts.get((race, boat))
    timing = @timing(race, sheet, most_laps, finish, adjustments)
    points = match position_kept(finish, timing, verdict) {
      some(position) => points_for_place(position, positions)
      none => points_without_place(@boats.size)
    }

    Score { race, status: finish.status, points, verdict }
  })
}

// A boat's position is its corrected time, or else the place that was entered. Lower is better.
fn position_kept(finish: Finish, timing: Timing?, verdict: Verdict?) -> Int? {
  if verdict?.disqualified == true { none } else { timing?.corrected else finish.place }
}

// With `scores_rightly`, which says that a score has to count just if the jury marked it, this
// means that no marked race is discarded.
spec fn discards_fairly(scores: [Score], allowed: Int) -> Bool {
  discards_are_worst(scores) and discards_are_used(scores, allowed)
}

fn Scorebook.cards(self, allowed: Size) -> List<Card> {
  claim result.map(card => card.boat) == @boats
  claim every card in result { discards_fairly(card.scores, allowed) }
  claim every card in result { @scores_rightly(card.boat, card.scores) }

  without_place = points_without_place(@boats.size)
  verdicts = @verdicts()
  adjustments = add_up_seconds(@decisions, @penalties)
  races = @races.map(((race, sheet)) => @score_race(race, sheet, verdicts, adjustments))
  var cards = List<Card>()
  for at, boat in @boats {
    sailed = races.map(race => race[at])
    prove every score in sailed { is_fresh(score, boat, verdicts) }
    var scores = apply_verdicts(sailed, without_place)
    proof verdicts_give_due(self, boat, sailed, scores, without_place)
    prove @scores_rightly(boat, scores)
    discard_worst(edit scores, allowed)
    cards.push(Card { boat, scores })
  }

  cards
}

pub fn Scorebook.standings(self) -> List<Standing> {
  claim result.size == if @races.is_empty() { 0 } else { @boats.size }

  // Each boat has one row, and no other boat has any.
  claim @races.is_empty() or is_permutation(result.map(row => row.boat), @boats)
  claim is_in_rank_order(result) and favors_lower_totals(result)
  claim every row in result { @scores_rightly(row.boat, row.scores) }
  claim every row in result { row.total.units == total_of(row.scores) }
  claim every row in result {
    discards_fairly(row.scores, discards_allowed(@discards, @races.size))
  }

  // No discard step lets a boat discard everything, and so win with no points.
  claim every row in result { row.scores.any(score => not score.discarded) }

  if @races.is_empty() { return [] }
  rank(@cards(discards_allowed(@discards, @races.size)))
}
