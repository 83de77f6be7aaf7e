// Reads a series' records from the store, in the form that the scorer takes.
import ./scoring/decisions { Decision, PenaltyValue }
import ./scoring/finishes { Sheet }
import ./scoring/ratings { Ratings }
import ./scoring/scorebook { Scorebook }
import ./scoring/terms { PenaltyCode, RaceNumber, Sail }
import ./state { Decisions, State }

// The stored finishes, ratings and values, with these decisions for each protest.
pub fn scorebook_of(state: State, series: Str, by_protest: Map<Int, Decisions>) -> Scorebook {
  Scorebook {
    boats: boats_of(state, series),
    races: scored_races(state, series),
    discards: state.series_of(series).discards,
    ratings: ratings_of(state, series),
    penalties: penalties_of(state, series),
    decisions: by_race(state, series, by_protest),
  }
}

fn boats_of(state: State, series: Str) -> List<Sail> {
  claim every sail: Sail {
    result.has(sail) == (state.boats.row((series, sail)) is not none)
  }

  claim result.all_distinct(sail => sail)

  state.boats.all().under(series).keys().map(key => key.1)
}

fn scored_races(state: State, series: Str) -> List<(RaceNumber, Sheet)> {
  claim every (number, sheet) in result {
    state.races.row((series, number)) is some(race)
      and not race.is_abandoned
      and race.start == sheet.start
      and race.finishes == sheet.finishes
  }

  claim every number: RaceNumber {
    if state.races.row((series, number))?.is_abandoned == false {
      result.any(race => race.0 == number)
    }
  }

  claim every at in 1..result.size { result[at - 1].0 < result[at].0 }

  rows = state.races.all().under(series).to_list()
  prove every b in 0..rows.size {
    every a in 0..b { rows[a].0.1 < rows[b].0.1 }
  }

  rows.filter_map((((_, number), race)) => {
    if race.is_abandoned {
      none
    } else {
      (number, Sheet { start: race.start, finishes: race.finishes })
    }
  })
}

fn ratings_of(state: State, series: Str) -> Map<Sail, Ratings> {
  claim every sail: Sail { result.get(sail) == state.boats.row((series, sail))?.ratings }

  Map.of(state.boats.all().under(series).to_list(), (((_, sail), boat)) => (sail, boat.ratings))
}

pub fn penalties_of(state: State, series: Str) -> Map<PenaltyCode, PenaltyValue> {
  claim every code: PenaltyCode { result.get(code) == state.penalties.row((series, code)) }

  Map.of(state.penalties.all().under(series).to_list(), (((_, code), value)) => (code, value))
}

// Each decision applies once, to the race that its protest is about.
fn by_race(
  state: State,
  series: Str,
  by_protest: Map<Int, Decisions>,
) -> List<(RaceNumber, Decision)> {
  // The `else 1` only gives the claim a race number to name, and any other would do. A protest that
  // isn't stored makes the loop panic, so no call that returns depends on it.
  claim result == by_protest.entry_list().flat_map(entry => {
    entry.value.map(decision => (state.protests.row((series, entry.key))?.race else 1, decision))
  })

  var all = List<(RaceNumber, Decision)>()
  for number, decisions in by_protest {
    protest = state.protests.get((series, number)) else panic("a protest is never removed")
    all.append(decisions.map(decision => (protest.race, decision)))
  }

  all
}
