// The routes for the standings, which are worked out afresh for each request.
import json { Json }
import server/http { Request, SignedIn }
import server/verbs { Verbs }
import ./access
import ./scoring/adjustments { seconds_of }
import ./scoring/ranking { Standing }
import ./scoring/scorebook { Scorebook }
import ./state { database, Decisions, State, Withdrawal, is_beside }
import ./scoring/terms { PenaltyCode, RaceNumber, Sail }
import ./scoring/finishes { Sheet }
import ./scoring/ratings { Ratings }
import ./scoring/decisions { Decision, PenaltyValue }

pub fn add_routes(edit router: http.Router<Text>) {
  router.read("GET /series/:series/standings", show)
}

// Each protest that has a ruling, with the last of its hearings to have one.
fn last_ruled(state: State, series: Str) -> Map<Int, Int> {
  claim every protest, hearing in result {
    state.rulings.row((series, protest, hearing)) is not none
  }

  claim every key: (Int, Int) {
    if state.rulings.row((series, key.0, key.1)) is not none {
      result.get(key.0) is some(last) and key.1 <= last
    }
  }

  var hearings = Map<Int, Int>()
  keys = state.rulings.all().under(series).keys()
  for at, (_, protest, hearing) in keys {
    invariant every number, last in hearings {
      state.rulings.row((series, number, last)) is not none
    }

    invariant every key in keys[..at] { hearings.get(key.1) is some(last) and key.2 <= last }

    hearings[protest] = max(hearing, hearings.get(protest) else hearing)
  }

  hearings
}

// Each protest's latest ruling replaces its earlier ones, and stands while a hearing is reopened.
pub fn decisions_in_force(state: State, series: Str) -> Map<Int, Decisions> {
  claim every protest: Int {
    match last_ruled(state, series).get(protest) {
      some(hearing) =>
        result.get(protest) == state.rulings.row((series, protest, hearing))?.findings.decisions
      none => not result.has(protest)
    }
  }

  var by_protest = Map<Int, Decisions>()
  for protest, hearing in last_ruled(state, series) {
    ruling = state.rulings.get((series, protest, hearing)) else panic("that key was just listed")
    by_protest[protest] = ruling.findings.decisions
  }

  by_protest
}

pub fn published(state: State, series: Str) -> List<Standing> {
  under(state, series, decisions_in_force(state, series))
}

// A withdrawal leaves every series' standings as they were. This is only here to be proved.
pub fn ignore_withdrawals(
  edit state: State,
  protest: (Text, Int),
  withdrawal: Withdrawal,
  series: Str,
) -> Bool fails nothing {
  claim result

  before = published(state, series)
  state.withdrawals.put(protest, withdrawal)
  published(state, series) == before
}

// Whether a ruling in force has made some boat's result in this race nondiscardable.
pub fn must_count(state: State, series: Str, race: RaceNumber) -> Bool {
  decisions = by_race(state, series, decisions_in_force(state, series))
  decisions.any(((of, decision)) => of == race and decision.must_count())
}

// Whether a ruling in force has a time decision for this race.
pub fn needs_times(state: State, series: Str, race: RaceNumber) -> Bool {
  decisions = by_race(state, series, decisions_in_force(state, series))
  penalties = penalties_of(state, series)
  decisions.any(((of, decision)) => of == race and seconds_of(decision, penalties) is not none)
}

// The decisions in force from the other protests about this one's race.
pub fn decisions_beside(state: State, series: Str, protest: Int) -> List<Decision> {
  claim every key: (Int, Int) {
    if is_beside(state, series, protest, key) {
      state.rulings.row((series, key.0, key.1)) is some(ruling)
        and every decision in ruling.findings.decisions { result.has(decision) }
    }
  }

  race = state.protests.get((series, protest))?.race
  in_force = decisions_in_force(state, series)
  var beside = List<Decision>()
  for other, decisions in in_force {
    invariant every number, ruled in in_force {
      if not _rest.has(number)
          and number != protest
          and state.protests.row((series, number))?.race == race {
        every decision in ruled { beside.has(decision) }
      }
    }

    if other != protest and state.protests.get((series, other))?.race == race {
      beside.extend(decisions)
    }
  }

  beside
}

// The standings from the stored finishes and ratings, under these decisions for each protest.
pub fn under(state: State, series: Str, by_protest: Map<Int, Decisions>) -> List<Standing> {
  scorebook_of(state, series, by_protest).standings()
}

pub fn scorebook_of(state: State, series: Str, by_protest: Map<Int, Decisions>) -> Scorebook {
  Scorebook {
    boats: boats_of(state, series),
    races: scored_races(state, series),
    discards: state.series_of(series).discards,
    ratings: ratings_of(state, series),
    penalties: penalties_of(state, series),
    decisions: by_race(state, series, by_protest),
  }
}

fn boats_of(state: State, series: Str) -> List<Sail> {
  claim every sail: Sail {
    result.has(sail) == (state.boats.row((series, sail)) is not none)
  }

  claim result.all_distinct(sail => sail)

  state.boats.all().under(series).keys().map(key => key.1)
}

fn scored_races(state: State, series: Str) -> List<(RaceNumber, Sheet)> {
  claim every (number, sheet) in result {
    state.races.row((series, number)) is some(race)
      and not race.is_abandoned
      and race.start == sheet.start
      and race.finishes == sheet.finishes
  }

  claim every number: RaceNumber {
    if state.races.row((series, number))?.is_abandoned == false {
      result.any(race => race.0 == number)
    }
  }

  claim every at in 1..result.size { result[at - 1].0 < result[at].0 }

  rows = state.races.all().under(series).to_list()
  prove every b in 0..rows.size {
    every a in 0..b { rows[a].0.1 < rows[b].0.1 }
  }

  rows.filter_map((((_, number), race)) => {
    if race.is_abandoned {
      none
    } else {
      (number, Sheet { start: race.start, finishes: race.finishes })
    }
  })
}

fn ratings_of(state: State, series: Str) -> Map<Sail, Ratings> {
  claim every sail: Sail { result.get(sail) == state.boats.row((series, sail))?.ratings }

  Map.of(state.boats.all().under(series).to_list(), (((_, sail), boat)) => (sail, boat.ratings))
}

pub fn penalties_of(state: State, series: Str) -> Map<PenaltyCode, PenaltyValue> {
  claim every code: PenaltyCode { result.get(code) == state.penalties.row((series, code)) }

  Map.of(state.penalties.all().under(series).to_list(), (((_, code), value)) => (code, value))
}

// Each decision applies once, to the race that its protest is about.
fn by_race(
  state: State,
  series: Str,
  by_protest: Map<Int, Decisions>,
) -> List<(RaceNumber, Decision)> {
  claim result == by_protest.entry_list().flat_map(entry => {
    entry.value.map(decision => (state.protests.row((series, entry.key))?.race else 1, decision))
  })

  var all = List<(RaceNumber, Decision)>()
  for number, decisions in by_protest {
    protest = state.protests.get((series, number)) else panic("a protest is never removed")
    all.append(decisions.map(decision => (protest.race, decision)))
  }

  all
}

pub data StandingsView is Json { series: Text, standings: List<Standing> }

fn show(caller: SignedIn<Text>, request: Request, series: Str) -> StandingsView {
  database.read(request, state => show_reply(state, caller.id, series))
}

pub fn show_reply(state: State, user: Str, series: Str) -> StandingsView {
  access.permit(state, user, series, :view)
  StandingsView { series: state.series_of(series).name, standings: published(state, series) }
}
