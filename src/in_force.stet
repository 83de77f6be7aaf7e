// Which of the jury's published decisions are in force. Each protest's latest ruling replaces its
// earlier ones, and stands while a hearing is reopened.
import ./scoring/decisions { Decision }
import ./scoring/terms { RaceNumber }
import ./state { Decisions, State }

// Each protest that has a ruling, with the last of its hearings to have one.
fn last_ruled(state: State, series: Str) -> Map<Int, Int> {
  claim every protest, hearing in result {
    state.rulings.row((series, protest, hearing)) is not none
  }

  claim every key: (Int, Int) {
    if state.rulings.row((series, key.0, key.1)) is not none {
      result.get(key.0) is some(last) and key.1 <= last
    }
  }

  var hearings = Map<Int, Int>()
  keys = state.rulings.all().under(series).keys()
  for at, (_, protest, hearing) in keys {
    invariant every number, last in hearings {
      state.rulings.row((series, number, last)) is not none
    }

    invariant every key in keys[..at] { hearings.get(key.1) is some(last) and key.2 <= last }

    hearings[protest] = max(hearing, hearings.get(protest) else hearing)
  }

  hearings
}

pub fn by_protest(state: State, series: Str) -> Map<Int, Decisions> {
  claim every protest: Int {
    match last_ruled(state, series).get(protest) {
      some(hearing) =>
        result.get(protest) == state.rulings.row((series, protest, hearing))?.findings.decisions
      none => not result.has(protest)
    }
  }

  var decisions = Map<Int, Decisions>()
  for protest, hearing in last_ruled(state, series) {
    ruling = state.rulings.get((series, protest, hearing)) else panic("that key was just listed")
    decisions[protest] = ruling.findings.decisions
  }

  decisions
}

// Whether this protest and hearing have a ruling, and no later hearing of that protest does.
spec fn is_latest_ruling(state: State, series: Str, key: (Int, Int)) -> Bool {
  (protest, hearing) = key
  state.rulings.row((series, protest, hearing)) is not none and every ruled: Int {
    if state.rulings.row((series, protest, ruled)) is not none { ruled <= hearing }
  }
}

// The decisions about one race. `except` is a protest whose ruling is about to be replaced.
pub fn for_race(
  state: State,
  series: Str,
  race: RaceNumber,
  except: Int? = none,
) -> List<Decision> {
  claim every key: (Int, Int) {
    if is_latest_ruling(state, series, key)
        and key.0 != except
        and state.protests.row((series, key.0))?.race == race {
      state.rulings.row((series, key.0, key.1)) is some(ruling)
        and every decision in ruling.findings.decisions { result.has(decision) }
    }
  }

  all = by_protest(state, series)
  var found = List<Decision>()
  for protest, decisions in all {
    invariant every number, ruled in all {
      if not _rest.has(number)
          and number != except
          and state.protests.row((series, number))?.race == race {
        every decision in ruled { found.has(decision) }
      }
    }

    if protest != except and state.protests.get((series, protest))?.race == race {
      found.extend(decisions)
    }
  }

  found
}
