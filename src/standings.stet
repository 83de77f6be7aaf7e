// The routes for the standings, which are worked out afresh for each request.
import json { Json }
import server/http { Request, SignedIn }
import server/verbs { Verbs }
import ./access
import ./scoring/ranking { Standing }
import ./scoring/scorebook { Scorebook }
import ./state { database, Decisions, State }

pub fn add_routes(edit router: http.Router<Text>) {
  router.read("GET /series/:series/standings", show)
}

// Each protest's latest ruling replaces its earlier ones, and stands while a hearing is reopened.
pub fn decisions_in_force(state: State, series: Str) -> Map<Int, Decisions> {
  var by_protest = Map<Int, Decisions>()
  for row in state.rulings.all().under(series) {
    by_protest[row.key().1] = row.value().findings.decisions
  }

  by_protest
}

pub fn published(state: State, series: Str) -> List<Standing> {
  under(state, series, decisions_in_force(state, series))
}

// The standings from the stored finishes, under these decisions for each protest.
pub fn under(state: State, series: Str, by_protest: Map<Int, Decisions>) -> List<Standing> {
  var book = Scorebook { boats: [], races: [], discards: state.series_of(series).discards }
  for row in state.boats.all().under(series) { book.boats.push(row.key().1) }
  for row in state.penalties.all().under(series) { book.penalties[row.key().1] = row.value() }
  for row in state.races.all().under(series) {
    race = row.value()
    if not race.is_abandoned { book.races.push((row.key().1, race.finishes)) }
  }

  for number, decisions in by_protest {
    protest = state.protests.get((series, number)) else panic("a protest is never removed")
    for decision in decisions { book.decisions.push((protest.race, decision)) }
  }

  book.standings()
}

data StandingsView is Json { series: Text, standings: List<Standing> }

fn show(caller: SignedIn<Text>, request: Request, series: Str) -> StandingsView {
  database.read(request, state => {
    access.permit(state, caller.id, series, :view)
    StandingsView { series: state.series_of(series).name, standings: published(state, series) }
  })
}
