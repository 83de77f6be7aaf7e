// The routes for the standings, which are worked out afresh for each request.
import json { Json }
import server/http { Request, SignedIn }
import server/verbs { Verbs }
import ./access
import ./scoring/ranking { Standing }
import ./scoring/scorebook { Scorebook }
import ./state { database, State }

pub fn add_routes(edit router: http.Router<Text>) {
  router.read("GET /series/:series/standings", show)
}

pub fn published_scorebook(state: State, series: Str) -> Scorebook {
  races = state.races.all().under(series).to_list()
  penalties = state.penalties.all().under(series).to_list()
  Scorebook {
    boats: state.boats.all().under(series).keys().map(((_, sail)) => sail),
    races: races
      .filter(((_, race)) => not race.is_abandoned)
      .map((((_, number), race)) => (number, race.finishes)),
    discards: state.series_of(series).discards,
    penalties: Map.of(penalties, (((_, code), value)) => (code, value)),
  }
}

data StandingsView is Json { series: Text, standings: List<Standing> }

fn show(caller: SignedIn<Text>, request: Request, series: Str) -> StandingsView {
  database.read(request, state => {
    access.permit(state, caller.id, series, :view)
    StandingsView {
      series: state.series_of(series).name,
      standings: published_scorebook(state, series).standings(),
    }
  })
}
