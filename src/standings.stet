// A series' standings and their route. They are worked out afresh for each request.
import json { Json }
import server/http { Request, SignedIn }
import server/verbs { Verbs }
import ./access
import ./in_force
import ./records
import ./scoring/ranking { Standing }
import ./state { database, Decisions, State }

pub fn add_routes(edit router: http.Router<Text>) {
  router.read("GET /series/:series/standings", show)
}

pub fn published(state: State, series: Str) -> List<Standing> {
  records.scorebook_of(state, series, in_force.by_protest(state, series)).standings()
}

// The standings as they would be if this protest's ruling had these decisions.
pub fn if_ruled(state: State, series: Str, protest: Int, decisions: Decisions) -> List<Standing> {
  var by_protest = in_force.by_protest(state, series)
  by_protest[protest] = decisions
  records.scorebook_of(state, series, by_protest).standings()
}

pub data StandingsView is Json { series: Text, standings: List<Standing> }

fn show(caller: SignedIn<Text>, request: Request, series: Str) -> StandingsView {
  database.read(request, state => show_reply(state, caller.id, series))
}

pub fn show_reply(state: State, user: Str, series: Str) -> StandingsView {
  access.permit(state, user, series, :view)
  StandingsView { series: state.series_of(series).name, standings: published(state, series) }
}
