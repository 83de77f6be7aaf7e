// The route for one race's results, which are worked out afresh for each request.
import error
import json { Json }
import server/http { Request, SignedIn }
import server/verbs { Verbs }
import ./access
import ./in_force
import ./records
import ./scoring/finishes { Status }
import ./scoring/ratings { Rating }
import ./scoring/scorebook { Result }
import ./scoring/terms { Points, RaceNumber, Sail }
import ./state { database, Name, State }

pub fn add_routes(edit router: http.Router<Text>) {
  router.read("GET /series/:series/races/:number/results", show)
}

// Only a boat with a time has the fields after `points`.
data ResultView {
  boat: Sail,
  name: Name,
  status: Status,
  place: Int?,
  points: Points,
  rating: Rating?,
  laps: Int?,
  elapsed: Int?,
  adjustment: Int?,
  corrected: Int?,
}

pub data Results is Json { race: Int, results: List<ResultView> }

fn view(row: Result, name: Name) -> ResultView {
  Result { boat, status, place, points, timing } = row
  ResultView {
    boat,
    name,
    status,
    place,
    points,
    rating: timing?.rating,
    laps: timing?.laps,
    elapsed: timing?.elapsed,
    adjustment: timing?.adjustment,
    corrected: timing?.corrected,
  }
}

fn show(caller: SignedIn<Text>, request: Request, series: Str, number: RaceNumber) -> Results {
  database.read(request, state => show_reply(state, caller.id, series, number))
}

pub fn show_reply(state: State, user: Str, series: Str, race: RaceNumber) -> Results {
  access.permit(state, user, series, :view)
  if error.found(state.races.get((series, race))).is_abandoned {
    fail error.conflict("That race was abandoned, so it has no results.", code: "race_abandoned")
  }

  book = records.scorebook_of(state, series, in_force.by_protest(state, series))
  rows = book.results(race) else panic("a race that isn't abandoned is scored")
  results = rows.map(row => {
    boat = state.boats.get((series, row.boat)) else panic("only entered boats are scored")
    view(row, boat.name)
  })

  Results { race, results }
}
