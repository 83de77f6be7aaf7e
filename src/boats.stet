// The routes for the boats that are entered in a series, and their ratings.
import error
import json { Json }
import server/http { Request, Response, SignedIn }
import server/verbs { Verbs }
import ./access
import ./api
import ./history
import ./scoring/ratings { Rating, RatingFrom, Ratings, rating_in, with_rating }
import ./scoring/terms { RaceNumber, Sail, max_boats }
import ./state { database, Boat, Name, State }

pub fn add_routes(edit router: http.Router<Text>) {
  router.write("PUT /series/:series/boats/:sail", enter)
  router.read("GET /series/:series/boats", list)
  router.write("DELETE /series/:series/boats/:sail", remove)
  router.write("PUT /series/:series/boats/:sail/ratings/:race", rate)
}

// Refuses a request that names a boat which isn't in the series.
pub fn check_entered(state: State, series: Str, sail: Sail) {
  if not state.boats.has((series, sail)) {
    refusal = error.conflict(code: "unknown_boat")
    fail api.about_boat(refusal, `Boat {boat} isn't entered in this series.`, sail)
  }
}

// Refuses a time that couldn't be corrected.
pub fn check_rated(state: State, series: Str, sail: Sail, race: RaceNumber) {
  if state.boats.get((series, sail)) is some(boat) and rating_in(boat.ratings, race) is not none {
    return
  }

  refusal = error.conflict(code: "no_rating")
  fail api.about_boat(refusal, `Boat {boat} has no rating for this race.`, sail)
}

data NewBoat is Json { name: Name }
data Named is Json { sail: Sail, name: Name }
pub data Entry is Json { sail: Sail, name: Name, ratings: Ratings }
pub data Entries is Json { items: List<Entry> }

fn enter(
  caller: SignedIn<Text>,
  request: Request,
  series: Str,
  sail: Sail,
  new: NewBoat,
) -> Response {
  database.write(request, caller, (state, tx) => {
    access.permit(state, tx.user_id, series, :organize)
    earlier = state.boats.get((series, sail))
    is_new = earlier is none
    if is_new { api.check_quota(state.boats.count_under(series), max_boats) }

    state.boats.put((series, sail), Boat { name: new.name, ratings: earlier?.ratings else [] })
    history.record(edit state, series, :boat(sail), tx.now)
    http.json_of(if is_new { 201 } else { 200 }, Named { sail, name: new.name })
  })
}

fn rate(
  caller: SignedIn<Text>,
  request: Request,
  series: Str,
  sail: Sail,
  race: RaceNumber,
  rating: Rating,
) -> Response {
  database.write(request, caller, (state, tx) => {
    access.permit(state, tx.user_id, series, :organize)
    boat = error.found(state.boats.get((series, sail)))
    is_new = not boat.ratings.any(from => from.race == race)

    new = RatingFrom { race, rating }
    state.boats.put((series, sail), Boat { ..boat, ratings: with_rating(boat.ratings, new) })
    history.record(edit state, series, :boat(sail), tx.now)
    http.json_of(if is_new { 201 } else { 200 }, new)
  })
}

fn list(caller: SignedIn<Text>, request: Request, series: Str) -> Entries {
  database.read(request, state => list_reply(state, caller.id, series))
}

pub fn list_reply(state: State, user: Str, series: Str) -> Entries {
  access.permit(state, user, series, :view)
  boats = state.boats.all().under(series).to_list()
  Entries {
    items: boats.map((((_, sail), boat)) => Entry { sail, name: boat.name, ratings: boat.ratings }),
  }
}

fn is_in_use(state: State, series: Str, sail: Sail) -> Bool {
  state.members.all().under(series).values().any(member => member.boat == sail)
    or state.protests.count_by(it => it.by, (series, sail)) > 0
    or state.protests.count_by(it => it.against, (series, sail)) > 0
    or state.rulings.all()
      .under(series)
      .any(row => row.value().findings.decisions.any(decision => decision.boat() == sail))
    or state.races.all()
      .under(series)
      .values()
      .any(race => race.finishes.any(finish => finish.boat == sail))
}

// This is for an entry that was a mistake, which would otherwise add a point to every DNF.
fn remove(caller: SignedIn<Text>, request: Request, series: Str, sail: Sail) -> Response {
  database.write(request, caller, (state, tx) => {
    access.permit(state, tx.user_id, series, :organize)
    if not state.boats.has((series, sail)) { fail error.not_found() }
    if is_in_use(state, series, sail) {
      fail error.conflict("Other records name that boat.", code: "boat_in_use")
    }

    state.boats.remove((series, sail))
    history.record(edit state, series, :boat(sail), tx.now)
    http.empty(204)
  })
}
