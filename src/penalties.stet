// The routes for the penalties that a jury can choose from. One can be given a new value, but isn't
// removed, so that a ruling never names one that's gone.
import error
import json { Json }
import server/http { Request, Response, SignedIn }
import server/verbs { Verbs }
import ./access
import ./api
import ./history
import ./scoring/decisions { PenaltyValue }
import ./scoring/terms { PenaltyCode }
import ./state { database, State }

const max_penalties = 200

pub fn add_routes(edit router: http.Router<Text>) {
  router.write("PUT /series/:series/penalties/:code", set)
  router.read("GET /series/:series/penalties", list)
}

data NewValue is Json { value: PenaltyValue }
pub data PenaltyView is Json { code: Text, value: PenaltyValue }
pub data Penalties is Json { items: List<PenaltyView> }

fn set(
  caller: SignedIn<Text>,
  request: Request,
  series: Str,
  code: PenaltyCode,
  new: NewValue,
) -> Response {
  database.write(request, caller, (state, tx) => {
    access.permit(state, tx.user_id, series, :organize)
    earlier = state.penalties.get((series, code))
    if earlier is some(value) and (value is :seconds(_)) != (new.value is :seconds(_)) {
      fail error.conflict("A penalty can't be changed to or from seconds.", code: "penalty_kind")
    }

    is_new = earlier is none
    if is_new {
      api.check_quota(state.penalties.count_under(series), max_penalties)
    }

    state.penalties.put((series, code), new.value)
    history.record(edit state, series, :penalty(code), tx.now)
    http.json_of(if is_new { 201 } else { 200 }, PenaltyView { code, value: new.value })
  })
}

fn list(caller: SignedIn<Text>, request: Request, series: Str) -> Penalties {
  database.read(request, state => list_reply(state, caller.id, series))
}

pub fn list_reply(state: State, user: Str, series: Str) -> Penalties {
  access.permit(state, user, series, :view)
  penalties = state.penalties.all().under(series).to_list()
  Penalties { items: penalties.map((((_, code), value)) => PenaltyView { code, value }) }
}
