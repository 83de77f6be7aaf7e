// The routes for a series itself.
import json { Json }
import server/http { Created, Reply, Request, Response, SignedIn, Staff }
import server/verbs { Verbs }
import ./access
import ./api { Page, Paging }
import ./history
import ./scoring/scorebook { Discards }
import ./state { database, Name, ProtestMinutes, Series, State }

pub fn add_routes(edit router: http.Router<Text>) {
  router.write("POST /series", create)
  router.read("GET /series", list)
  router.read("GET /series/:series", show)
  router.write("PATCH /series/:series", change)
}

data NewSeries is Json { name: Name }
data Settings is Json { name: Name, discards: Discards, protest_minutes: ProtestMinutes }
pub data SeriesView is Json { id: Text, name: Text, discards: Discards, protest_minutes: Int }

fn view(id: Str, series: Series) -> SeriesView {
  SeriesView {
    id,
    name: series.name,
    discards: series.discards,
    protest_minutes: series.protest_minutes,
  }
}

fn create(operator: Staff<Text>, request: Request, new: NewSeries) -> Response {
  database.write(request, operator, (state, _) => {
    (id, series) = (api.random_id(), Series { name: new.name })
    state.series.insert(id, series)
    Created(view(id, series)).respond()
  })
}

fn list(_: Staff<Text>, request: Request, paging: Paging) -> Page<SeriesView> {
  database.read(request, state => list_reply(state, paging))
}

pub fn list_reply(state: State, paging: Paging) -> Page<SeriesView> {
  page = state.series.all().page(paging.from, paging.limit, (id, series) => view(id, series))
  Page { items: page.items, next: page.next }
}

fn show(caller: SignedIn<Text>, request: Request, series: Str) -> SeriesView {
  database.read(request, state => show_reply(state, caller.id, series))
}

pub fn show_reply(state: State, user: Str, series: Str) -> SeriesView {
  access.permit(state, user, series, :view)
  view(series, state.series_of(series))
}

fn patched(series: Series, patch: http.Patch<Settings>) -> Series {
  current = Settings {
    name: series.name,
    discards: series.discards,
    protest_minutes: series.protest_minutes,
  }

  Settings { name, discards, protest_minutes } = patch.applied_to(current)
  Series { name, discards, protest_minutes }
}

fn change(
  caller: SignedIn<Text>,
  request: Request,
  series: Str,
  patch: http.Patch<Settings>,
) -> Response {
  database.write(request, caller, (state, tx) => {
    access.permit(state, tx.user_id, series, :organize)
    changed = patched(state.series_of(series), patch)
    state.series.put(series, changed)
    history.record(edit state, series, :discards, tx.now)
    http.json_of(200, view(series, changed))
  })
}
