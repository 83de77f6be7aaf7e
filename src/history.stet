// Every edition of the standings that competitors could have seen, and what caused it.
import error
import json { Json }
import server/http { Request, SignedIn }
import server/verbs { Verbs }
import ./access
import ./api { Page, Paging }
import ./scoring/ranking { Standing }
import ./standings
import ./state { database, Cause, Edition, State }

const max_editions = 10_000

pub fn add_routes(edit router: http.Router<Text>) {
  router.read("GET /series/:series/history", list)
  router.read("GET /series/:series/history/:edition", show)
}

// Call this at the end of any change to what the standings depend on. It adds an edition if they
// are now different. The standings are saved whole, so that an edition stays as it was even if a
// later version of this program scores differently.
pub fn record(edit state: State, series: Str, cause: Cause, now: Moment) {
  current = standings.published(state, series)
  count = state.editions.count_under(series)
  if current == standings_in(state, series, count) { return }

  api.check_quota(count, max_editions)
  state.editions.insert((series, count + 1), Edition { cause, published_at: now })
  for line, standing in current {
    state.past_standings.insert((series, count + 1, line), standing)
  }
}

// Before the first edition, there are none.
fn standings_in(state: State, series: Str, edition: Int) -> List<Standing> {
  state.past_standings.all().under((series, edition)).values()
}

data EditionSummary is Json { edition: Int, published_at: Moment, cause: Cause }

data EditionView is Json {
  edition: Int,
  published_at: Moment,
  cause: Cause,
  standings: List<Standing>,
}

fn list(
  caller: SignedIn<Text>,
  request: Request,
  series: Str,
  paging: Paging,
) -> Page<EditionSummary> {
  database.read(request, state => {
    access.permit(state, caller.id, series, :view)
    editions = state.editions.all().under(series)
    page = editions.page(paging.from, paging.limit, ((_, edition), row) => {
      EditionSummary { edition, published_at: row.published_at, cause: row.cause }
    })

    Page { items: page.items, next: page.next }
  })
}

fn show(caller: SignedIn<Text>, request: Request, series: Str, edition: Int) -> EditionView {
  database.read(request, state => {
    access.permit(state, caller.id, series, :view)
    Edition { cause, published_at } = error.found(state.editions.get((series, edition)))
    EditionView { edition, published_at, cause, standings: standings_in(state, series, edition) }
  })
}
