// Every edition of the standings that competitors could have seen, and what caused it.
import error
import json { Json }
import server/http { Request, SignedIn }
import server/store
import server/verbs { Verbs }
import ./access
import ./api { Page, Paging }
import ./scoring/ranking { Standing }
import ./standings
import ./state { database, Cause, Edition, State }

const max_editions_a_day = 10_000

type PastStandings = store.Table<(Text, Int, Int), Standing, store.OnDisk>

pub fn add_routes(edit router: http.Router<Text>) {
  router.read("GET /series/:series/history", list)
  router.read("GET /series/:series/history/:edition", show)
}

// The edition has these lines, and no others. Before the first one, edition 0 has none.
spec fn edition_is(lines: PastStandings, series: Str, edition: Int, rows: [Standing]) -> Bool {
  lines.count_in(:under((series, edition))) == rows.size
    and every line, row in rows { lines.row((series, edition, line)) == row }
}

// The series' latest edition is its published standings.
pub spec fn is_up_to_date(state: State, series: Str) -> Bool {
  latest = state.editions.count_in(:under(series))
  edition_is(state.past_standings, series, latest, standings.published(state, series))
}

// Call this at the end of any change to what the standings depend on, or `State.rules` won't be
// proved. It adds an edition if they are now different. The standings are saved whole, so that an
// edition stays as it was even if a later version of this program scores differently.
pub inline fn record(edit state: State, series: Str, cause: Cause, now: Moment) {
  current = standings.published(state, series)
  count = state.editions.count_under(series)
  if is_saved_as(state.past_standings, series, count, current) { return }

  // Hearings have quotas of their own, and nobody else's writes may hold up a ruling.
  if cause is not :protest(_) { check_pace(state, series, now) }
  state.editions.insert((series, count + 1), Edition { cause, published_at: now })
  save_as(edit state.past_standings, series, count + 1, current)
}

// Editions are never removed, so a limit on their total would freeze the standings for good.
fn check_pace(state: State, series: Str, now: Moment) {
  next = state.editions.count_under(series) + 1
  earlier = state.editions.get((series, next - max_editions_a_day)) else return

  // An edition is dated in the future if the clock has been set back since.
  if (now - earlier.published_at).abs() < 24h {
    fail error.conflict(
      "The standings may change at most {max_editions_a_day} times in a day.",
      code: "quota",
    )
  }
}

fn is_saved_as(lines: PastStandings, series: Str, edition: Int, rows: [Standing]) -> Bool {
  claim result == edition_is(lines, series, edition, rows)

  if lines.count_under((series, edition)) != rows.size { return false }
  for line, row in rows {
    if lines.get((series, edition, line)) != row { return false }
  }

  true
}

spec fn only_adds_to(
  before: PastStandings,
  after: PastStandings,
  series: Str,
  edition: Int,
) -> Bool {
  after.has_same_origin(before) and every key: (Text, Int, Int) {
    identical(after.row(key), before.row(key))
      or key.0 == series and key.1 == edition and before.row(key) is none
  }
}

fn save_as(edit lines: PastStandings, series: Str, edition: Int, rows: [Standing]) {
  claim edition_is(lines, series, edition, rows) and only_adds_to(old lines, lines, series, edition)

  if lines.count_under((series, edition)) > 0 { panic("an edition is only saved once") }
  for line, row in rows {
    invariant edition_is(lines, series, edition, rows[..line])

    lines.insert((series, edition, line), row)
  }
}

// Before the first edition, there are none.
fn standings_in(state: State, series: Str, edition: Int) -> List<Standing> {
  state.past_standings.all().under((series, edition)).values()
}

pub data EditionSummary is Json { edition: Int, published_at: Moment, cause: Cause }

pub data EditionView is Json {
  edition: Int,
  published_at: Moment,
  cause: Cause,
  standings: List<Standing>,
}

fn list(
  caller: SignedIn<Text>,
  request: Request,
  series: Str,
  paging: Paging,
) -> Page<EditionSummary> {
  database.read(request, state => list_reply(state, caller.id, series, paging))
}

pub fn list_reply(state: State, user: Str, series: Str, paging: Paging) -> Page<EditionSummary> {
  access.permit(state, user, series, :view)
  editions = state.editions.all().under(series)
  page = editions.page(paging.from, paging.limit, ((_, edition), row) => {
    EditionSummary { edition, published_at: row.published_at, cause: row.cause }
  })

  Page { items: page.items, next: page.next }
}

fn show(caller: SignedIn<Text>, request: Request, series: Str, edition: Int) -> EditionView {
  database.read(request, state => show_reply(state, caller.id, series, edition))
}

pub fn show_reply(state: State, user: Str, series: Str, edition: Int) -> EditionView {
  access.permit(state, user, series, :view)
  Edition { cause, published_at } = error.found(state.editions.get((series, edition)))
  EditionView { edition, published_at, cause, standings: standings_in(state, series, edition) }
}
