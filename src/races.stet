// The routes by which a race committee enters, corrects, abandons and restores races.
import error
import json { Json }
import server/http { Request, Response, SignedIn }
import server/verbs { Verbs }
import ./access
import ./api
import ./boats
import ./history
import ./in_force
import ./records
import ./scoring/adjustments { has_time_decision }
import ./scoring/finishes {
  Finishes, Sheet, has_all_laps_or_none, has_places_in_order, has_repeated_boat,
}
import ./scoring/terms { RaceNumber }
import ./scoring/times { Time }
import ./state { database, Race, Series, State }

pub fn add_routes(edit router: http.Router<Text>) {
  router.write("PUT /series/:series/races/:number", enter)
  router.write("POST /series/:series/races/:number/abandon", abandon)
  router.write("POST /series/:series/races/:number/restore", restore)
  router.read("GET /series/:series/races/:number", show)
  router.read("GET /series/:series/races", list)
}

pub data RaceView is Json {
  number: Int,
  abandoned: Bool,
  protest_deadline: Moment,
  start: Time?,
  finishes: Finishes,
}

pub data Races is Json { items: List<RaceView> }

fn view(number: RaceNumber, race: Race) -> RaceView {
  RaceView {
    number,
    abandoned: race.is_abandoned,
    protest_deadline: race.protest_deadline,
    start: race.start,
    finishes: race.finishes,
  }
}

// The time for protests starts when a race is first entered, and again when it's restored.
fn new_deadline(series: Series, now: Moment) -> Moment { now + 1m * series.protest_minutes }

// These need nothing that's stored, so they come first, even before the caller's role is checked.
fn check_sheet(sheet: Sheet) {
  error.check(
    sheet.is_of_one_kind(),
    "A sheet has either places, or a start and times.",
    code: "mixed_sheet",
  )
  error.check(
    not has_repeated_boat(sheet.finishes),
    "A boat is listed twice.",
    code: "repeated_boat",
  )
  error.check(
    has_places_in_order(sheet.finishes),
    "Places have to run 1, 2, 3, or with a dead heat 1, 1, 3.",
    code: "bad_places",
  )
  error.check(
    sheet.has_times_in_range(),
    "A boat has to finish from 1 second to 30 days after its start.",
    code: "bad_times",
  )
  error.check(
    has_all_laps_or_none(sheet.finishes),
    "Give laps for every boat that has a time, or for none.",
    code: "bad_laps",
  )
}

// Whether the sheet may be saved for this race, in place of any `earlier` one. The first check to
// fail gives the refusal, so their order is part of the API.
fn check_entry(state: State, series: Str, number: RaceNumber, earlier: Race?, sheet: Sheet) {
  if earlier is some(race) { check_not_abandoned(race) }
  check_boats_entered(state, series, sheet)
  check_timed_boats_rated(state, series, number, sheet)
  if earlier is some(race) {
    check_needed_times_stay(state, series, number, race, sheet)
    check_none_left_out(race, sheet)
  }
}

fn check_not_abandoned(race: Race) {
  if race.is_abandoned {
    fail error.conflict(
      "That race was abandoned. Either restore it, or give a resail a new number.",
      code: "race_abandoned",
    )
  }
}

fn check_boats_entered(state: State, series: Str, sheet: Sheet) {
  for finish in sheet.finishes { boats.check_entered(state, series, finish.boat) }
}

fn check_timed_boats_rated(state: State, series: Str, number: RaceNumber, sheet: Sheet) {
  for finish in sheet.finishes {
    if finish.time is not none { boats.check_rated(state, series, finish.boat, number) }
  }
}

// A race stays timed while it has a time decision in force.
fn check_needed_times_stay(
  state: State,
  series: Str,
  number: RaceNumber,
  earlier: Race,
  sheet: Sheet,
) {
  // A time decision is only published for a timed race, so one that's entered by places has none.
  // That spares most corrections from reading all of the series' rulings.
  if earlier.start is none or sheet.start is not none { return }

  decisions = in_force.for_race(state, series, number)
  if has_time_decision(decisions, records.penalties_of(state, series)) {
    fail error.conflict(
      "That race has a time decision, which the jury has to lift first.",
      code: "not_timed",
    )
  }
}

// A place or a time is only taken away on purpose, by listing its boat with a status.
fn check_none_left_out(earlier: Race, sheet: Sheet) {
  listed = Set.of(sheet.finishes.map(finish => finish.boat))
  for finish in earlier.finishes {
    if finish.status is :finished and not listed.has(finish.boat) {
      fail api.about_boat(
        error.conflict(code: "boat_left_out"),
        `Boat {boat} has a place or a time in that race. List it again, or with a status such as dnc.`,
        finish.boat,
      )
    }
  }
}

// A correction sends the whole sheet again, and doesn't extend the time for protests.
fn enter(
  caller: SignedIn<Text>,
  request: Request,
  series: Str,
  number: RaceNumber,
  sheet: Sheet,
) -> Response {
  check_sheet(sheet)

  database.write(request, caller, (state, tx) => {
    access.permit(state, tx.user_id, series, :enter_finishes)
    earlier = state.races.get((series, number))
    check_entry(state, series, number, earlier, sheet)

    protest_deadline = earlier?.protest_deadline else new_deadline(state.series_of(series), tx.now)
    race = Race { start: sheet.start, finishes: sheet.finishes, protest_deadline }
    state.races.put((series, number), race)
    history.record(edit state, series, :race(number), tx.now)
    http.json_of(if earlier is none { 201 } else { 200 }, view(number, race))
  })
}

// The race stays on the record, but isn't scored unless it's restored.
fn abandon(caller: SignedIn<Text>, request: Request, series: Str, number: RaceNumber) -> Response {
  database.write(request, caller, (state, tx) => {
    access.permit(state, tx.user_id, series, :enter_finishes)
    race = Race { ..error.found(state.races.get((series, number))), is_abandoned: true }
    if in_force.for_race(state, series, number).any(decision => decision.forbids_discard()) {
      fail error.conflict(
        "That race has a nondiscardable penalty, which the jury has to lift first.",
        code: "must_count",
      )
    }

    state.races.put((series, number), race)
    history.record(edit state, series, :race(number), tx.now)
    http.json_of(200, view(number, race))
  })
}

// The race is scored again, from its stored sheet and its rulings.
fn restore(caller: SignedIn<Text>, request: Request, series: Str, number: RaceNumber) -> Response {
  database.write(request, caller, (state, tx) => {
    access.permit(state, tx.user_id, series, :enter_finishes)
    earlier = error.found(state.races.get((series, number)))
    if not earlier.is_abandoned {
      fail error.conflict("That race isn't abandoned.", code: "not_abandoned")
    }

    protest_deadline = new_deadline(state.series_of(series), tx.now)
    race = Race { ..earlier, is_abandoned: false, protest_deadline }
    state.races.put((series, number), race)
    history.record(edit state, series, :race(number), tx.now)
    http.json_of(200, view(number, race))
  })
}

fn show(caller: SignedIn<Text>, request: Request, series: Str, number: RaceNumber) -> RaceView {
  database.read(request, state => show_reply(state, caller.id, series, number))
}

pub fn show_reply(state: State, user: Str, series: Str, number: RaceNumber) -> RaceView {
  access.permit(state, user, series, :view)
  view(number, error.found(state.races.get((series, number))))
}

fn list(caller: SignedIn<Text>, request: Request, series: Str) -> Races {
  database.read(request, state => list_reply(state, caller.id, series))
}

pub fn list_reply(state: State, user: Str, series: Str) -> Races {
  access.permit(state, user, series, :view)
  races = state.races.all().under(series).to_list()
  Races { items: races.map((((_, number), race)) => view(number, race)) }
}
