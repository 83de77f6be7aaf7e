// The routes for filing, withdrawing and reading protests, which everyone in a series may see.
import error
import json { Json }
import server/http { Request, Response, SignedIn }
import server/verbs { Verbs }
import ./access
import ./api { Page, Paging }
import ./boats
import ./scoring/terms { RaceNumber, Sail }
import ./standings
import ./state { database, Decisions, Protest, Reopening, Ruling, State, Statement, Withdrawal }

const max_protests_by_boat = 200
const max_protests_by_jury = 2_000

pub fn add_routes(edit router: http.Router<Text>) {
  router.write("POST /series/:series/protests", file)
  router.read("GET /series/:series/protests", list)
  router.read("GET /series/:series/protests/:number", show)
  router.write("POST /series/:series/protests/:number/withdraw", withdraw)
}

type Progress = open | decided | reopened | withdrawn

data RulingView { hearing: Int, published_at: Moment, reasons: Text, decisions: Decisions }
data ReopeningView { hearing: Int, reopened_at: Moment, reason: Text }

// The last of `rulings` is the one in force.
pub data ProtestView is Json {
  number: Int,
  race: Int,
  by: Sail?,
  against: Sail?,
  description: Text,
  filed_at: Moment,
  status: Progress,
  withdrawn_at: Moment?,
  rulings: List<RulingView>,
  reopenings: List<ReopeningView>,
}

fn progress(state: State, series: Str, number: Int) -> Progress {
  if state.withdrawals.has((series, number)) { return :withdrawn }
  if state.is_decided(series, number) { return :decided }
  if state.hearing(series, number) == 1 { :open } else { :reopened }
}

pub fn view(state: State, series: Str, number: Int) -> ProtestView {
  Protest { race, by, against, description, filed_at } =
    error.found(state.protests.get((series, number)))
  rulings = state.rulings.all().under((series, number)).map(row => {
    Ruling { findings, published_at } = row.value()
    RulingView {
      hearing: row.key().2,
      published_at,
      reasons: findings.reasons,
      decisions: findings.decisions,
    }
  })

  reopenings = state.reopenings.all().under((series, number)).map(row => {
    Reopening { reason, reopened_at } = row.value()
    ReopeningView { hearing: row.key().2, reopened_at, reason }
  })

  ProtestView {
    number,
    race,
    by,
    against,
    description,
    filed_at,
    status: progress(state, series, number),
    withdrawn_at: state.withdrawals.get((series, number))?.withdrawn_at,
    rulings,
    reopenings,
  }
}

// With nobody to be `against`, it's a request for redress.
data NewProtest is Json { race: RaceNumber, against: Sail? = none, description: Statement }

fn check_new(state: State, series: Str, protest: Protest) {
  race = state.races.get((series, protest.race))
    else fail error.conflict("That race's finishes haven't been entered.", code: "unknown_race")

  if not protest.is_in_time(race) {
    fail error.conflict(
      "The time for protests is over, but the jury may still file one.",
      code: "too_late",
    )
  }

  if protest.against is some(sail) {
    error.check(protest.by != sail, "A boat can't protest itself.", code: "own_boat")
    boats.check_entered(state, series, sail)
  }

  // Each boat has its own quota, so that it can't use up anyone else's.
  filed = state.protests.count_by(it => it.by, (series, protest.filer()))
  api.check_quota(
    filed,
    if protest.by is none { max_protests_by_jury } else { max_protests_by_boat },
  )
}

fn file(caller: SignedIn<Text>, request: Request, series: Str, new: NewProtest) -> Response {
  database.write(request, caller, (state, tx) => {
    access.permit(state, tx.user_id, series, :protest)
    protest = Protest {
      race: new.race,
      by: access.boat_of(state, tx.user_id, series),
      against: new.against,
      description: new.description,
      filed_at: tx.now,
    }

    check_new(state, series, protest)
    number = state.protests.count_under(series) + 1
    state.protests.insert((series, number), protest)
    http.json_of(201, view(state, series, number))
  })
}

pub fn check_not_withdrawn(state: State, series: Str, number: Int) {
  if state.withdrawals.has((series, number)) {
    fail error.conflict("That protest has been withdrawn.", code: "withdrawn")
  }
}

// Put any new refusal here, since privacy.stet proves that these don't give a draft away.
pub fn check_withdrawal(state: State, user: Str, series: Str, number: Int) {
  access.permit(state, user, series, :protest)
  protest = error.found(state.protests.get((series, number)))
  if protest.by != access.boat_of(state, user, series) {
    fail error.forbidden("Only whoever filed a protest may withdraw it.", code: "not_filer")
  }

  check_not_withdrawn(state, series, number)

  // A draft only holds up the jury's own protest, since the refusal would tell a boat of it.
  is_drafted =
    protest.by is none and state.draft(access.juror(state, user, series), number) is not none
  if is_drafted or state.rulings.count_under((series, number)) > 0 {
    fail error.conflict("It's too late to withdraw that protest.", code: "already_heard")
  }
}

fn withdraw(caller: SignedIn<Text>, request: Request, series: Str, number: Int) -> Response {
  database.write(request, caller, (state, tx) => {
    check_withdrawal(state, tx.user_id, series, number)
    state.withdrawals.insert((series, number), Withdrawal { withdrawn_at: tx.now })
    http.json_of(200, view(state, series, number))
  })
}

// A withdrawal leaves every series' standings as they were. This is only here to be proved.
pub fn standings_ignore_withdrawals(
  edit state: State,
  protest: (Text, Int),
  withdrawal: Withdrawal,
  series: Str,
) -> Bool fails nothing {
  claim result

  before = standings.published(state, series)
  state.withdrawals.put(protest, withdrawal)
  standings.published(state, series) == before
}

fn list(
  caller: SignedIn<Text>,
  request: Request,
  series: Str,
  paging: Paging,
) -> Page<ProtestView> {
  database.read(request, state => list_reply(state, caller.id, series, paging))
}

pub fn list_reply(state: State, user: Str, series: Str, paging: Paging) -> Page<ProtestView> {
  access.permit(state, user, series, :view)
  protests = state.protests.all().under(series)
  page = protests.page(paging.from, paging.limit, ((_, number), _) => view(state, series, number))
  Page { items: page.items, next: page.next }
}

fn show(caller: SignedIn<Text>, request: Request, series: Str, number: Int) -> ProtestView {
  database.read(request, state => show_reply(state, caller.id, series, number))
}

pub fn show_reply(state: State, user: Str, series: Str, number: Int) -> ProtestView {
  access.permit(state, user, series, :view)
  view(state, series, number)
}
