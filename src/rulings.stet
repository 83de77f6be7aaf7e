// The jury's routes, for drafting, previewing and publishing a ruling, and reopening a hearing.
import error
import json { Json }
import server/http { Request, Response, SignedIn }
import server/verbs { Verbs }
import ./access
import ./api
import ./boats
import ./history
import ./in_force
import ./protests
import ./records
import ./scoring/adjustments { has_time_decision, is_time_penalty }
import ./scoring/decisions { Decision }
import ./scoring/ranking { Standing }
import ./scoring/terms { RaceNumber, Sail }
import ./standings
import ./state {
  database, Decisions, Draft, Findings, Race, Reopening, Ruling, State, Statement,
  wipes_out_nothing,
}

// Quotas apply to opening a hearing, so that one that's open can always end with a ruling.
const max_reopenings = 2_000
const max_hearings = 50  // for one protest, which is always sent with all of its rulings

// Each read of the standings works through the decisions that are in force. This is two for every
// boat in every race of the largest series.
const max_decisions = 100_000

pub fn add_routes(edit router: http.Router<Text>) {
  router.write("PUT /series/:series/protests/:number/draft", save_draft)
  router.read("GET /series/:series/protests/:number/draft", show_draft)
  router.write("DELETE /series/:series/protests/:number/draft", discard_draft)
  router.read("GET /series/:series/protests/:number/preview", preview)
  router.write("POST /series/:series/protests/:number/publish", publish)
  router.write("POST /series/:series/protests/:number/reopen", reopen)
}

// A draft can't stop a boat's removal, since the refusal would give it away. So this is checked
// again whenever a draft is used.
fn check_names(state: State, series: Str, findings: Findings) {
  for decision in findings.decisions {
    boats.check_entered(state, series, decision.boat())
    if decision is :penalty(penalty) and not state.penalties.has((series, penalty.code)) {
      fail error.conflict("The organizer hasn't set that penalty.", code: "unknown_penalty")
    }
  }
}

data NewDraft is Json { reasons: Statement, decisions: Decisions, revision: Text? = none }
pub data DraftView is Json { revision: Text, reasons: Text, decisions: Decisions }

fn view(draft: Draft) -> DraftView {
  Findings { reasons, decisions } = draft.findings
  DraftView { revision: draft.revision, reasons, decisions }
}

fn save_draft(
  caller: SignedIn<Text>,
  request: Request,
  series: Str,
  number: Int,
  new: NewDraft,
) -> Response {
  database.write(request, caller, (state, tx) => {
    juror = access.juror(state, tx.user_id, series)
    if not state.protests.has((series, number)) { fail error.not_found() }
    protests.check_not_withdrawn(state, series, number)
    findings = Findings { reasons: new.reasons, decisions: new.decisions }
    check_names(state, series, findings)

    draft = Draft { revision: api.random_id(), findings }
    state.save_draft(juror, number, draft, replaces: new.revision)
    http.json_of(200, view(draft))
  })
}

fn show_draft(caller: SignedIn<Text>, request: Request, series: Str, number: Int) -> DraftView {
  database.read(request, state => show_draft_reply(state, caller.id, series, number))
}

pub fn show_draft_reply(state: State, user: Str, series: Str, number: Int) -> DraftView {
  view(error.found(state.draft(access.juror(state, user, series), number)))
}

fn discard_draft(caller: SignedIn<Text>, request: Request, series: Str, number: Int) -> Response {
  database.write(request, caller, (state, tx) => {
    juror = access.juror(state, tx.user_id, series)
    if state.draft(juror, number) is none { fail error.not_found() }
    state.discard_draft(juror, number)
    http.empty(204)
  })
}

pub data Preview is Json { revision: Text, standings: List<Standing> }

// The standings as they would be if this draft, and no other, were published now. Unlike `publish`,
// it doesn't mind if the protest is withdrawn, or its hearing decided.
fn preview(caller: SignedIn<Text>, request: Request, series: Str, number: Int) -> Preview {
  database.read(request, state => preview_reply(state, caller.id, series, number))
}

pub fn preview_reply(state: State, user: Str, series: Str, number: Int) -> Preview {
  draft = error.found(state.draft(access.juror(state, user, series), number))
  check_findings(state, series, number, draft.findings, :preview)

  rows = standings.if_ruled(state, series, number, draft.findings.decisions)
  Preview { revision: draft.revision, standings: rows }
}

type Purpose = preview | publish

// Whether these findings can be a ruling. The first check to fail gives the refusal, so their order
// is part of the API.
//
// A preview leaves out two on purpose. It's refused only if its standings couldn't be worked out,
// or would lose a decision's seconds. A mark in an abandoned race and a full quota do neither, and
// the same draft can be published once the race is restored or there's room.
fn check_findings(state: State, series: Str, number: Int, findings: Findings, purpose: Purpose) {
  claim if succeeds { wipes_out_nothing(state, series, number, findings.decisions) }

  check_names(state, series, findings)
  check_times_can_apply(state, series, number, findings)
  if purpose is :publish { check_marks_can_count(state, series, number, findings) }
  check_redress_and_time(state, series, number, findings)
  if purpose is :publish { check_room(state, series, number, findings) }
}

fn race_number_of(state: State, series: Str, number: Int) -> RaceNumber {
  state.protests.get((series, number))?.race else panic("a draft is for a protest")
}

fn race_of(state: State, series: Str, number: Int) -> Race {
  state.races.get((series, race_number_of(state, series, number)))
    else panic("a protest is about an entered race")
}

// A draft isn't held to this, since the committee may yet enter the times.
fn check_times_can_apply(state: State, series: Str, number: Int, findings: Findings) {
  if race_of(state, series, number).start is not none { return }
  if has_time_decision(findings.decisions, records.penalties_of(state, series)) {
    fail error.conflict("That race was entered by places, so it has no times.", code: "not_timed")
  }
}

// An abandoned race isn't scored, so nothing in it could count.
fn check_marks_can_count(state: State, series: Str, number: Int, findings: Findings) {
  race = race_of(state, series, number)
  if race.is_abandoned and findings.decisions.any(decision => decision.forbids_discard()) {
    fail error.conflict(
      "A nondiscardable penalty can't count until the committee restores that race.",
      code: "race_abandoned",
    )
  }
}

fn boats_with(decisions: [Decision], is_wanted: pure fn(Decision) -> Bool) -> Set<Sail> {
  claim every decision in decisions {
    if is_wanted(decision) { result.has(decision.boat()) }
  }

  Set.of(decisions.filter(is_wanted).map(decision => decision.boat()))
}

// Seconds can't be added to an average, so redress would wipe out a time penalty. Older data may
// have a boat with both, which doesn't hold up a ruling that gives it neither.
fn check_redress_and_time(state: State, series: Str, number: Int, findings: Findings) {
  claim if succeeds { wipes_out_nothing(state, series, number, findings.decisions) }

  penalties = records.penalties_of(state, series)
  race = race_number_of(state, series, number)
  together = in_force.for_race(state, series, race, except: number) + findings.decisions
  redressed = boats_with(together, decision => decision is :redress(_))
  penalized = boats_with(together, decision => is_time_penalty(decision, penalties))
  for decision in findings.decisions {
    boat = decision.boat()
    gives_either = decision is :redress(_) or is_time_penalty(decision, penalties)
    if gives_either and redressed.has(boat) and penalized.has(boat) {
      fail api.about_boat(
        error.conflict(code: "redress_and_time"),
        `Boat {boat} can't have both redress and a penalty in seconds in one race. Give a penalty in points, or an allowance, instead.`,
        boat,
      )
    }
  }
}

// A ruling that's no longer than the one that it replaces always fits.
fn check_room(state: State, series: Str, number: Int, findings: Findings) {
  by_protest = in_force.by_protest(state, series)
  added = findings.decisions.size - (by_protest.get(number)?.size else 0)
  if added > 0 {
    api.check_quota(by_protest.map((_, decisions) => decisions.size).sum(), max_decisions, added)
  }
}

data Approval is Json { revision: Text }

fn check_approved(draft: Draft, approval: Approval) {
  if draft.revision != approval.revision {
    fail error.conflict("The draft has changed since that revision.", code: "stale_revision")
  }
}

fn check_hearing_open(state: State, series: Str, number: Int) {
  if state.is_decided(series, number) {
    fail error.conflict("Reopen the hearing first.", code: "already_decided")
  }
}

fn publish(
  caller: SignedIn<Text>,
  request: Request,
  series: Str,
  number: Int,
  approval: Approval,
) -> Response {
  database.write(request, caller, (state, tx) => {
    juror = access.juror(state, tx.user_id, series)
    protests.check_not_withdrawn(state, series, number)
    draft = error.found(state.draft(juror, number))
    check_approved(draft, approval)
    check_hearing_open(state, series, number)
    check_findings(state, series, number, draft.findings, :publish)

    ruling = Ruling { findings: draft.findings, published_at: tx.now }
    state.rulings.insert((series, number, state.hearing(series, number)), ruling)
    state.discard_draft(juror, number)
    history.record(edit state, series, :protest(number), tx.now)
    http.json_of(200, protests.view(state, series, number))
  })
}

data Grounds is Json { reason: Statement }

fn reopen(
  caller: SignedIn<Text>,
  request: Request,
  series: Str,
  number: Int,
  grounds: Grounds,
) -> Response {
  database.write(request, caller, (state, tx) => {
    access.permit(state, tx.user_id, series, :judge)
    if not state.protests.has((series, number)) { fail error.not_found() }
    protests.check_not_withdrawn(state, series, number)
    if not state.is_decided(series, number) {
      fail error.conflict("That hearing is still open.", code: "not_decided")
    }

    hearing = state.hearing(series, number)
    api.check_quota(hearing, max_hearings)
    api.check_quota(state.reopenings.count_under(series), max_reopenings)
    reopening = Reopening { reason: grounds.reason, reopened_at: tx.now }
    state.reopenings.insert((series, number, hearing + 1), reopening)
    http.json_of(200, protests.view(state, series, number))
  })
}
