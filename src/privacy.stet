// Proofs that what's sent to anyone but the jury doesn't depend on the drafts. Nothing calls these.
// Each GET's handler only passes its caller and inputs to a function whose name ends in `_reply`,
// so put any new logic there, and list a new route here.
import error
import ./access { Juror }
import ./api { Paging }
import ./boats
import ./history
import ./penalties
import ./protests
import ./races
import ./results
import ./rulings
import ./scoring/terms { RaceNumber }
import ./series
import ./standings
import ./state { Draft, State }
import ./tokens

// Every input that a GET can have.
pub data Asked { user: Text, series: Text, number: Int, race: RaceNumber, paging: Paging }

// The juror tries to save this draft in place of that revision, or discards it if it's none.
pub data Edit { juror: Juror, protest: Int, draft: Draft?, replaces: Text? }

inline fn make(edit state: State, change: Edit) {
  Edit { juror, protest, draft, replaces } = change
  match draft {
    some(saved) => state.save_draft(juror, protest, saved, replaces) catch _ {}
    none => state.discard_draft(juror, protest)
  }
}

type Outcome<T> = replied(T) | refused(error.Error)

inline fn outcome<T: Owned>(reply: fn() -> T fails error.Error) -> Outcome<T> {
  :replied(reply() catch refusal { return :refused(refusal) })
}

// Whether the edit leaves this reply, or its refusal, as it was.
inline fn hides<T: Owned>(
  edit state: State,
  change: Edit,
  reply: fn(State) -> T fails error.Error,
) -> ProofOnly<Bool> {
  before = outcome(() => reply(state))
  make(edit state, change)
  after = outcome(() => reply(state))
  proof_only(identical(before, after))
}

pub type Get =
  | all_series
  | series
  | tokens
  | boats
  | penalties
  | races
  | race
  | results
  | standings
  | protests
  | protest
  | history
  | edition
  | draft
  | preview

// No edit to a draft changes the reply to any GET, except those for a draft and its preview, and
// then only for a juror of the draft's series.
pub fn no_get_shows_a_draft(
  edit state: State,
  change: Edit,
  get: Get,
  asked: Asked,
) -> ProofOnly<Bool> fails nothing {
  claim result

  Asked { user, series: id, number, race, paging } = asked
  is_juror = state.members.get((change.juror.series, user))?.role == :jury
  if get is :draft | :preview and is_juror { return proof_only(true) }
  match get {
    :all_series => hides(edit state, change, now => series.list_reply(now, paging))
    :series => hides(edit state, change, now => series.show_reply(now, user, id))
    :tokens => hides(edit state, change, now => tokens.list_reply(now, user, id, paging))
    :boats => hides(edit state, change, now => boats.list_reply(now, user, id))
    :penalties => hides(edit state, change, now => penalties.list_reply(now, user, id))
    :races => hides(edit state, change, now => races.list_reply(now, user, id))
    :race => hides(edit state, change, now => races.show_reply(now, user, id, race))
    :results => hides(edit state, change, now => results.show_reply(now, user, id, race))
    :standings => hides(edit state, change, now => standings.show_reply(now, user, id))
    :protests => hides(edit state, change, now => protests.list_reply(now, user, id, paging))
    :protest => hides(edit state, change, now => protests.show_reply(now, user, id, number))
    :history => hides(edit state, change, now => history.list_reply(now, user, id, paging))
    :edition => hides(edit state, change, now => history.show_reply(now, user, id, number))
    :draft => hides(edit state, change, now => rulings.show_draft_reply(now, user, id, number))
    :preview => hides(edit state, change, now => rulings.preview_reply(now, user, id, number))
  }
}

// Nor does it change whether anyone else may withdraw a protest, or how they're refused.
pub fn no_withdrawal_shows_a_draft(edit state: State, change: Edit, asked: Asked) -> ProofOnly<Bool>
    fails nothing {
  claim result

  Asked { user, series: id, number, .. } = asked
  if state.members.get((change.juror.series, user))?.role == :jury { return proof_only(true) }
  hides(edit state, change, now => protests.check_withdrawal(now, user, id, number))
}

// Saving, replacing or discarding any draft leaves every series' standings as they were.
// `no_get_shows_a_draft` only speaks of what a route sends. This is about `standings.published`
// itself, which writes also save as editions, so it holds whatever the route comes to do.
pub fn standings_ignore_drafts(edit state: State, change: Edit, series: Str) -> Bool fails nothing {
  claim result

  before = standings.published(state, series)
  make(edit state, change)
  standings.published(state, series) == before
}
