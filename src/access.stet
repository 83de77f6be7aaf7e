// Who may do what. Handlers don't test a caller's role themselves.
import error
import json { Json }
import ./scoring/terms { Sail }
import ./state { State }

pub type Role = organizer | committee | jury | competitor
pub Role is Json

pub type Action = view | organize | enter_finishes | protest | judge

table may(role: Role, action: Action) -> Bool {
  _                    | :view           => true
  :organizer           | :organize       => true
  :committee           | :enter_finishes => true
  :competitor or :jury | :protest        => true
  :jury                | :judge          => true
  _                    | _               => false
}

pub fn allows(state: State, user: Str, series: Str, action: Action) -> Bool {
  spec role = state.members.row((series, user))?.role
  claim result == match action {
    :view => role is not none
    :organize => role == :organizer
    :enter_finishes => role == :committee
    :protest => role == :competitor or role == :jury
    :judge => role == :jury
  }

  state.members.get((series, user)) is some(member) and may(member.role, action)
}

// Someone from another series gets 404, as if this one didn't exist.
pub fn permit(state: State, user: Str, series: Str, action: Action) {
  claim succeeds == allows(state, user, series, action)

  member = error.found(state.members.get((series, user)))
  if not may(member.role, action) {
    fail error.forbidden("Your role doesn't allow that.", code: "wrong_role")
  }
}

// Returns none for anyone but a competitor.
pub fn boat_of(state: State, user: Str, series: Str) -> Sail? {
  claim if state.members.row((series, user)) is some(member) { result == member.boat }

  (try state.members.get((series, user))).boat
}

// The right to see and change a series' drafts.
pub check Juror { pub readonly series: Text }

pub fn juror(state: State, user: Str, series: Str) -> Juror {
  claim succeeds == (state.members.row((series, user))?.role == :jury)
  claim if succeeds { result.series == series }

  permit(state, user, series, :judge)
  Juror { series }
}
