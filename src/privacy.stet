// Proofs that what competitors read doesn't depend on the drafts. Nothing calls these.
import ./access { Juror }
import ./standings
import ./state { Draft, State }

// Saving, replacing or discarding any draft leaves every series' standings as they were.
pub fn standings_ignore_drafts(
  edit state: State,
  juror: Juror,
  protest: Int,
  draft: Draft?,
  series: Str,
) -> Bool fails nothing {
  claim result

  before = standings.published(state, series)
  match draft {
    some(saved) => state.save_draft(juror, protest, saved)
    none => state.discard_draft(juror, protest)
  }

  standings.published(state, series) == before
}
