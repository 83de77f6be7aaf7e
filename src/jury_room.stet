// The only way to a draft. The table is private, so other modules can't read it, count it or ask
// whether it has a row, except through these functions, each of which needs a Juror.
part of state

// Each save gets a new `revision`, by which a juror says which one they mean to publish or
// replace.
pub data Draft { revision: Text, findings: Findings }

pub fn State.draft(self, juror: Juror, protest: Int) -> Draft? {
  @drafts.get((juror.series, protest))
}

// `replaces` is the revision of the draft that the juror has seen, or none if they know of no
// draft.
pub fn State.save_draft(edit self, juror: Juror, protest: Int, take draft: Draft, replaces: Text?) {
  claim succeeds == ((old @drafts).row((juror.series, protest))?.revision == replaces)
  claim if fails { identical(@drafts, old @drafts) }

  if @draft(juror, protest)?.revision != replaces {
    fail error.conflict(
      "Give the current revision of the draft that this replaces, or none if there's no draft.",
      code: "stale_revision",
    )
  }

  @drafts.put((juror.series, protest), draft)
}

pub fn State.discard_draft(edit self, juror: Juror, protest: Int) {
  @drafts.remove((juror.series, protest))
}
