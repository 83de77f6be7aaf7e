// The only way to a draft. The table is private, so other modules can't read it, count it or ask
// whether it has a row, except through these functions, each of which needs a Juror.
part of state

// Each save gets a new `revision`, by which a juror says which one they mean to publish.
pub data Draft { revision: Text, findings: Findings }

pub fn State.draft(self, juror: Juror, protest: Int) -> Draft? {
  @drafts.get((juror.series, protest))
}

pub fn State.save_draft(edit self, juror: Juror, protest: Int, take draft: Draft) {
  @drafts.put((juror.series, protest), draft)
}

pub fn State.discard_draft(edit self, juror: Juror, protest: Int) {
  @drafts.remove((juror.series, protest))
}
