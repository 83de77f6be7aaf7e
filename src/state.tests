// These break each of `State.rules` on purpose. No route does, so nothing else would notice if a
// rule were weakened.
import ./scoring/decisions { Redress }
import ./scoring/finishes { Finish }

const start = Moment.epoch()
const abandoned_race = 3
const timed_race = 4
const decided = 9  // This protest has a ruling, while protest 1 has been reopened.
const unheard = 3
const unheard_by_b = 4
const unheard_by_jury = 5
const withdrawn = 6  // This one has a draft.
const withdrawal = Withdrawal { withdrawn_at: start }
const dismissal = Findings { reasons: "No rule was broken", decisions: [] }

fn member(role: Role, hash: Str) -> Member {
  Member { name: "Sam", role, boat: if role is :competitor { "A" } else { none }, token_hash: hash }
}

fn race() -> Race {
  Race { finishes: [Finish { boat: "A", place: 1 }], protest_deadline: start + 1h }
}

fn protest_by(by: Sail?, filed_at: Moment) -> Protest {
  Protest { race: 1, by, against: none, description: "A wave", filed_at }
}

// The series "s" has a row in each table. It and "other" have a member in each role.
fn sample() -> State {
  var state = State {}
  for id in ["s", "other"] {
    state.series.put(id, Series { name: id })
    for role in Role.all {
      state.members.put((id, "{id} {role}"), member(role, "{id} {role}"))
    }
  }

  state.races.put(("s", 1), race())
  state.races.put(("s", abandoned_race), Race { ..race(), is_abandoned: true })
  state.races.put(("s", timed_race), Race {
    ..race(),
    start: Time.read("2027-05-01T14:00:00Z"),
    finishes: [
      Finish { boat: "A", time: Time.read("2027-05-01T15:00:00Z") },
      Finish { boat: "B", status: :dnf },
    ],
  })

  state.penalties.put(("s", "SCP"), :percent(20))
  state.penalties.put(("s", "T"), :seconds(60))
  state.protests.put(("s", 1), protest_by("A", start))
  state.drafts.put(("s", 1), Draft { revision: "r", findings: dismissal })
  state.rulings.put(("s", 1, 1), Ruling { findings: dismissal, published_at: start })
  state.reopenings.put(("s", 1, 2), Reopening { reason: "A video", reopened_at: start })
  state.protests.put(("s", decided), protest_by("A", start))
  state.rulings.put(("s", decided, 1), Ruling { findings: dismissal, published_at: start })
  state.protests.put(("s", unheard), protest_by("A", start))
  state.protests.put(("s", unheard_by_b), protest_by("B", start))
  state.protests.put(("s", unheard_by_jury), protest_by(none, start))
  state.protests.put(("s", withdrawn), protest_by("A", start))
  state.drafts.put(("s", withdrawn), Draft { revision: "r", findings: dismissal })
  state.withdrawals.put(("s", withdrawn), withdrawal)
  state.editions.put(("s", 1), Edition { cause: :race(1), published_at: start })
  state.past_standings.put(("s", 1, 0), Standing { rank: 1, boat: "A", total: 0, scores: [] })
  state
}

// Returns the members whom the rules let make this edit.
fn who_may(make_edit: fn(edit State), now: Moment = start) -> List<Text> {
  before = sample()
  var after = copy before
  make_edit(edit after)
  before.members.all().keys().map(key => key.1).filter(user => {
    var tx = saved_state.fake_tx(user, now)
    saved_state.run_rules(before, after, edit tx)
    tx.broken_rule is none
  })
}

test "each table is changed only by the role that it belongs to" {
  expect who_may(state => state.series.put("new", Series { name: "New" })) == []
  expect who_may(state => state.series.put("s", Series { name: "New" })) == ["s organizer"]
  expect who_may(state => state.members.put(("s", "new"), member(:jury, "new"))) == ["s organizer"]
  expect who_may(state => state.boats.put(("s", "B"), Boat { name: "Tern" })) == ["s organizer"]
  expect who_may(state => state.penalties.put(("s", "SCP"), :points(1))) == ["s organizer"]
  expect who_may(state => state.races.put(("s", 2), race())) == ["s committee"]
  expect who_may(state => state.drafts.remove(("s", 1))) == ["s jury"]

  reopening = Reopening { reason: "A witness", reopened_at: start }
  expect who_may(state => state.reopenings.put(("s", decided, 2), reopening)) == ["s jury"]
}

test "a penalty isn't changed to or from seconds" {
  expect who_may(state => state.penalties.put(("s", "T"), :seconds(30))) == ["s organizer"]
  expect who_may(state => state.penalties.put(("s", "T"), :points(1))) == []
  expect who_may(state => state.penalties.put(("s", "SCP"), :seconds(30))) == []
}

test "only a hearing that's decided is reopened, and under the next number" {
  reopening = Reopening { reason: "A witness", reopened_at: start }
  expect who_may(state => state.reopenings.put(("s", each(1, decided), 3), reopening)) == []
}

test "a correction doesn't move a race's deadline" {
  corrected = Race { ..race(), finishes: [Finish { boat: "A", status: :dnf }] }
  moved = Race { ..corrected, protest_deadline: start + each(1m, 2h) }
  expect who_may(state => state.races.put(("s", 1), corrected)) == ["s committee"]
  expect who_may(state => state.races.put(("s", 1), moved)) == []
}

test "an abandoned race keeps its sheet, and only the committee restores it" {
  restored = Race { ..race(), protest_deadline: start + 2h }
  expect who_may(state => state.races.put(("s", abandoned_race), restored)) == ["s committee"]

  other = Race { ..restored, is_abandoned: each(false, true) }
  retired = Race { ..other, finishes: [Finish { boat: "A", status: :ret }] }
  timed = Race { ..other, start: Time.read("2027-05-01T14:00:00Z") }
  expect who_may(state => state.races.put(("s", abandoned_race), each(retired, timed))) == []
}

test "a correction lists each boat that had a place or a time, and may leave out the others" {
  number = each(1, timed_race)
  with_a = Race { ..race(), finishes: [Finish { boat: "A", status: :dnc }] }
  without_a = Race { ..race(), finishes: [Finish { boat: "B", place: 1 }] }
  expect who_may(state => state.races.put(("s", number), with_a)) == ["s committee"]
  expect who_may(state => state.races.put(("s", number), without_a)) == []
}

fn operator_may(make_edit: fn(edit State)) -> Bool {
  before = sample()
  var after = copy before
  make_edit(edit after)
  var tx = saved_state.fake_tx("operator", start, role: operator_role)
  saved_state.run_rules(before, after, edit tx)
  tx.broken_rule is none
}

test "an operator appoints organizers, and does nothing else with tokens" {
  role = each(Role.all)
  expect operator_may(state => state.members.put(("s", "new"), member(role, "new")))
    == (role is :organizer)
  expect not operator_may(state => state.members.remove(("s", "s jury")))
}

test "a token keeps its role, and only a competitor's has a boat" {
  (juror, sailor) = (member(:jury, "new"), member(:competitor, "new"))
  expect who_may(state => state.members.put(("s", "new"), sailor)) == ["s organizer"]
  expect who_may(state => state.members.remove(("s", "s jury"))) == ["s organizer"]
  expect who_may(state => state.members.put(("s", "s competitor"), juror)) == []
  expect who_may(state => state.members.put(("s", "new"), Member { ..sailor, boat: none })) == []
  expect who_may(state => state.members.put(("s", "new"), Member { ..juror, boat: "A" })) == []
}

fn who_may_file(by: Sail?, filed_at: Moment, now: Moment) -> List<Text> {
  who_may(state => state.protests.put(("s", 2), protest_by(by, filed_at)), now)
}

test "a protest is filed in its filer's name, and by a competitor only up to the deadline" {
  (deadline, late) = (start + 1h, start + 1h + 1ms)
  expect who_may_file("A", deadline, deadline) == ["s competitor"]
  expect who_may_file("B", deadline, deadline) == []
  expect who_may_file("A", late, late) == []
  expect who_may_file("A", deadline, late) == []
  expect who_may_file(none, late, late) == ["s jury"]
}

fn who_may_withdraw(protest: Int, now: Moment = start) -> List<Text> {
  who_may(state => state.withdrawals.put(("s", protest), withdrawal), now)
}

test "only its filer withdraws a protest, and that isn't backdated" {
  expect who_may_withdraw(unheard) == ["s competitor"]
  expect who_may_withdraw(unheard_by_b) == []
  expect who_may_withdraw(unheard_by_jury) == ["s jury"]
  expect who_may_withdraw(2) == []
  expect who_may_withdraw(unheard, start + 1m) == []
}

test "no protest is both withdrawn and ruled on" {
  ruling = Ruling { findings: dismissal, published_at: start }
  expect who_may_withdraw(each(1, decided)) == []
  expect who_may(state => state.rulings.put(("s", withdrawn, 1), ruling)) == []
}

fn who_may_also_withdraw(make_edit: fn(edit State)) -> List<Text> {
  who_may(state => {
    make_edit(edit state)
    state.withdrawals.put(("s", unheard_by_jury), withdrawal)
  })
}

test "a withdrawal comes with no ruling and no edition" {
  ruling = Ruling { findings: dismissal, published_at: start }
  edition = Edition { cause: :protest(unheard_by_jury), published_at: start }
  expect who_may_also_withdraw(state => state.rulings.put(("s", 1, 2), ruling)) == []
  expect who_may_also_withdraw(state => state.editions.put(("s", 2), edition)) == []
}

test "only what the jury drafted is published" {
  drafted = Ruling { findings: dismissal, published_at: start }
  other = Ruling {
    ..drafted,
    findings: Findings { ..dismissal, decisions: [:redress(Redress { boat: "A" })] },
  }

  expect who_may(state => state.rulings.put(("s", 1, 2), drafted)) == ["s jury"]
  expect who_may(state => state.rulings.put(("s", 1, 2), other)) == []
  expect who_may(state => state.rulings.put(("s", 1, 3), drafted)) == []
  expect who_may(state => state.rulings.put(("s", 1, 2), drafted), now: start + 1m) == []
}

fn who_may_also_discard(make_edit: fn(edit State)) -> List<Text> {
  who_may(state => {
    make_edit(edit state)
    state.drafts.remove(("s", 1))
  })
}

test "a change to a draft saves nothing that others can read, unless it publishes it" {
  reopening = Reopening { reason: "A witness", reopened_at: start }
  edition = Edition { cause: :protest(1), published_at: start }
  line = Standing { rank: 1, boat: "A", total: 0, scores: [] }
  expect who_may_also_discard(state => state.reopenings.put(("s", decided, 2), reopening)) == []
  expect who_may_also_discard(state => state.protests.put(("s", 2), protest_by(none, start))) == []
  expect who_may_also_discard(state => state.withdrawals.put(("s", unheard_by_jury), withdrawal))
    == []
  expect who_may_also_discard(state => state.editions.put(("s", 2), edition)) == []
  expect who_may_also_discard(state => state.past_standings.put(("s", 2, 0), line)) == []
  expect who_may_also_discard(state => {
    state.rulings.put(("s", 1, 2), Ruling { findings: dismissal, published_at: start })
    state.editions.put(("s", 2), edition)
  }) == ["s jury"]
}

test "nobody rewrites the record" {
  later = start + 1m
  expect who_may(state => state.series.remove("s")) == []
  expect who_may(state => state.races.remove(("s", 1))) == []
  expect who_may(state => state.penalties.remove(("s", "SCP"))) == []
  expect who_may(state => state.protests.remove(("s", 1))) == []
  expect who_may(state => state.protests.put(("s", 1), protest_by(none, start))) == []
  expect who_may(state => state.rulings.remove(("s", 1, 1))) == []
  expect who_may(state => state.rulings.put(("s", 1, 1), Ruling {
    findings: dismissal,
    published_at: later,
  })) == []

  redated = Withdrawal { withdrawn_at: later }
  expect who_may(state => state.withdrawals.put(("s", withdrawn), redated), later) == []
  expect who_may(state => state.withdrawals.remove(("s", withdrawn))) == []
  expect who_may(state => state.reopenings.remove(("s", 1, 2))) == []
  expect who_may(state => state.editions.remove(("s", 1))) == []
  expect who_may(state => state.past_standings.remove(("s", 1, 0))) == []

  line = Standing { rank: 2, boat: "B", total: 1, scores: [] }
  expect who_may(state => state.past_standings.put(("s", 1, 0), line)) == []
  expect who_may(state => state.past_standings.put(("s", 1, 1), line)) == []
}
