// The rules that every change to the stored data follows, with a function for each subject.
part of state

pub State is saved_state.Stored {
  // A token may be revoked while a request that used it is waiting for its turn.
  fn check_caller(self, user: saved_state.AppUser, _now: Moment) {
    hash = user.key_hash else return
    if @member_with_token(hash) is none { fail error.new(401, code: "token_revoked") }
  }

  // This runs after every change, whichever route made it. If a rule is broken, nothing is saved.
  fn rules(before: State, after: State, edit tx: Tx) {
    // A new table won't compile until it's listed here. Give it rules, list it in
    // `draft_leaves_no_trace`, and if scoring reads it, in `withdrawal_moves_no_score` and
    // `touches_standings`.
    State {
      series: _,
      members: _,
      boats: _,
      races: _,
      protests: _,
      penalties: _,
      drafts: _,
      withdrawals: _,
      rulings: _,
      reopenings: _,
      editions: _,
      past_standings: _,
    } = after

    keep_series_rules(before, after, edit tx)
    keep_token_rules(before, after, edit tx)
    keep_boat_rules(before, after, edit tx)
    keep_penalty_rules(before, after, edit tx)
    keep_race_rules(before, after, edit tx)
    keep_protest_rules(before, after, edit tx)
    keep_withdrawal_rules(before, after, edit tx)
    keep_draft_rules(before, after, edit tx)
    keep_ruling_rules(before, after, edit tx)
    keep_history_rules(before, after, edit tx)

    // These are only proved, since checking them would go through the series a second time. If a
    // route leaves out `history.record`, the rules above are reported as unproved for it too.
    // Keep them in this function: it hands the `proved require`s of those above on to the routes
    // only as long as it has one of its own.
    if not tx.skips_proof {
      proved require keeps_history_up_to_date(before, after)
      proved require keeps_redress_from_time_penalties(before, after)
    }
  }
}

// Whether no row of the table was added, edited or removed.
inline fn is_unchanged<K: SavedKey, V: Copy + Owned + Equal, In: Place<V>, By: Indexes<K, V>>(
  before: store.Table<K, V, In, By>,
  after: store.Table<K, V, In, By>,
) -> Bool {
  after.all_changes(before, (_, _, _) => false)
}

fn keep_series_rules(before: State, after: State, edit tx: Tx) {
  is_operator = tx.role >= operator_role
  series_by_organizer = after.series.all_changes(before.series, (id, was, now) => {
    if now is none { return false }
    if was is none { is_operator } else { access.allows(before, tx.user_id, id, :organize) }
  })

  kept_series_by_organizer = tx.keeps_rule(
    "an operator creates a series, only an organizer changes it, and nobody removes it",
    series_by_organizer,
  )
  proved require kept_series_by_organizer
}

fn keep_token_rules(before: State, after: State, edit tx: Tx) {
  is_operator = tx.role >= operator_role
  tokens_by_organizer = after.members.all_changes(before.members, ((id, _), _, now) => {
    is_operator and now?.role == :organizer or access.allows(before, tx.user_id, id, :organize)
  })

  kept_tokens_by_organizer = tx.keeps_rule(
    "only an organizer issues and revokes tokens, though an operator may appoint one",
    tokens_by_organizer,
  )
  proved require kept_tokens_by_organizer

  // A competitor with no boat would protest as the jury, which has no deadline.
  tokens_fit_roles = after.members.all_changes(before.members, (_, was, now) => {
    member = now else return true
    was is none and (member.role is :competitor) == (member.boat is not none)
  })

  kept_tokens_fit_roles = tx.keeps_rule(
    "a token is never edited, and has a boat just if it's a competitor's",
    tokens_fit_roles,
  )
  proved require kept_tokens_fit_roles
}

fn keep_boat_rules(before: State, after: State, edit tx: Tx) {
  boats_by_organizer = after.boats.all_changes(before.boats, ((id, _), _, _) => {
    access.allows(before, tx.user_id, id, :organize)
  })

  kept_boats_by_organizer =
    tx.keeps_rule("only an organizer enters and rates boats", boats_by_organizer)
  proved require kept_boats_by_organizer
}

fn keep_penalty_rules(before: State, after: State, edit tx: Tx) {
  penalties_by_organizer = after.penalties.all_changes(before.penalties, ((id, _), _, now) => {
    now is not none and access.allows(before, tx.user_id, id, :organize)
  })

  kept_penalties_by_organizer =
    tx.keeps_rule("only an organizer sets a penalty, and none is removed", penalties_by_organizer)
  proved require kept_penalties_by_organizer

  // Otherwise a boat with redress could come to have a penalty in seconds without a ruling.
  never_to_or_from_seconds = after.penalties.all_changes(before.penalties, (_, was, now) => {
    was is none or (was is some(:seconds(_))) == (now is some(:seconds(_)))
  })

  kept_never_to_or_from_seconds =
    tx.keeps_rule("a penalty is never changed to or from seconds", never_to_or_from_seconds)
  proved require kept_never_to_or_from_seconds
}

fn keep_race_rules(before: State, after: State, edit tx: Tx) {
  races_by_committee = after.races.all_changes(before.races, ((id, _), _, _) => {
    access.allows(before, tx.user_id, id, :enter_finishes)
  })

  kept_races_by_committee =
    tx.keeps_rule("only the race committee enters finishes", races_by_committee)
  proved require kept_races_by_committee

  race_and_deadline_stay = after.races.all_changes(before.races, (_, was, now) => {
    earlier = was else return true
    now is some(race)
      and (earlier.is_abandoned or race.protest_deadline == earlier.protest_deadline)
  })

  kept_race_and_deadline_stay = tx.keeps_rule(
    "a race is never removed, and keeps its deadline unless it was abandoned",
    race_and_deadline_stay,
  )
  proved require kept_race_and_deadline_stay

  // Its rulings come back with it, and they're about the race that was sailed then.
  abandoned_keeps_sheet = after.races.all_changes(before.races, (_, was, now) => {
    earlier = was else return true
    not earlier.is_abandoned
      or now is some(race) and race.start == earlier.start and race.finishes == earlier.finishes
  })

  kept_abandoned_keeps_sheet =
    tx.keeps_rule("an abandoned race keeps its sheet, even as it's restored", abandoned_keeps_sheet)
  proved require kept_abandoned_keeps_sheet

  finishers_stay_listed = after.races.all_changes(before.races, (_, was, now) => {
    earlier = was else return true
    now is some(race) and earlier.finishes.all(finish => {
      finish.place is none and finish.time is none
        or race.finishes.any(listed => listed.boat == finish.boat)
    })
  })

  kept_finishers_stay_listed = tx.keeps_rule(
    "a boat that has a place or a time is still listed after a correction",
    finishers_stay_listed,
  )
  proved require kept_finishers_stay_listed
}

fn keep_protest_rules(before: State, after: State, edit tx: Tx) {
  filed_in_time_by_filer = after.protests.all_changes(before.protests, ((id, _), was, now) => {
    if was is not none { return false }
    now is some(protest)
      and access.allows(before, tx.user_id, id, :protest)
      and protest.by == access.boat_of(before, tx.user_id, id)
      and protest.filed_at == tx.now
      and after.races.get((id, protest.race)) is some(race)
      and (protest.by is none or tx.now <= race.protest_deadline)
  })

  kept_filed_in_time_by_filer = tx.keeps_rule(
    "a protest is filed in time and in its filer's name, and stays as it is",
    filed_in_time_by_filer,
  )
  proved require kept_filed_in_time_by_filer
}

// That a withdrawn protest has no ruling is in `keep_ruling_rules`.
fn keep_withdrawal_rules(before: State, after: State, edit tx: Tx) {
  withdrawn_by_filer = after.withdrawals.all_changes(
    before.withdrawals,
    ((id, number), was, now) => {
      was is none
        and now?.withdrawn_at == tx.now
        and before.protests.get((id, number)) is some(protest)
        and before.members.get((id, tx.user_id)) is some(member)
        and match protest.by {
          some(sail) => member.boat == sail
          none => member.role is :jury
        }
    },
  )

  kept_withdrawn_by_filer = tx.keeps_rule(
    "only its filer withdraws a protest, and that stays on the record",
    withdrawn_by_filer,
  )
  proved require kept_withdrawn_by_filer

  withdrawal_moves_no_score = after.withdrawals.all_changes(before.withdrawals, (_, _, _) => {
    is_unchanged(before.series, after.series)
      and is_unchanged(before.boats, after.boats)
      and is_unchanged(before.races, after.races)
      and is_unchanged(before.protests, after.protests)
      and is_unchanged(before.penalties, after.penalties)
      and is_unchanged(before.rulings, after.rulings)
      and is_unchanged(before.editions, after.editions)
  })

  kept_withdrawal_moves_no_score = tx.keeps_rule(
    "a withdrawal changes nothing that's scored, and adds no edition",
    withdrawal_moves_no_score,
  )
  proved require kept_withdrawal_moves_no_score
}

fn keep_draft_rules(before: State, after: State, edit tx: Tx) {
  drafts_by_jury = after.drafts.all_changes(before.drafts, ((id, _), _, _) => {
    access.allows(before, tx.user_id, id, :judge)
  })

  kept_drafts_by_jury = tx.keeps_rule("only the jury changes a draft", drafts_by_jury)
  proved require kept_drafts_by_jury

  // Others can read the rest of the tables, so even a counter or a time there would tell them.
  draft_leaves_no_trace = after.drafts.all_changes(before.drafts, (protest, _, _) => {
    after.rulings.count_under(protest) > before.rulings.count_under(protest)
      or is_unchanged(before.series, after.series)
        and is_unchanged(before.members, after.members)
        and is_unchanged(before.boats, after.boats)
        and is_unchanged(before.races, after.races)
        and is_unchanged(before.protests, after.protests)
        and is_unchanged(before.penalties, after.penalties)
        and is_unchanged(before.withdrawals, after.withdrawals)
        and is_unchanged(before.rulings, after.rulings)
        and is_unchanged(before.reopenings, after.reopenings)
        and is_unchanged(before.editions, after.editions)
        and is_unchanged(before.past_standings, after.past_standings)
  })

  kept_draft_leaves_no_trace = tx.keeps_rule(
    "a change to a draft saves nothing else, unless it publishes it",
    draft_leaves_no_trace,
  )
  proved require kept_draft_leaves_no_trace
}

// Rulings also follow `keeps_redress_from_time_penalties`, below.
fn keep_ruling_rules(before: State, after: State, edit tx: Tx) {
  published_by_jury = after.rulings.all_changes(
    before.rulings,
    ((id, protest, hearing), was, now) => {
      was is none
        and hearing == before.reopenings.count_under((id, protest)) + 1
        and access.allows(before, tx.user_id, id, :judge)
        and now is some(ruling)
        and before.drafts.get((id, protest)) is some(draft)
        and ruling.findings == draft.findings
        and ruling.published_at == tx.now
    },
  )

  kept_published_by_jury = tx.keeps_rule(
    "a ruling is the jury's draft, published by the jury in an open hearing and never changed",
    published_by_jury,
  )
  proved require kept_published_by_jury

  reopened_by_jury = after.reopenings.all_changes(
    before.reopenings,
    ((id, protest, hearing), was, _) => {
      was is none
        and hearing == before.reopenings.count_under((id, protest)) + 2
        and before.rulings.has((id, protest, hearing - 1))
        and access.allows(before, tx.user_id, id, :judge)
    },
  )

  kept_reopened_by_jury = tx.keeps_rule(
    "only the jury reopens a hearing, only a decided one, and that stays on the record",
    reopened_by_jury,
  )
  proved require kept_reopened_by_jury

  never_withdrawn_and_ruled = after.withdrawals.all_changes(
    before.withdrawals,
    (protest, _, _) => after.rulings.count_under(protest) == 0,
  )
    and after.rulings.all_changes(
      before.rulings,
      ((id, number, _), _, _) => not after.withdrawals.has((id, number)),
    )

  kept_never_withdrawn_and_ruled = tx.keeps_rule(
    "a protest that has a ruling isn't withdrawn, and one that's withdrawn gets no ruling",
    never_withdrawn_and_ruled,
  )
  proved require kept_never_withdrawn_and_ruled
}

// Whether a boat has redress in the first list, and a penalty in seconds in the second.
spec fn wipes_out(state: State, id: Text, awards: [Decision], charges: [Decision]) -> Bool {
  any award in awards {
    any charge in charges {
      award is :redress(redress)
        and charge is :penalty(penalty)
        and penalty.boat == redress.boat
        and state.penalties.row((id, penalty.code)) is some(:seconds(_))
    }
  }
}

// Whether this protest and hearing have a ruling in force, for the same race as another protest.
spec fn is_beside(state: State, id: Text, protest: Int, key: (Int, Int)) -> Bool {
  (other, hearing) = key
  other != protest
    and state.protests.row((id, other))?.race == state.protests.row((id, protest))?.race
    and state.rulings.row((id, other, hearing)) is not none
    and every ruled: Int {
      if state.rulings.row((id, other, ruled)) is not none { ruled <= hearing }
    }
}

// No redress meets a penalty in seconds, either among these decisions for a protest, or between
// them and another ruling in force for its race.
pub spec fn wipes_out_nothing(state: State, id: Text, protest: Int, decisions: [Decision]) -> Bool {
  not wipes_out(state, id, decisions, decisions) and every key: (Int, Int) {
    if is_beside(state, id, protest, key) and state.rulings.row((id, key.0, key.1)) is some(other) {
      not wipes_out(state, id, decisions, other.findings.decisions)
        and not wipes_out(state, id, other.findings.decisions, decisions)
    }
  }
}

// This is only of new rulings, since older data may have a boat with both.
spec fn keeps_redress_from_time_penalties(before: State, after: State) -> Bool {
  every key: (Text, Int, Int) {
    if before.rulings.row(key) is none and after.rulings.row(key) is some(ruling) {
      wipes_out_nothing(after, key.0, key.1, ruling.findings.decisions)
    }
  }
}

// The history also follows `keeps_history_up_to_date`, below.
fn keep_history_rules(before: State, after: State, edit tx: Tx) {
  editions_are_fixed = after.editions.all_old_rows(before.editions, _ => false)
    and after.past_standings.all_changes(before.past_standings, ((id, edition, _), was, _) => {
      was is none and after.editions.has((id, edition)) and not before.editions.has((id, edition))
    })

  kept_editions_are_fixed = tx.keeps_rule(
    "an edition of the standings is never changed, added to or removed",
    editions_are_fixed,
  )
  proved require kept_editions_are_fixed
}

// Whether the change edits a row that the series' standings or history are made from. A new series
// has neither, and a new protest can't move the standings until it has a ruling.
spec fn touches_standings(before: State, after: State, id: Text) -> Bool {
  (before.series.row(id) is some(was) and after.series.row(id) != was)
    or (any sail: Sail { after.boats.row((id, sail)) != before.boats.row((id, sail)) })
    or (any race: RaceNumber { after.races.row((id, race)) != before.races.row((id, race)) })
    or (any code: PenaltyCode {
      after.penalties.row((id, code)) != before.penalties.row((id, code))
    })
    or (any key: (Int, Int) {
      after.rulings.row((id, key.0, key.1)) != before.rulings.row((id, key.0, key.1))
    })
    or (any edition: Int {
      after.editions.row((id, edition)) != before.editions.row((id, edition))
    })
    or (any key: (Int, Int) {
      after.past_standings.row((id, key.0, key.1)) != before.past_standings.row((id, key.0, key.1))
    })
}

spec fn keeps_history_up_to_date(before: State, after: State) -> Bool {
  every id: Text {
    if touches_standings(before, after, id) { history.is_up_to_date(after, id) }
  }
}
